expect "{OutOfRangeStep { step: 1, key: 7, problem: :snapshot_ahead(7, 4) }}"
  == "step 1, key 7: the snapshot is at version 7, past 4"

expect "{StaleStep<Text> { step: 0, key: "ann", expected: 1, actual: 2 }}"
  == `step 0, key "ann": expected version 1, but found version 2`

expect "{RejectedStep { step: 2, key: 7, reason: StackRejection.full }}"
  == "step 2, key 7: the command was rejected: full"
