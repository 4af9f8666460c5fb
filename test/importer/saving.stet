// A user's records that hold the package's values. `Count` has no line for any format.
import bytes { Bytes }
import deciders { Commit, Decision, Either, Pair, Snapshot }
import json { Json }
import xml { Xml }

data Count { n: Int }

data Archive is Json, Bytes {
  snapshot: Snapshot<Pair<Count, Text>>,
  commit: Commit<Either<Count, Text>>,
  decisions: List<Decision<Count, Text>>,
}

data Export is Xml { snapshot: Snapshot<Pair<Count, Text>> }
