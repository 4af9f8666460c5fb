// Deciders and helpers that the package's tests share. The tests are beside the parts that they
// test.

// A stack of plates, on which order matters: `pop` names the plate that it removes.
type StackCommand = push(List<u8>) | pop
type StackEvent = pushed(u8) | popped(u8)
type StackRejection = empty | full

const stack_capacity = 5

fn decide_stack(plates: List<u8>, command: StackCommand) -> Decision<StackEvent, StackRejection> {
  match command {
    :push(more) if plates.size + more.size > stack_capacity => :rejected(:full)
    :push(more) => :accepted(more.map(plate => StackEvent.pushed(plate)))
    :pop => :accepted([:popped(plates.last() else return :rejected(:empty))])
  }
}

fn evolve_stack(edit plates: List<u8>, event: StackEvent) {
  match event {
    :pushed(plate) => plates.push(plate)
    :popped(plate) => if plates.pop() != plate { panic("popped a plate that wasn't on top") }
  }
}

const stack = Decider { initial: List<u8>(), decide: decide_stack, evolve: evolve_stack }

// Its state is a marker and then every event that was applied, so a lost initial state shows, and
// so does any event that's skipped, repeated or out of order.
const recorder = Decider { initial: "^", decide: decide_recorder, evolve: evolve_recorder }

fn decide_recorder(_: Text, word: Text) -> Decision<Char, Text> {
  if word.contains("!") { :rejected("no shouting") } else { :accepted(word.char_list()) }
}

fn evolve_recorder(edit seen: Text, letter: Char) { seen.push_char(letter) }

fn letters_after(version: Version, word: Str) -> History<Char> {
  History.after(version, word.char_list())
}

// Histories in which each key has had the letters of its word.
fn words(pairs: List<(Int, Text)>) -> Histories<Int, Char> {
  var histories = Histories<Int, Char>()
  for (key, word) in pairs { histories.put(key, History.of(word.char_list())) }
  histories
}

// A commit in which each entry is a key, its expected version and the letters to append.
fn commit_of(entries: List<(Int, Version, Text)>) -> BatchCommit<Int, Char> {
  BatchCommit {
    entries: entries.map(((key, expected_version, word)) => KeyCommit {
      key,
      expected_version,
      events: word.char_list(),
    }),
  }
}

// Up-to-date snapshots of all the keys that have events.
fn snapshots_of(histories: Histories<Int, Char>) -> Snapshots<Int, Text> {
  var snapshots = Snapshots<Int, Text>()
  for key in histories.keys() { snapshots[key] = recorder.rebuild(histories.get(key)) }
  snapshots
}

// A decider with a bug: it answers whatever its command says, though its total overflows past 255.
const careless = Decider { initial: u8(0), decide: decide_careless, evolve: evolve_careless }

fn decide_careless(_: u8, answer: Decision<u8, Bool>) -> Decision<u8, Bool> { answer }

fn evolve_careless(edit total: u8, amount: u8) { total += amount }

// This is written out, so that a slip in `max_version` doesn't move the tests' limit too.
const last_version = 1 << 56

type Skew = ahead | behind
type DieRoll = Int where 1 <= it <= 6

// The version that a generated sender gives. The roll says whether it's skewed.
data DrawnVersion { roll: DieRoll, skew: Skew }

// `skewed_one_in` should divide 6. Nothing is behind version 0, so that skew leaves it current.
fn DrawnVersion.near(self, current: Version, skewed_one_in: DieRoll) -> Version {
  if @roll % skewed_one_in != 0 { return current }
  match @skew {
    :ahead => current + 1
    :behind => current / 2
  }
}
