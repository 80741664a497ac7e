// Runs lines straight against the records, with no server. That's quick enough for long generated
// days, and lets a test look at the State or alter it.
import ./chute
import ./commands
import ./protocol
import ./queries
import ./state { State, empty_state }

// Returns the records that these lines make, starting with an empty herd.
pub fn state_after(lines: [Text]) -> State {
  var state = empty_state()
  say_all(edit state, lines)
  state
}

pub fn say_all(edit state: State, lines: [Text]) {
  for line in lines { _ = say(edit state, line) }
}

// Sends a line that has to be accepted, and confirms any weight that's questioned.
pub fn say(edit state: State, line: Str) -> Text {
  match protocol.parse(line) {
    :command(command) => commands.run(edit state, command, Clock.now())
    :query(query) => queries.run(state, query)
    :step(step) => {
      turn = chute.take_turn(edit state, none, step)
      if turn.question is none { return turn.reply }
      chute.take_turn(edit state, turn.question, :yes).reply
    }
    :quit => panic("there's no connection to end")
  }
}
