// The requests that only read.
import ./protocol { Query, Verb }
import ./report
import ./state { State }
import ./terms { Reading, rest }
import ./wording

pub fn run(state: State, query: Query) -> Text {
  match query {
    :find(reading) => find(state, reading)
    :goals => list_goals(state)
    :report => report.write(state)
    :help => wording.reply(Verb.all.map(verb => "{verb.usage}"), "OK")
  }
}

fn find(state: State, reading: Reading) -> Text {
  var found = List<Text>(), moves = List<Text>()
  for family in state.all_families() {
    found_before = found.size
    for animal in family.members {
      if animal.fits(reading) { found.push(wording.describe(family, animal)) }
    }

    if found.size > found_before { moves.append(wording.moves(family)) }
  }

  count = found.size
  wording.reply(found + moves, "OK {count} found")
}

fn list_goals(state: State) -> Text {
  goals = state.open_session().goals
  lines = List.filled_by(goals.size, at => "{at + 1}: {wording.goal(goals[at])}")
  wording.reply(lines, "OK any other animal goes to {rest.name}")
}
