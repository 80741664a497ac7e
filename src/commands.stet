// The commands that change the records. Each edits a draft of the State, which is discarded if the
// command is refused.
import time
import ./chute
import ./protocol { Command }
import ./refusal { Refusal }
import ./state { State }
import ./wording

// Returns the reply.
pub fn run(edit state: State, command: Command, now: Moment) -> Text {
  match command {
    :add(animal) => {
      if animal.latest_date() < animal.born { fail Refusal.weighed_before_birth }
      check_not_in_future(animal.latest_date(), now)
      state.add(animal)
      "OK added {animal.tag}"
    }
    :pair(calf, mother) => {
      state.pair(calf, mother)
      "OK {calf} is the calf of {mother}"
    }
    :wean(calf) => {
      state.wean(calf)
      "OK weaned {calf}"
    }
    :remove(tag) => {
      state.remove(tag)
      "OK removed {tag}"
    }
    :open(date) => {
      check_not_in_future(date, now)
      is_resumed = state.session?.date == date
      state.open(date)
      if is_resumed { "OK resumed {date}" } else { "OK opened {date}" }
    }
    :goal(goal) => "OK goal {state.add_goal(goal)}"
    :drop(number) => "OK dropped {wording.goal(state.drop_goal(number))}"
    :chute(tag, pounds) => chute.sort(edit state, tag, pounds)
    :undo(tag) => {
      state.undo_trip(tag)
      "OK {tag} isn't through"
    }
    :close => {
      state.close()
      "OK closed"
    }
  }
}

// The ranch's time zone isn't known, so this allows for the one that's furthest ahead of UTC.
fn check_not_in_future(date: time.Date, now: Moment) {
  if date > time.date(now + 14h) { fail Refusal.in_the_future(date) }
}
