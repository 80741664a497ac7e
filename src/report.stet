// Writes the report that closes a session.
import time
import ./animal { Animal }
import ./state { State }
import ./refusal { Refusal }
import ./tally { Place }
import ./terms { Pen }
import ./wording

// What needs doing comes last, where it stays on the operator's screen.
pub fn write(state: State) -> Text {
  // Each pen's line has the head and the weight of the animals that belong in it.
  claim before summary(pen, head, pounds) {
    head == tally.head_in(state.all_families(), pen)
      and pounds == tally.pounds_in(state.all_families(), pen)
  }

  session = state.session else fail Refusal.no_session
  families = state.all_families()
  counted = tally.count(families)

  var lines = List<Text>(), through = 0
  for pen in counted.pens.keys().sorted_by(pen => (pen.use is :sale, pen.name[..])) {
    places = counted.pens[pen]
    through += places.size
    lines.push(summary(pen, places.size, tally.pounds(places)))
    if pen.use is :sale {
      for place in places {
        lines.push("  {place.animal.tag} {place.animal.trip_pounds()} lb")
      }
    }
  }

  // A weaned calf is a family by itself, and families come in the order of their heads' tags.
  lines.append(families.filter_map(family => weaned_line(family.head(), session.date)))
  for place in counted.missing { lines.push(missing_line(state, place)) }

  moves = families.flat_map(family => wording.moves(family))
  status = if session.is_open { "open" } else { "closed" }
  wording.reply(
    lines + moves,
    "OK {session.date} {status}: {through} through, {counted.missing.size} missing, {moves.size} to move",
  )
}

fn summary(pen: Pen, head: Size, pounds: Int) -> Text {
  average = pounds.mul_div(1, head, :half_up) else panic("no empty pen is listed")
  "{pen.use.word} {pen.name}: {head} head, {pounds} lb, average {average} lb"
}

// Returns none unless the chute weaned the animal.
fn weaned_line(calf: Animal, date: time.Date) -> Text? {
  mother = try calf.weaned_from()
  days = time.days_between(calf.born, date)
  "WEANED {calf.tag} from {mother}: {calf.trip_pounds()} lb at {days} days"
}

fn missing_line(state: State, place: Place) -> Text {
  family = state.family_of(place.animal.tag)
  line = "MISSING {wording.describe(family, place.animal)}"
  waiting = family.members.filter(animal => animal.is_through())
  if waiting.is_empty() { line } else { "{line}; join {wording.tags(waiting)} in {place.pen.name}" }
}
