// The parts of replies that several commands share.
import ./animal { Animal, Trip }
import ./family { Family }
import ./goals { Condition, Goal, Span }
import ./growth { Expectation }

// A reply's details are indented, so a client knows that the first line that isn't ends the reply.
pub fn reply(details: [Text], last_line: Str) -> Text {
  details.map(detail => "  {detail}\n").join("") + last_line
}

pub fn describe(family: Family, animal: Animal) -> Text {
  var text = "{animal.tag} {animal.kind.name}, born {animal.born}"
  if animal.last_weighing is some(last) { text.add(", {last.pounds} lb on {last.date}") }
  if animal.tag != family.head().tag {
    text.add(", calf of {family.head().tag}")
  } else if not family.calves().is_empty() {
    text.add(", nursing {tags(family.calves())}")
  } else if animal.weaned_from() is some(mother) {
    text.add(", weaned from {mother}")
  }

  if animal.is_held() { text.add(", {holds(animal)}") }
  if animal.trip is some(latest) { text.add(", {trip(latest)}") }
  text
}

pub fn trip(trip: Trip) -> Text { "through at {trip.pounds} lb to {trip.pen.name}" }

pub fn tags(animals: [Animal]) -> Text { animals.map(animal => animal.tag).join(" and ") }

pub fn holds(animal: Animal) -> Text {
  if animal.is_held() { "held for {animal.holds.join(" and ")}" } else { "not held" }
}

pub fn expectation(expected: Expectation) -> Text {
  basis = match expected.basis {
    :age(months) => "At {months.with_noun("month", "months")} old"
    :weighing(last) => "After {last.pounds} lb on {last.date}"
    :trip(pounds) => "It's already through at {pounds} lb, so"
  }

  "{basis} it should be {expected.range.low} to {expected.range.high}"
}

pub fn moves(family: Family) -> List<Text> {
  family.moves().map(move => "MOVE {move.tag} from {move.from.name} to {move.to.name}")
}

// Writes a goal as the operator would type it.
pub fn goal(goal: Goal) -> Text {
  conditions = goal.conditions.map(each => " {condition(each)}").join("")
  "{goal.pen.name} {goal.pen.use.word}{conditions}"
}

fn condition(condition: Condition) -> Text {
  match condition {
    :kinds(kinds) => kinds.map(kind => kind.name).join(",")
    :weight(pounds) => "lb={span(pounds)}"
    :age(months) => "months={span(months)}"
    :tag(reading) => "tag={reading}"
    :pair => "pair"
    :single => "single"
    :wean => "wean"
  }
}

fn span(span: Span) -> Text {
  low = span.low.map(number => "{number}") else ""
  high = span.high.map(number => "{number}") else ""
  "{low}..{high}"
}
