// The parts of replies that several commands share.
import ./animal { Animal }
import ./family { Family }

// A reply's details are indented, so a client knows that the first line that isn't ends the reply.
pub fn reply(details: [Text], last_line: Str) -> Text {
  details.map(detail => "  {detail}\n").join("") + last_line
}

pub fn describe(family: Family, animal: Animal) -> Text {
  var text = "{animal.tag} {animal.kind.name}, born {animal.born}"
  if animal.last_weighing is some(last) { text.add(", {last.pounds} lb on {last.date}") }
  if animal.tag != family.head().tag {
    text.add(", calf of {family.head().tag}")
  } else if not family.calves().is_empty() {
    text.add(", nursing {tags(family.calves())}")
  }

  text
}

pub fn tags(animals: [Animal]) -> Text { animals.map(animal => animal.tag).join(" and ") }
