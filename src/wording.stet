// The parts of replies that several commands share.
import ./animal { Animal }

// A reply's details are indented, so a client knows that the first line that isn't ends the reply.
pub fn reply(details: [Text], last_line: Str) -> Text {
  details.map(detail => "  {detail}\n").join("") + last_line
}

pub fn describe(animal: Animal) -> Text {
  var text = "{animal.tag} {animal.kind.name}, born {animal.born}"
  if animal.last_weighing is some(last) { text.add(", {last.pounds} lb on {last.date}") }
  text
}
