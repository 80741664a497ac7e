// Plays README.md's dialogues as they're printed.
import server/scenarios
import ./operator { play, with_server }

with scenarios

const readme: [u8] = embed "../README.md"

// Returns the dialogue under a heading, without its indent.
fn dialogue(heading: Str) -> Text {
  page = readme.utf8_lossy()
  section = page.cut_text("\n## {heading}\n").1 else panic("README.md has no heading {heading}")
  lines = section.cut_text("\n    > ").1 else panic("{heading} has no dialogue")
  "> " + lines.cut_text("\n\n").0.replace("\n    ", "\n")
}

test "README.md's working day runs as shown, and so does the PUT that goes on from it" {
  with_server(() => {
    play(dialogue("A working day"))
    play(dialogue("Putting an animal in a pen by eye"))
  })
}

test "README.md's weaning day runs as shown, on an empty herd" {
  with_server(() => play(dialogue("A weaning day")))
}
