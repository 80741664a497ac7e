// The dialogue about the animal that's in the chute.
import ./state { State }
import ./terms { Pounds, Tag }
import ./wording

// Records a trip, and returns the reply that names the pen.
pub fn sort(edit state: State, tag: Tag, pounds: Pounds) -> Text {
  before = state.family_of(tag).member(tag)
  family = state.record_trip(tag, pounds)

  var verdict = "PEN {family.pen.name}: {tag} {before.kind.name}, {pounds} lb"
  if before.trip is some(earlier) { verdict.add(", again (was {earlier.pounds} lb)") }

  through = family.members.filter(other => other.tag != tag and other.is_through())
  to_come = family.members.filter(other => not other.is_through())
  held = family.members.filter(animal => animal.is_held())
  if not through.is_empty() { verdict.add(", with {wording.tags(through)}") }
  if not to_come.is_empty() { verdict.add(", {wording.tags(to_come)} to follow") }
  if not held.is_empty() { verdict.add(", hold on {wording.tags(held)}") }
  wording.reply(wording.moves(family), verdict)
}
