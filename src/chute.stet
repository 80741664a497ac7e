// The dialogue about the animal that's in the chute. Each connection has at most one open question,
// and nothing is recorded until it's settled.
import ./animal { Animal }
import ./family { Family }
import ./growth { Expectation }
import ./refusal { Refusal }
import ./session { Session }
import ./state { State }
import ./terms { Pounds, Reading, Tag }
import ./wording

const max_choices = 10  // As many as an operator will read with an animal waiting.

// What the operator says.
pub type Step = enter(Reading, Pounds) | pick(Tag) | yes | no

pub type Topic = identity(Reading) | weight(Tag, Expectation)

// A question is about one entry, in one session.
pub data Question { session_number: Int, pounds: Pounds, topic: Topic }

pub data Turn { reply: Text, question: Question? = none }

// What the animal should weigh in the open session.
spec fn expectation(state: State, tag: Tag) -> Expectation fails Refusal {
  growth.expected_weight(state.family_of(tag).member(tag), state.open_session().date)
}

// The operator named this animal, or it's the only one that fits the reading.
spec fn is_meant(state: State, question: Question?, step: Step, tag: Tag) -> Bool {
  match step {
    :enter(reading, _) => reading == tag or every family in state.all_families() {
      every animal in family.members { animal.tag == tag or not animal.fits(reading) }
    }
    :pick(picked) => picked == tag
    :yes => question?.topic is some(:weight(named, _)) and named == tag
    :no => false
  }
}

spec fn typed_pounds(question: Question?, step: Step) -> Pounds? {
  if step is :enter(_, pounds) { pounds } else { question?.pounds }
}

pub fn take_turn(edit state: State, question: Question?, step: Step) -> Turn {
  // An unlikely weight is recorded only on a YES to a question about that animal and that weight,
  // which showed the range that still applies.
  claim before State.record_trip(herd, tag, pounds) {
    expectation(herd, tag) returns expected
      and (expected.range.low <= pounds <= expected.range.high
        or (step is :yes
          and question is some(asked)
          and asked.pounds == pounds
          and asked.topic == Topic.weight(tag, expected)))
  }

  // What's recorded is the weight that was typed, for the animal that the operator meant.
  claim before State.record_trip(herd, tag, pounds) {
    is_meant(herd, question, step, tag) and pounds == typed_pounds(question, step)
  }

  // So is what a question asks about.
  claim if succeeds and result.question is some(asked) {
    asked.pounds == typed_pounds(question, step)
      and if asked.topic is :weight(tag, _) {
        is_meant(old state, question, step, tag)
      } else {
        true
      }
  }

  // A turn records one trip at most, and none if it asks a question.
  claim State.record_trip.calls.size <= 1
  claim if succeeds and result.question is not none { State.record_trip never called }

  claim if (old state).has_one_pen_per_name() { state.has_one_pen_per_name() }
  claim if (old state).is_keyed() { state.is_keyed() and state.keeps_herd_of(old state) }

  // A calf is weaned only by its own trip, and a weaning goal that fits it.
  claim if (old state).is_keyed() { state.weans_only_at(old state, typed_pounds(question, step)) }

  // A likely weight for a whole tag is recorded with no question.
  claim if step is :enter(reading, pounds)
      and Tag.of(reading) is some(tag)
      and expectation(old state, tag) returns expected
      and expected.range.low <= pounds <= expected.range.high {
    State.record_trip called
  }

  match step {
    :enter(reading, pounds) => enter(edit state, reading, pounds)
    :pick(tag) => {
      asked = still_open(state, question)
      :identity(reading) = asked.topic else fail Refusal.usage("YES or NO")
      if not state.family_of(tag).member(tag).fits(reading) { fail Refusal.misfit(tag, reading) }
      weigh(edit state, tag, asked.pounds)
    }
    :yes => {
      asked = still_open(state, question)
      :weight(tag, expected) = asked.topic else fail Refusal.usage("PICK tag, or NO")
      weigh(edit state, tag, asked.pounds, overruled: expected)
    }
    :no => {
      _ = still_open(state, question)
      Turn { reply: "OK nothing was recorded; enter the animal again" }
    }
  }
}

fn still_open(state: State, question: Question?) -> Question {
  number = state.open_session().number
  if question is some(asked) and asked.session_number == number { return asked }
  fail Refusal.no_question
}

// ## Which animal it is

fn enter(edit state: State, reading: Reading, pounds: Pounds) -> Turn {
  if Tag.of(reading) is some(tag) { return weigh(edit state, tag, pounds) }

  session = state.open_session()
  herd = state.all_families().flat_map(family => family.members)
  if identify(herd, reading) is some(tag) {
    // `herd` leaves nobody out.
    prove every family in state.all_families() {
      every animal in family.members { herd.has(animal) }
    }

    prove every family in state.all_families() {
      every animal in family.members { animal.tag == tag or not animal.fits(reading) }
    }

    return weigh(edit state, tag, pounds)
  }

  candidates = herd.filter(animal => animal.fits(reading))
  if candidates.is_empty() { fail Refusal.nothing_fits(reading) }

  // The likeliest come first: those that are still to come, and that could weigh this much.
  ranked = candidates.sorted_by(animal => {
    (animal.is_through(), not growth.expected_weight(animal, session.date).range.has(pounds))
  })

  choices = ranked.first_items(max_choices)
    .map(animal => wording.describe(state.family_of(animal.tag), animal))
  Turn {
    reply: wording.reply(
      choices,
      "ASK which one? Showing {choices.size} of {candidates.size} that fit {reading}. PICK tag, or NO",
    ),
    question: Question { session_number: session.number, pounds, topic: :identity(reading) },
  }
}

// Returns the tag that a partial reading has to be. It isn't taken for an animal that's already
// through, since a misreading would then overwrite that one's trip.
fn identify(herd: [Animal], reading: Reading) -> Tag? {
  // The server never guesses between two animals.
  claim if result is some(tag) {
    every animal in herd { not animal.fits(reading) or animal.tag == tag }
  }

  // Nor does it ask when just one fits, and that one is still to come.
  claim if herd.count(animal => animal.fits(reading)) == 1 {
    every animal in herd {
      if animal.fits(reading) and animal.trip is none { result == animal.tag }
    }
  }

  candidates = herd.filter(animal => animal.fits(reading))
  [only] = candidates[..] else return none
  if only.is_through() { none } else { only.tag }
}

// ## Whether its weight is right

// A YES overrules only the expectation that the operator was shown. If another connection has
// weighed the animal since, the question is asked again.
fn weigh(edit state: State, tag: Tag, pounds: Pounds, overruled: Expectation? = none) -> Turn {
  session = state.open_session()
  expected = growth.expected_weight(state.family_of(tag).member(tag), session.date)
  if expected.range.has(pounds) or overruled == expected {
    return Turn { reply: record_and_reply(edit state, tag, pounds, session) }
  }

  Turn {
    reply: "ASK is {pounds} lb right for {tag}? {wording.expectation(expected)}. YES or NO",
    question: Question { session_number: session.number, pounds, topic: :weight(tag, expected) },
  }
}

// ## Where it goes

fn record_and_reply(edit state: State, tag: Tag, pounds: Pounds, session: Session) -> Text {
  came_with = state.family_of(tag)
  family = state.record_trip(tag, pounds)

  // A calf that has just been weaned has no move of its own, but the family that it left may.
  head = came_with.head().tag
  moves = if family.head().tag == head {
    wording.moves(family)
  } else {
    wording.moves(state.family_of(head))
  }

  wording.reply(moves, pen_line(came_with.member(tag), pounds, family, session))
}

// `before` is the animal as it came into the chute, and `family` is its family after the trip.
fn pen_line(before: Animal, pounds: Pounds, family: Family, session: Session) -> Text {
  tag = before.tag
  var verdict = "PEN {family.pen().name}: {tag} {before.kind.name}, {pounds} lb"
  if growth.daily_gain(before, pounds, session.date) is some(gain) {
    verdict.add(", gain {gain} lb/day")
  }

  if before.trip is some(earlier) { verdict.add(", again (was {earlier.pounds} lb)") }

  through = family.members.filter(other => other.tag != tag and other.is_through())
  due = family.calves().filter(calf => session.is_due(calf))
  to_come = family.members.filter(other => not other.is_through() and not due.has(other))
  held = family.members.filter(animal => animal.is_held())
  if not through.is_empty() { verdict.add(", with {wording.tags(through)}") }
  if family.head().weaned_from() is some(mother) { verdict.add(", weaned from {mother}") }
  if not to_come.is_empty() { verdict.add(", {wording.tags(to_come)} to follow") }
  if not due.is_empty() { verdict.add(", {wording.tags(due)} to wean") }
  if not held.is_empty() { verdict.add(", hold on {wording.tags(held)}") }
  verdict
}
