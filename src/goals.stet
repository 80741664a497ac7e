// The day's sorting goals. They're tried in order, and the first that suits an animal names its
// pen.
import ./animal { Animal }
import ./refusal { Refusal }
import ./terms { Kind, Pen, Pounds, Reading, rest }

pub const max_goals = 100

// Both ends are included, and a missing end is no limit.
pub data Span { low: Int?, high: Int? }

pub type Condition =
  | kinds(List<Kind>)  // It's any of these.
  | weight(Span)       // In pounds.
  | age(Span)          // In whole months.
  | tag(Reading)
  | pair
  | single

pub data Goal { pen: Pen, conditions: List<Condition> }

// What the goals are tried on. For a nursing pair, the animal is the mother.
pub data Subject {
  animal: Animal,
  pounds: Pounds?,
  months: Int,
  is_pair: Bool,
  is_held: Bool,  // The animal or one of her calves is under a sale hold.
}

pub fn Span.has(self, number: Int) -> Bool {
  (@low is none or (@low is some(low) and low <= number))
    and (@high is none or (@high is some(high) and number <= high))
}

fn Condition.holds_for(self, subject: Subject) -> Bool {
  match self {
    :kinds(kinds) => kinds.has(subject.animal.kind)
    :weight(span) => subject.pounds is some(pounds) and span.has(pounds)
    :age(span) => span.has(subject.months)
    :tag(reading) => subject.animal.fits(reading)
    :pair => subject.is_pair
    :single => not subject.is_pair
  }
}

// What README.md says that each condition means.
spec fn meets(subject: Subject, condition: Condition) -> Bool {
  match condition {
    :kinds(kinds) => any kind in kinds { kind == subject.animal.kind }
    :weight(span) => subject.pounds is some(pounds) and is_within(pounds, span)
    :age(span) => is_within(subject.months, span)
    :tag(reading) => subject.animal.fits(reading)
    :pair => subject.is_pair
    :single => not subject.is_pair
  }
}

spec fn is_within(number: Int, span: Span) -> Bool {
  (span.low else number) <= number <= (span.high else number)
}

pub fn Goal.suits(self, subject: Subject) -> Bool {
  claim result
    == ((@pen.use is :keep or not subject.is_held)
      and every condition in @conditions { meets(subject, condition) })

  if subject.is_held and @pen.use is :sale { return false }
  @conditions.all(condition => condition.holds_for(subject))
}

pub fn choose_pen(goals: [Goal], subject: Subject) -> Pen {
  claim not (subject.is_held and result.use is :sale)

  claim result == rest or any goal in goals { goal.pen == result }

  // The first goal that suits decides.
  claim every at, goal in goals {
    if goal.suits(subject) and every earlier in goals[..at] { not earlier.suits(subject) } {
      result == goal.pen
    }
  }

  claim if every goal in goals { not goal.suits(subject) } { result == rest }

  goals.first_where(goal => goal.suits(subject))?.pen else rest
}

spec fn clash(one: Pen, other: Pen) -> Bool { one.name == other.name and one != other }

// One name can't stand for both a sale pen and another, since there's only one gate behind it.
pub fn check_can_add(goals: [Goal], occupied: [Pen], goal: Goal) {
  // No other goal is refused, while there's room.
  claim succeeds
    == (goals.size < 100
      and (every other in goals { not clash(other.pen, goal.pen) })
      and (every pen in occupied { not clash(pen, goal.pen) })
      and not clash(rest, goal.pen))

  if goals.size >= max_goals { fail Refusal.too_many_goals }
  for pen in goals.map(other => other.pen) + occupied + [rest] {
    if pen.name == goal.pen.name and pen.use != goal.pen.use { fail Refusal.other_use(pen) }
  }
}
