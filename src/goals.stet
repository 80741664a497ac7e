// The day's sorting goals. They're tried in order, and the first that suits an animal names its
// pen.
import glob
import ./animal { Animal }
import ./refusal { Refusal }
import ./terms { Kind, Pen, Pounds, Reading, rest, rest_calves }

pub const max_goals = 100

// Both ends are included, and a missing end is no limit.
pub data Span { low: Int?, high: Int? }

pub type Condition =
  | kinds(List<Kind>)  // It's any of these.
  | weight(Span)       // In pounds.
  | age(Span)          // In whole months.
  | tag(Reading)
  | pair
  | single
  | wean  // It isn't a cow. This makes the goal's pen a weaning pen.

pub data Goal { pen: Pen, conditions: List<Condition> }
  where not pen.is_weaning or conditions.has(:wean)

// What the goals are tried on. For a nursing pair, the animal is the mother.
pub data Subject {
  animal: Animal,
  pounds: Pounds?,
  months: Int,
  is_pair: Bool,
  is_held: Bool,                    // The animal or one of her calves is under a sale hold.
  needs_weaning_pen: Bool = false,  // It's a calf that tries only the weaning goals.
}

pub fn Span.has(self, number: Int) -> Bool {
  (@low is none or (@low is some(low) and low <= number))
    and (@high is none or (@high is some(high) and number <= high))
}

fn Condition.holds_for(self, subject: Subject) -> Bool {
  match self {
    :kinds(kinds) => kinds.has(subject.animal.kind)
    :weight(span) => subject.pounds is some(pounds) and span.has(pounds)
    :age(span) => span.has(subject.months)
    :tag(reading) => subject.animal.fits(reading)
    :pair => subject.is_pair
    :single => not subject.is_pair
    :wean => subject.animal.kind is not :cow
  }
}

// What README.md says that each condition means.
pub spec fn meets(subject: Subject, condition: Condition) -> Bool {
  match condition {
    :kinds(kinds) => any kind in kinds { kind == subject.animal.kind }
    :weight(span) => subject.pounds is some(pounds) and is_within(pounds, span)
    :age(span) => is_within(subject.months, span)
    :tag(reading) => glob.matches_bytewise(reading, subject.animal.tag)
    :pair => subject.is_pair
    :single => not subject.is_pair
    :wean => subject.animal.kind is :heifer | :bull | :steer
  }
}

spec fn is_within(number: Int, span: Span) -> Bool {
  (span.low else number) <= number <= (span.high else number)
}

spec fn may_enter(subject: Subject, pen: Pen) -> Bool {
  (pen.use is :keep or not subject.is_held) and (pen.is_weaning or not subject.needs_weaning_pen)
}

pub fn Goal.suits(self, subject: Subject) -> Bool {
  claim result
    == (may_enter(subject, @pen) and every condition in @conditions { meets(subject, condition) })

  not subject.passes_over(@pen) and @conditions.all(condition => condition.holds_for(subject))
}

pub fn Goal.suits_apart_from_weight(self, subject: Subject) -> Bool {
  claim result
    == (may_enter(subject, @pen)
      and every condition in @conditions { condition is :weight(_) or meets(subject, condition) })

  not subject.passes_over(@pen)
    and @conditions.all(condition => condition is :weight(_) or condition.holds_for(subject))
}

fn Subject.passes_over(self, pen: Pen) -> Bool {
  (@is_held and pen.use is :sale) or (@needs_weaning_pen and not pen.is_weaning)
}

pub fn choose_pen(goals: [Goal], subject: Subject) -> Pen {
  claim not (subject.is_held and result.use is :sale)
  claim if subject.needs_weaning_pen {
    result.is_weaning
  } else {
    not (subject.animal.kind is :cow and result.is_weaning)
  }

  claim result == rest or result == rest_calves or any goal in goals { goal.pen == result }

  // The first goal that suits decides.
  claim every at, goal in goals {
    if goal.suits(subject) and every earlier in goals[..at] { not earlier.suits(subject) } {
      result == goal.pen
    }
  }

  claim if every goal in goals { not goal.suits(subject) } {
    result == if subject.needs_weaning_pen { rest_calves } else { rest }
  }

  if goals.first_where(goal => goal.suits(subject)) is some(goal) { return goal.pen }
  if subject.needs_weaning_pen { rest_calves } else { rest }
}

spec fn clash(one: Pen, other: Pen) -> Bool { one.name == other.name and one != other }

spec fn is_free(goals: [Goal], occupied: [Pen], wanted: Pen) -> Bool {
  (every goal in goals { not clash(goal.pen, wanted) })
    and (every pen in occupied { not clash(pen, wanted) })
    and not clash(rest, wanted)
    and not clash(rest_calves, wanted)
}

// One name can't stand for pens with different uses, since there's only one gate behind it.
pub fn check_can_add(goals: [Goal], occupied: [Pen], goal: Goal) {
  // No other goal is refused, while there's room.
  claim succeeds
    == (goals.size < 100
      and is_free(goals, occupied, goal.pen)
      and (not goal.pen.is_weaning or is_free(goals, occupied, rest_calves)))

  if goals.size >= max_goals { fail Refusal.too_many_goals }
  in_use = goals.map(other => other.pen) + occupied + [rest, rest_calves]
  check_name(in_use, goal.pen)

  // A session that was saved before there were weaning pens may have another use for this name.
  if goal.pen.is_weaning { check_name(in_use, rest_calves) }
}

fn check_name(in_use: [Pen], wanted: Pen) {
  for pen in in_use {
    if pen.name != wanted.name { continue }
    if pen.use != wanted.use { fail Refusal.other_use(pen) }
    if pen.is_weaning != wanted.is_weaning { fail Refusal.other_weaning_use(pen) }
  }
}
