// A session is one working day. It stays on record after it's closed, until another is opened.
import time
import ./animal { Animal }
import ./goals { Goal, Subject }
import ./terms { Pen, Pounds, rest, rest_calves }

pub data Session {
  date: time.Date,
  is_open: Bool = true,
  goals: List<Goal> = [],
  number: Int = 0,  // One more than the last session's, since a date can be opened afresh.
}

pub spec fn Session.can_choose(self, pen: Pen) -> Bool {
  pen == rest or pen == rest_calves or any goal in @goals { goal.pen == pen }
}

// Returns the pen that the goals choose for a family, by its head's latest weight.
pub fn Session.choose_pen(self, members: [Animal]) -> Pen {
  require members.size >= 1

  claim @can_choose(result)

  head = members[0]
  goals.choose_pen(@goals, Subject {
    animal: head,
    pounds: head.latest_pounds(),
    months: head.born.months_until(@date),
    is_pair: not @counts_as_single(members),
    is_held: members.any(animal => animal.is_held()),
    needs_weaning_pen: head.weaned_from() is not none,
  })
}

// ## Weaning

// A weaning goal fits the calf as a single, by its own kind, age, tag and holds, and by its weight
// unless that's none.
pub spec fn Session.has_goal_for(self, calf: Animal, pounds: Pounds?) -> Bool {
  opaque
  months = calf.born.months_until(@date)
  subject = Subject { animal: calf, pounds, months, is_pair: false, is_held: false }
  any goal in @goals {
    goal.pen.is_weaning
      and (goal.pen.use is :keep or calf.holds.size == 0)
      and every condition in goal.conditions {
        goals.meets(subject, condition) or (pounds is none and condition is :weight(_))
      }
  }
}

pub spec fn Session.has_all_due(self, members: [Animal]) -> Bool {
  every at in 1..members.size {
    members[at].trip is none and @has_goal_for(members[at], none)
  }
}

// For the goals, a family's head is single if all her calves are due, or she has none.
pub fn Session.counts_as_single(self, members: [Animal]) -> Bool {
  require members.size >= 1

  claim result == @has_all_due(members)

  members[1..].all(calf => @is_due(calf))
}

// A nursing calf is due if it's still to come, and only its weight could stop it from being weaned.
pub fn Session.is_due(self, calf: Animal) -> Bool {
  claim result == (calf.trip is none and @has_goal_for(calf, none))

  if calf.is_through() { return false }
  subject = @by_itself(calf, none)
  @goals.any(goal => goal.suits_apart_from_weight(subject))
}

// Returns true if a weaning goal fits a nursing calf that weighs this much.
pub fn Session.weans(self, calf: Animal, pounds: Pounds) -> Bool {
  claim result == @has_goal_for(calf, pounds)

  subject = @by_itself(calf, pounds)
  @goals.any(goal => goal.suits(subject))
}

// A nursing calf, as the weaning goals see it.
fn Session.by_itself(self, calf: Animal, pounds: Pounds?) -> Subject {
  Subject {
    animal: calf,
    pounds,
    months: calf.born.months_until(@date),
    is_pair: false,
    is_held: calf.is_held(),
    needs_weaning_pen: true,
  }
}
