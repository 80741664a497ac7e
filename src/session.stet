// A session is one working day. It stays on record after it's closed, until another is opened.
import time
import ./animal { Animal }
import ./goals { Goal, Subject }
import ./terms { Pen, Pounds, rest, rest_calves }

pub data Session {
  date: time.Date,
  is_open: Bool = true,
  goals: List<Goal> = [],
  number: Int = 0,  // One more than the last session's, since a date can be opened afresh.
}

pub spec fn Session.can_choose(self, pen: Pen) -> Bool {
  pen == rest or pen == rest_calves or any goal in @goals { goal.pen == pen }
}

// Returns the pen that the goals choose for a family, by its head's latest weight.
pub fn Session.choose_pen(self, members: [Animal]) -> Pen {
  require members.size >= 1

  claim @can_choose(result)

  head = members[0]
  goals.choose_pen(@goals, Subject {
    animal: head,
    pounds: head.latest_pounds(),
    months: head.born.months_until(@date),
    is_pair: not @counts_as_single(members),
    is_held: members.any(animal => animal.is_held()),
    needs_weaning_pen: head.weaned_from() is not none,
  })
}

// For the goals, a family's head is single if all her calves are due, or she has none.
pub fn Session.counts_as_single(self, members: [Animal]) -> Bool {
  require members.size >= 1

  members[1..].all(calf => @is_due(calf))
}

// A nursing calf is due if it's still to come, and only its weight could stop it from being weaned.
pub fn Session.is_due(self, calf: Animal) -> Bool {
  if calf.is_through() { return false }
  subject = @by_itself(calf, none)
  @goals.any(goal => goal.suits_apart_from_weight(subject))
}

// Returns true if a weaning goal fits a nursing calf that weighs this much.
pub fn Session.weans(self, calf: Animal, pounds: Pounds) -> Bool {
  subject = @by_itself(calf, pounds)
  @goals.any(goal => goal.suits(subject))
}

// A nursing calf, as the weaning goals see it.
fn Session.by_itself(self, calf: Animal, pounds: Pounds?) -> Subject {
  Subject {
    animal: calf,
    pounds,
    months: calf.born.months_until(@date),
    is_pair: false,
    is_held: calf.is_held(),
    needs_weaning_pen: true,
  }
}
