// A session is one working day. It stays on record after it's closed, until another is opened.
import time
import ./animal { Animal }
import ./goals { Goal, Subject }
import ./terms { Pen, Pounds, rest }

pub data Session {
  date: time.Date,
  is_open: Bool = true,
  goals: List<Goal> = [],
  number: Int = 0,  // One more than the last session's, since a date can be opened afresh.
}

pub spec fn Session.can_choose(self, pen: Pen) -> Bool {
  pen == rest or any goal in @goals { goal.pen == pen }
}

// Returns the pen that the goals choose for a family. `pounds` is its head's latest weight.
pub fn Session.choose_pen(self, members: [Animal], pounds: Pounds?) -> Pen {
  require members.size >= 1

  claim @can_choose(result)

  head = members[0]
  goals.choose_pen(@goals, Subject {
    animal: head,
    pounds,
    months: head.born.months_until(@date),
    is_pair: members.size > 1,
    is_held: members.any(animal => animal.is_held()),
  })
}
