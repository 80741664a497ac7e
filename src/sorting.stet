// How a family gets its pen, and what it remembers of that for UNDO.
import ./animal { Animal }
import ./goals { Subject }
import ./session { Session }
import ./terms { Pen, rest }

// A family's pen, and how it got that.
pub data Sorting {
  pen: Pen = rest,          // Where all of them belong, once any of them is through.
  as_single: Bool = false,  // How the head counted for the goals when that pen was chosen.
  chosen_by: Chooser = :unnoted,
}

pub type Chooser =
  | unnoted  // It has no pen yet, or that was saved before the server noted this.
  | goals
  | put
  | pin  // A PUT of its head in a keep pen, which a cow's calves can't take her out of.

// A PUT that was saved without a note is given the benefit of the doubt.
pub fn Sorting.may_pin(self) -> Bool { @pen.use is :keep and @chosen_by is :pin | :unnoted }

// ## Choosing a pen

// Tries the goals, by the head's latest weight, and marks that weight as the one that chose.
pub fn sort_by_goals(edit members: [Animal], session: Session) -> Sorting {
  require members.size >= 1

  claim session.can_choose(result.pen) and result.pen == chosen_pen(members, session)
  claim result.as_single == session.has_all_due(members) and is_allowed(members, result.pen)

  if edit members[0].trip is some(trip) { trip.chose_pen = true }
  Sorting {
    pen: session.choose_pen(members),
    as_single: session.counts_as_single(members),
    chosen_by: :goals,
  }
}

// Sorts the family, and forgets how it was sorted before, so that no UNDO goes back to that.
pub fn sort_afresh(edit members: [Animal], session: Session?) -> Sorting {
  require members.size >= 1

  claim if session is some(day) {
    day.can_choose(result.pen) and result.pen == chosen_pen(members, day)
  } else {
    result.pen == rest
  }

  claim if session is some(day) { result.as_single == day.has_all_due(members) }
  claim if session is not none { is_allowed(members, result.pen) }

  // Every trip keeps its weight and its pen.
  claim every at, animal in old members { has_same_trips(members[at], animal) }
  claim every at, animal in old members { has_same_overrulings(members[at], animal) }

  claim every animal in members {
    every earlier in animal.earlier_trips { earlier.sorting is none }
  }

  claim if session is not none { members[0].trip?.chose_pen != false }

  forget_sortings(edit members)
  for edit animal in members { animal.is_put = false }

  // Before the first session there are no goals, and nobody is through.
  day = session else return Sorting { chosen_by: :goals }
  sort_by_goals(edit members, day)
}

// A PUT of the animal at `at` chooses the pen. The family forgets how it was sorted before.
pub fn sort_by_put(
  edit members: [Animal],
  at: Size,
  pen: Pen,
  is_pin: Bool,
  session: Session,
) -> Sorting {
  require at < members.size and members[at].trip is not none

  claim result.as_single == session.has_all_due(members) and members[at].is_put
  claim every index, animal in old members { has_same_trips(members[index], animal) }
  claim every index, animal in old members { has_same_overrulings(members[index], animal) }

  forget_sortings(edit members)
  members[at].is_put = true
  chosen_by: Chooser = if is_pin { :pin } else { :put }
  Sorting { pen, as_single: session.counts_as_single(members), chosen_by }
}

// `pen` is what the name of the family's old pen stands for now.
pub fn can_go_back(members: [Animal], pen_then: Pen, pen: Pen) -> Bool {
  require members.size >= 1

  // Going back mustn't sell a family that's now held, or one that was sorted to be kept.
  is_held = members.any(animal => animal.is_held())
  if pen.use is :sale and (is_held or pen_then.use is :keep) { return false }
  is_right_kind(members, pen)
}

// No cow goes in a weaning pen, and a calf that the chute weaned goes in no other.
pub fn is_right_kind(members: [Animal], pen: Pen) -> Bool {
  require members.size >= 1

  if pen.is_weaning { members[0].kind is not :cow } else { members[0].weaned_from() is none }
}

// ## Forgetting

// Forgets which pens the family had, and which weights chose them.
fn forget_sortings(edit members: [Animal]) {
  claim every at, animal in old members { has_same_trips(members[at], animal) }
  claim every at, animal in old members { has_same_overrulings(members[at], animal) }

  claim every animal in members {
    animal.trip?.chose_pen != true
      and every earlier in animal.earlier_trips { earlier.sorting is none }
  }

  for edit animal in members {
    if edit animal.trip is some(trip) { trip.chose_pen = false }
    for edit earlier in animal.earlier_trips {
      earlier.sorting = none
      earlier.trip.chose_pen = false
    }
  }
}

// Taking back one of the mother's trips no longer sorts the family afresh just because it did.
pub fn forget_resorts(edit members: [Animal]) {
  claim every at, animal in old members { has_same_trips(members[at], animal) }
  claim every animal in members { animal.trip?.resorted_pair != true }

  for edit animal in members {
    if edit animal.trip is some(trip) { trip.resorted_pair = false }
    for edit earlier in animal.earlier_trips { earlier.trip.resorted_pair = false }
  }
}

// No UNDO goes back to an earlier PUT's pen after this, except to a pin of the head that's kept.
pub fn forget_overruled_puts(edit members: [Animal], keeps_pin: Bool) {
  require members.size >= 1

  claim every at, animal in old members { has_same_trips(members[at], animal) }
  claim every animal in members {
    every earlier in animal.earlier_trips { keeps_pin or earlier.overruled_put is none }
  }

  claim if keeps_pin { keeps_overruled_pin(members[0], (old members)[0]) }

  for at, edit animal in members {
    for edit earlier in animal.earlier_trips {
      if not (keeps_pin and at == 0 and earlier.overruled_pin()) { earlier.overruled_put = none }
    }
  }
}

// ## Terms for claims

// The pen that the goals choose for these animals: by the mother and her latest weight, as a pair
// if a calf isn't due, and as a held family if any of them is held.
pub spec fn chosen_pen(members: [Animal], session: Session) -> Pen {
  mother = members.first() else return rest
  goals.choose_pen(session.goals, Subject {
    animal: mother,
    pounds: mother.trip?.pounds else mother.last_weighing?.pounds,
    months: mother.born.months_until(session.date),
    is_pair: not session.has_all_due(members),
    is_held: any animal in members { animal.holds.size > 0 },
    needs_weaning_pen: mother.trip?.weaned_from is not none,
  })
}

// Nothing about these animals bars them from the pen.
pub spec fn is_allowed(members: [Animal], pen: Pen) -> Bool {
  head = members.first() else return true
  (every animal in members { animal.holds.size == 0 or pen.use is :keep })
    and if head.trip?.weaned_from is none {
      head.kind is not :cow or not pen.is_weaning
    } else {
      pen.is_weaning
    }
}

// The two differ at most in their trips' notes of how the family was sorted.
pub spec fn has_same_trips(now: Animal, was: Animal) -> Bool {
  (was.trip is not none or now == was)
    and now.trip?.pounds == was.trip?.pounds
    and now.trip?.pen == was.trip?.pen
    and now.trip?.weaned_from == was.trip?.weaned_from
    and now.trip?.mother_serial == was.trip?.mother_serial
    and now.earlier_trips.size == was.earlier_trips.size
    and every back, kept in was.earlier_trips {
      now.earlier_trips[back].trip.pounds == kept.trip.pounds
        and now.earlier_trips[back].trip.pen == kept.trip.pen
    }
}

// Its trips still say what they overruled, which no sorting forgets.
pub spec fn has_same_overrulings(now: Animal, was: Animal) -> Bool {
  now.trip?.resorted_pair == was.trip?.resorted_pair and every back, before in was.earlier_trips {
    now.earlier_trips.get(back) is some(kept)
      and kept.overruled_put == before.overruled_put
      and (kept.sorting is none or kept.sorting == before.sorting)
  }
}

// The same, for just a trip that overruled a pin.
pub spec fn keeps_overruled_pin(now: Animal, was: Animal) -> Bool {
  every back, before in was.earlier_trips {
    if before.overruled_pin() {
      now.earlier_trips.get(back) is some(kept) and kept.overruled_put == before.overruled_put
    }
  }
}
