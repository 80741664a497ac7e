// How a family gets its pen. Its Sorting says which pen that is now, and its animals carry five
// marks:
//
//   EarlierTrip.sorting        The Sorting that the next entry found.
//   EarlierTrip.overruled_put  The same, if it was a PUT of this animal and that entry overruled it.
//   Trip.resorted_pair         This trip of the mother sorted a pair that was for sale afresh.
//   Trip.chose_pen             The goals chose the pen by this weight of the head.
//   Animal.is_put              A PUT placed this animal, and the goals haven't sorted it since.
//
// An UNDO goes by the first of the top four that applies, in that order (Family.undo_sorting). But
// a pin beats them all in a calf's UNDO, and a cow is pinned while she has `is_put` and her Sorting
// may pin.
//
// The table Cause says what ends each mark. Apart from that, a trip's marks go when it's taken
// back, `is_put` goes when the animal's own trip sorts it or it's no longer through, and a new
// session starts with none.
import ./animal { Animal, EarlierTrip, Trip }
import ./goals { Subject }
import ./session { Session }
import ./terms { Pen, rest }

// A family's pen, and how it got that.
pub data Sorting {
  pen: Pen = rest,          // Where all of them belong, once any of them is through.
  as_single: Bool = false,  // How the head counted for the goals when that pen was chosen.
  chosen_by: Chooser = :unnoted,
}

pub type Chooser =
  | unnoted  // It has no pen yet, or that was saved before the server noted this.
  | goals
  | put
  | pin  // A PUT of its head in a keep pen, which a cow's calves can't take her out of.

// A PUT that was saved without a note is given the benefit of the doubt.
pub fn Sorting.may_pin(self) -> Bool { @pen.use is :keep and @chosen_by is :pin | :unnoted }

// ## Choosing a pen

// Tries the goals by the head's latest weight, and marks that weight as the one that chose.
pub fn sort_by_goals(edit members: [Animal], session: Session?) -> Sorting {
  require members.size >= 1

  claim is_by_goals(result, members, session)

  // Before the first session there are no goals, and nobody is through.
  day = session else return Sorting { chosen_by: :goals }
  if edit members[0].trip is some(trip) { trip.chose_pen = true }
  Sorting {
    pen: day.choose_pen(members),
    as_single: day.counts_as_single(members),
    chosen_by: :goals,
  }
}

// The same, but no UNDO goes back to how the family was sorted before.
pub fn sort_afresh(edit members: [Animal], session: Session?) -> Sorting {
  require members.size >= 1

  claim is_by_goals(result, members, session)

  // Every trip keeps its weight and its pen.
  claim every at, animal in old members { has_same_trips(members[at], animal) }
  claim every at, animal in old members { has_same_overrulings(members[at], animal) }

  claim every animal in members {
    every earlier in animal.earlier_trips { earlier.sorting is none }
  }

  forget_marks(edit members, :fresh_sorting)
  sort_by_goals(edit members, session)
}

// Gives the family the pen of a PUT of the animal at `at`, and marks that animal.
pub fn sort_by_put(
  edit members: [Animal],
  at: Size,
  pen: Pen,
  is_pin: Bool,
  session: Session,
) -> Sorting {
  require at < members.size and members[at].trip is not none

  claim result.as_single == session.has_all_due(members) and members[at].is_put
  claim every index, animal in old members { has_same_trips(members[index], animal) }
  claim every index, animal in old members { has_same_overrulings(members[index], animal) }

  members[at].is_put = true
  chosen_by: Chooser = if is_pin { :pin } else { :put }
  Sorting { pen, as_single: session.counts_as_single(members), chosen_by }
}

// `pen` is what the name of the family's old pen stands for now.
pub fn can_go_back(members: [Animal], pen_then: Pen, pen: Pen) -> Bool {
  require members.size >= 1

  // Going back mustn't sell a family that's now held, or one that was sorted to be kept.
  is_held = members.any(animal => animal.is_held())
  if pen.use is :sale and (is_held or pen_then.use is :keep) { return false }
  is_right_kind(members, pen)
}

// No cow goes in a weaning pen, and a calf that the chute weaned goes in no other.
pub fn is_right_kind(members: [Animal], pen: Pen) -> Bool {
  require members.size >= 1

  if pen.is_weaning { members[0].kind is not :cow } else { members[0].weaned_from() is none }
}

// ## What ends a mark

// Each of these ends `sorting` and `chose_pen`, on all the trips. The columns say what else it
// ends: `is_put`, `overruled_put`, the head's `overruled_put` if that may pin, and `resorted_pair`.
pub table Cause | ends_is_put: Bool | ends_old_put: Bool | ends_old_pin: Bool | ends_resort: Bool {
  fresh_sorting | true              | false              | false              | false
  put           | false             | true               | true               | true
  put_by_undo   | false             | false              | false              | false
  pair          | true              | true               | true               | false
  pair_by_undo  | true              | true               | false              | false
}

pub fn forget_marks(edit members: [Animal], cause: Cause) {
  require members.size >= 1

  claim every at, animal in old members { has_forgotten(members[at], animal, cause, at == 0) }
  claim every at, animal in old members { has_same_trips(members[at], animal) }
  claim every animal in members {
    animal.trip?.chose_pen != true
      and every earlier in animal.earlier_trips { earlier.sorting is none }
  }

  claim if cause is :fresh_sorting | :put_by_undo {
    every at, animal in old members { has_same_overrulings(members[at], animal) }
  }

  claim if cause is :put | :pair {
    every animal in members {
      every earlier in animal.earlier_trips { earlier.overruled_put is none }
    }
  }

  claim if cause is :put {
    every animal in members { animal.trip?.resorted_pair != true }
  }

  claim if cause is :pair_by_undo { keeps_overruled_pin(members[0], (old members)[0]) }

  for at, edit animal in members {
    invariant every done in 0..at {
      has_forgotten(members[done], (old members)[done], cause, done == 0)
    }

    forget_own_marks(edit animal, cause, is_head: at == 0)
  }
}

fn forget_own_marks(edit animal: Animal, cause: Cause, is_head: Bool) {
  claim has_forgotten(animal, old animal, cause, is_head)

  if cause.ends_is_put { animal.is_put = false }
  if edit animal.trip is some(trip) { unmark(edit trip, cause) }
  for edit earlier in animal.earlier_trips {
    is_pin = is_head and earlier.overruled_pin()
    is_ended = if is_pin { cause.ends_old_pin } else { cause.ends_old_put }
    if is_ended { earlier.overruled_put = none }
    earlier.sorting = none
    unmark(edit earlier.trip, cause)
  }
}

fn unmark(edit trip: Trip, cause: Cause) {
  trip.chose_pen = false
  if cause.ends_resort { trip.resorted_pair = false }
}

// ## Terms for claims

// The pen that the goals choose for these animals: by the mother and her latest weight, as a pair
// if a calf isn't due, and as a held family if any of them is held.
pub spec fn chosen_pen(members: [Animal], session: Session) -> Pen {
  mother = members.first() else return rest
  goals.choose_pen(session.goals, Subject {
    animal: mother,
    pounds: mother.trip?.pounds else mother.last_weighing?.pounds,
    months: mother.born.months_until(session.date),
    is_pair: not session.has_all_due(members),
    is_held: any animal in members { animal.holds.size > 0 },
    needs_weaning_pen: mother.trip?.weaned_from is not none,
  })
}

// The goals chose this for these animals, as they are now.
spec fn is_by_goals(sorting: Sorting, members: [Animal], session: Session?) -> Bool {
  day = session else return sorting.pen == rest
  day.can_choose(sorting.pen)
    and sorting.pen == chosen_pen(members, day)
    and is_allowed(members, sorting.pen)
    and sorting.as_single == day.has_all_due(members)
    and members.first()?.trip?.chose_pen != false
}

// Nothing about these animals bars them from the pen.
pub spec fn is_allowed(members: [Animal], pen: Pen) -> Bool {
  head = members.first() else return true
  (every animal in members { animal.holds.size == 0 or pen.use is :keep })
    and if head.trip?.weaned_from is none {
      head.kind is not :cow or not pen.is_weaning
    } else {
      pen.is_weaning
    }
}

// The two differ just in the marks that `cause` ends.
spec fn has_forgotten(now: Animal, was: Animal, cause: Cause, is_head: Bool) -> Bool {
  now == Animal {
    ..was,
    trip: if was.trip is some(trip) { unmarked(trip, cause) } else { none },
    earlier_trips: now.earlier_trips,
    is_put: was.is_put and not cause.ends_is_put,
  }
    and now.earlier_trips.size == was.earlier_trips.size
    and every back, kept in was.earlier_trips {
      is_ended = if is_head and kept.overruled_pin() {
        cause.ends_old_pin
      } else {
        cause.ends_old_put
      }

      now.earlier_trips[back] == EarlierTrip {
        trip: unmarked(kept.trip, cause),
        sorting: none,
        overruled_put: if is_ended { none } else { kept.overruled_put },
      }
    }
}

spec fn unmarked(trip: Trip, cause: Cause) -> Trip {
  Trip { ..trip, chose_pen: false, resorted_pair: trip.resorted_pair and not cause.ends_resort }
}

// The two differ at most in their trips' notes of how the family was sorted.
pub spec fn has_same_trips(now: Animal, was: Animal) -> Bool {
  (was.trip is not none or now == was)
    and now.trip?.pounds == was.trip?.pounds
    and now.trip?.pen == was.trip?.pen
    and now.trip?.weaned_from == was.trip?.weaned_from
    and now.trip?.mother_serial == was.trip?.mother_serial
    and now.earlier_trips.size == was.earlier_trips.size
    and every back, kept in was.earlier_trips {
      now.earlier_trips[back].trip.pounds == kept.trip.pounds
        and now.earlier_trips[back].trip.pen == kept.trip.pen
    }
}

// Its trips still say what they overruled, which no sorting forgets.
pub spec fn has_same_overrulings(now: Animal, was: Animal) -> Bool {
  now.trip?.resorted_pair == was.trip?.resorted_pair and every back, before in was.earlier_trips {
    now.earlier_trips.get(back) is some(kept)
      and kept.overruled_put == before.overruled_put
      and (kept.sorting is none or kept.sorting == before.sorting)
  }
}

// The same, for just a trip that overruled a pin.
pub spec fn keeps_overruled_pin(now: Animal, was: Animal) -> Bool {
  every back, before in was.earlier_trips {
    if before.overruled_pin() {
      now.earlier_trips.get(back) is some(kept) and kept.overruled_put == before.overruled_put
    }
  }
}
