// A family is what gets sorted as one: a cow with her unweaned calves, or an animal by itself.
part family/trips, family/undo, family/put, family/pairing
part family/claim_terms, family/sequences, family/old_rows

import time
import server/store
import ./animal { Animal, EarlierTrip, Trip, Weighing }
import ./refusal { Refusal }
import ./session { Session }
import ./sorting {
  Chooser, Sorting, can_go_back, chosen_pen, forget_marks, has_same_overrulings, has_same_trips,
  is_allowed, is_right_kind, keeps_overruled_pin, sort_afresh, sort_by_goals, sort_by_put,
}
import ./terms { Label, Pen, Pounds, Tag, rest }

const max_holds = 16

pub type Family {
  pub readonly members: List<Animal>,  // The head comes first, and then her calves.
  pub readonly sorting: Sorting = Sorting {},
} where members.size >= 1
  // An animal under a sale hold is never in a sale group.
  claim every animal in @members { animal.holds.size == 0 or @sorting.pen.use is not :sale }
  // A mother is a cow, and no cow is ever in a weaning pen. A calf that the chute weaned always is.
  claim @members.size == 1 or @members[0].kind is :cow
  claim every animal in @members {
    if @sorting.pen.is_weaning { animal.kind is not :cow } else { animal.trip?.weaned_from is none }
  }
  // No animal is in it twice.
  // allow(slow-guard): a family has at most nine members.
  claim every at, animal in @members {
    every other in @members[..at] { other.tag != animal.tag }
  }
  // Only pairing and weaning change who is in a family.
  claim every method except [adopt, reunite, wean, wean_by_trip] {
    @members.size == (old @members).size
      and every at, animal in old @members { @members[at].tag == animal.tag }
  }
  // A hold lasts until it's released.
  claim every method except [release, wean, wean_by_trip] {
    every at, animal in old @members {
      at < @members.size and every reason in animal.holds { @members[at].holds.has(reason) }
    }
  }
  // Nobody is taken to have left a pen just because the family's has changed.
  claim every method except [
    record_trip,
    undo_trip,
    record_move,
    put_in,
    end_session,
    wean,
    wean_by_trip,
  ] {
    every at, animal in old @members {
      at < @members.size and @members[at].trip?.pen == animal.trip?.pen
    }
  }
  // Only the chute, an UNDO or the end of a session changes what an animal weighs.
  claim every method except [record_trip, undo_trip, end_session, wean, wean_by_trip] {
    every at, animal in old @members {
      at < @members.size
        and @members[at].trip?.pounds == animal.trip?.pounds
        and @members[at].last_weighing == animal.last_weighing
    }
  }
  // No calf joins a mother who wasn't a year old at its birth. Saved pairs may be closer in age.
  claim every method {
    @members.size <= (old @members).size or every calf in @members[(old @members).size..] {
      @members[0].born.months_until(calf.born) >= 12
    }
  }
  // A cow that's pinned stays so, in that pen. Trips, UNDOs and PUTs say for themselves when she
  // does.
  claim every method except [record_trip, undo_trip, undo_sorting, put_in, adopt, end_session] {
    if (old self).is_pinned() { @is_pinned() and @pen() == old @pen() }
  }
  // Any other new pen than a PUT's, or one that an UNDO brings back, is noted as the goals' choice.
  claim every method except [undo_trip, undo_sorting, put_in, reunite] {
    @sorting.chosen_by is :goals or @sorting == old @sorting
  }
  // A mother stays a cow when her calves are gone.
  claim every method {
    @members[0].kind is :cow or (old @members)[0].kind is not :cow
  }
  // Only a pairing, an UNDO or the end of the session ends a weaning at the chute.
  claim every method except [adopt, reunite, undo_trip, end_session] {
    @members[0].trip?.weaned_from == (old @members)[0].trip?.weaned_from
  }

pub fn Family.new(take head: Animal) -> Family {
  require head.trip is none

  Family { members: [head] }
}

// The mother, or the only animal.
pub fn Family.head(self) -> read Animal { @members[0] }

// Where all of them belong, once any of them is through.
pub fn Family.pen(self) -> read Pen { @sorting.pen }

pub fn Family.calves(self) -> [Animal] { @members[1..] }

pub fn Family.member(self, tag: Tag) -> read Animal fails Refusal {
  claim if succeeds { result.tag == tag and @members.has(result) } else { not @has(tag) }

  @members[@position(tag)]
}

fn Family.position(self, tag: Tag) -> Size fails Refusal {
  @members.find_where(animal => animal.tag == tag) else fail Refusal.no_such_tag(tag)
}

fn Family.is_another_through(self, tag: Tag) -> Bool {
  @members.any(other => other.tag != tag and other.is_through())
}

// The family's pen is a sale pen, and no PUT chose it.
fn Family.is_sold_by_goals(self) -> Bool {
  @pen().use is :sale and match @sorting.chosen_by {
    :unnoted => not @members.any(animal => animal.is_put)
    :goals => true
    :put | :pin => false
  }
}

// The head is a cow that's still in the keep pen that she herself was PUT in.
pub fn Family.is_pinned(self) -> Bool {
  @head().kind is :cow and @head().is_put and @sorting.may_pin()
}

pub fn pens_occupied_by(families: [Family]) -> List<Pen> {
  claim every pen: Pen {
    result.has(pen) == any family in families { family.occupies(pen) }
  }

  var pens = Set<Pen>()
  for family in families {
    for animal in family.members {
      if animal.trip is some(trip) { pens.extend([trip.pen, family.pen()]) }
    }
  }

  pens.keys()
}

// ## Holds

pub fn Family.hold(edit self, tag: Tag, reason: Label, session: Session?) {
  require session is not none or @head().weaned_from() is none

  claim @pen() == old @pen() or @pen() == rest or (session is some(day) and day.can_choose(@pen()))
  claim if succeeds {
    any animal in @members { animal.tag == tag and animal.holds.has(reason) }
  }

  // Even if there's no room for the reason, the animal ends up held.
  claim if (old @members).any(animal => animal.tag == tag) {
    any animal in @members { animal.tag == tag and animal.holds.size > 0 }
  }

  // Only a sale pen is given up, for the one that the goals now choose.
  claim if (old @pen()).use is :keep { @pen() == old @pen() }
  claim if @pen() != old @pen() and session is some(day) { @pen() == chosen_pen(@members, day) }

  at = @position(tag)
  if @members[at].holds.has(reason) { return }
  if @members[at].holds.size >= max_holds { fail Refusal.too_many_holds(tag) }
  @members[at].holds.push(reason)
  if @sorting.pen.use is :sale { @sorting = sort_afresh(edit @members, session) }
}

// Nobody changes pens. An animal that may now be sold is sorted again by another trip.
pub fn Family.release(edit self, tag: Tag, reason: Label) {
  claim succeeds == (old self).has_hold(tag, reason)
  claim every at, animal in old @members {
    if succeeds and animal.tag == tag { @members[at].holds.size == animal.holds.size - 1 }
  }

  // No other hold is lifted, and the pen stays.
  claim @pen() == old @pen()
  claim every at, animal in old @members {
    every other in animal.holds {
      @members[at].holds.has(other) or (animal.tag == tag and other == reason)
    }
  }

  at = @position(tag)
  hold = @members[at].holds.find(reason) else fail Refusal.no_such_hold(tag, reason)
  _ = @members[at].holds.remove(hold)
}

// ## Moves

// A hold, a pairing, a PUT, an UNDO, or a trip of its mother or calf can leave an animal in another
// pen than its family's. It's owed a move until the operator says that it's done, so a lost reply
// can't hide one.
pub data Move { tag: Tag, from: Pen, to: Pen }

pub fn Family.moves(self) -> List<Move> {
  // Each animal that was put in some other pen than the family's is listed.
  claim every animal in @members {
    if animal.trip is some(trip) and trip.pen != @pen() {
      result.has(Move { tag: animal.tag, from: trip.pen, to: @pen() })
    }
  }

  // No other move is listed, and none twice.
  claim every move in result {
    move.to == @pen()
      and move.from != @pen()
      and any animal in @members { animal.tag == move.tag and animal.trip?.pen == move.from }
  }

  claim result.size == @members.count(animal => animal.trip is some(trip) and trip.pen != @pen())

  @members.filter_map(animal => {
    trip = try animal.trip
    if trip.pen == @pen() { none } else { Move { tag: animal.tag, from: trip.pen, to: @pen() } }
  })
}

pub fn Family.record_move(edit self, tag: Tag, pen_name: Label) {
  // It settles that animal's move and no other, and only if it names the family's pen.
  claim @pen() == old @pen() and (fails or pen_name == @pen().name)
  claim if succeeds {
    any animal in @members { animal.tag == tag and animal.trip?.pen == @pen() }
  }

  claim every at, other in old @members { other.tag == tag or @members[at] == other }

  at = @position(tag)
  if not @members[at].is_through() { fail Refusal.not_through(tag) }
  if pen_name != @pen().name { fail Refusal.wrong_pen(tag, @pen()) }
  stand_in(edit @members[at], @pen())
}

// The animal stands in the pen, whichever of its entries turn out to be mistaken.
fn stand_in(edit animal: Animal, pen: Pen) {
  claim every earlier in animal.earlier_trips { earlier.trip.pen == pen }

  if edit animal.trip is some(trip) { trip.pen = pen }
  for edit earlier in animal.earlier_trips { earlier.trip.pen = pen }
}

// ## The end of the day

// Returns true if the family leaves with the truck that empties `pen`, and fails if it isn't safe
// to load that pen yet.
pub fn Family.leaves_with(self, pen: Pen) -> Bool {
  require pen.use is :sale

  // A family goes whole, from that pen, and with no hold on it.
  claim if succeeds and result {
    every animal in @members { animal.trip?.pen == pen and animal.holds.size == 0 }
  }

  // A family that's all in its pen does go.
  claim if @pen() == pen and every animal in @members { animal.trip?.pen == pen } {
    succeeds and result
  }

  claim if succeeds and result { @pen() == pen }

  // If it stays, none of it belongs in that pen.
  claim if succeeds and not result and @pen() == pen {
    every animal in @members { animal.trip is none }
  }

  // If it stays, none of it is standing in that pen.
  claim if succeeds and not result {
    every animal in @members { animal.trip?.pen != pen }
  }

  for animal in @members {
    trip = animal.trip else continue
    if trip.pen != @pen() and (trip.pen == pen or @pen() == pen) {
      fail Refusal.move_owed(animal.tag, @pen())
    }
  }

  if @pen() != pen or not @members.any(animal => animal.is_through()) { return false }
  if @members.first_where(animal => not animal.is_through()) is some(missing) {
    fail Refusal.would_split_pair(missing.tag)
  }

  true
}

// Files the weights of the session on `date`, so that nobody is through in the next one.
pub fn Family.end_session(edit self, date: time.Date) {
  claim @has_filed(old self, date)

  for edit animal in @members {
    animal.earlier_trips.clear()
    animal.has_dropped_trips = false
    animal.is_put = false
    if animal.trip.take() is some(trip) {
      animal.last_weighing = Weighing { pounds: trip.pounds, date }
    }
  }
}
