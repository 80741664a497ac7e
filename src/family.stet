// A family is what gets sorted as one: a cow with her unweaned calves, or an animal by itself.
import time
import server/store
import ./animal { Animal, Chooser, EarlierTrip, Trip, Weighing }
import ./goals { Subject }
import ./refusal { Refusal }
import ./session { Session }
import ./terms { Label, Pen, Pounds, Tag, rest }

const max_calves = 8          // Twins, and the calves that are grafted onto a nurse cow.
const min_mother_months = 12  // Her age at the calf's birth.
const max_holds = 16
const max_trips = 20  // Kept for each animal. Every trip saves them all again.

pub type Family {
  pub readonly members: List<Animal>,  // The head comes first, and then her calves.
  pub readonly pen: Pen = rest,  // Where all of them belong, once any of them is through.
  pub readonly sorted_as_single: Bool = false,  // How the head counted when that pen was chosen.
  pub readonly chosen_by: Chooser = :unnoted,
} where members.size >= 1
  // An animal under a sale hold is never in a sale group.
  claim every animal in @members { animal.holds.size == 0 or @pen.use is not :sale }
  // A mother is a cow, and no cow is ever in a weaning pen. A calf that the chute weaned always is.
  claim @members.size == 1 or @members[0].kind is :cow
  claim every animal in @members {
    if @pen.is_weaning { animal.kind is not :cow } else { animal.trip?.weaned_from is none }
  }
  // No animal is in it twice.
  // allow(slow-guard): a family has at most nine members.
  claim every at, animal in @members {
    every other in @members[..at] { other.tag != animal.tag }
  }
  // Only pairing and weaning change who is in a family.
  claim every method except [adopt, reunite, wean, wean_by_trip] {
    @members.size == (old @members).size
      and every at, animal in old @members { @members[at].tag == animal.tag }
  }
  // A hold lasts until it's released.
  claim every method except [release, wean, wean_by_trip] {
    every at, animal in old @members {
      at < @members.size and every reason in animal.holds { @members[at].holds.has(reason) }
    }
  }
  // Nobody is taken to have left a pen just because the family's has changed.
  claim every method except [
    record_trip,
    undo_trip,
    record_move,
    put_in,
    end_session,
    wean,
    wean_by_trip,
  ] {
    every at, animal in old @members {
      at < @members.size and @members[at].trip?.pen == animal.trip?.pen
    }
  }
  // Only the chute, an UNDO or the end of a session changes what an animal weighs.
  claim every method except [record_trip, undo_trip, end_session, wean, wean_by_trip] {
    every at, animal in old @members {
      at < @members.size
        and @members[at].trip?.pounds == animal.trip?.pounds
        and @members[at].last_weighing == animal.last_weighing
    }
  }
  // No calf joins a mother who wasn't a year old at its birth. Saved pairs may be closer in age.
  claim every method {
    @members.size <= (old @members).size or every calf in @members[(old @members).size..] {
      @members[0].born.months_until(calf.born) >= 12
    }
  }
  // A cow that's pinned stays so, in that pen. Trips, UNDOs and PUTs say for themselves when she
  // does.
  claim every method except [record_trip, undo_trip, undo_sorting, put_in, adopt, end_session] {
    if (old self).is_pinned() { @is_pinned() and @pen == old @pen }
  }
  // Any other new pen than a PUT's, or one that an UNDO brings back, is noted as the goals' choice.
  claim every method except [undo_trip, undo_sorting, put_in, reunite] {
    @chosen_by is :goals or (@chosen_by == old @chosen_by and @pen == old @pen)
  }
  // A mother stays a cow when her calves are gone.
  claim every method {
    @members[0].kind is :cow or (old @members)[0].kind is not :cow
  }
  // Only a pairing, an UNDO or the end of the session ends a weaning at the chute.
  claim every method except [adopt, reunite, undo_trip, end_session] {
    @members[0].trip?.weaned_from == (old @members)[0].trip?.weaned_from
  }

pub Family is store.Row

pub fn Family.new(take head: Animal) -> Family {
  require head.trip is none

  Family { members: [head] }
}

// The mother, or the only animal.
pub fn Family.head(self) -> read Animal { @members[0] }

pub fn Family.calves(self) -> [Animal] { @members[1..] }

pub fn Family.member(self, tag: Tag) -> read Animal fails Refusal {
  claim if succeeds { result.tag == tag and @members.has(result) } else { not @has(tag) }

  @members[@position(tag)]
}

fn Family.position(self, tag: Tag) -> Size fails Refusal {
  @members.find_where(animal => animal.tag == tag) else fail Refusal.no_such_tag(tag)
}

pub spec fn Family.has(self, tag: Tag) -> Bool {
  any animal in @members { animal.tag == tag }
}

pub spec fn Family.has_hold(self, tag: Tag, reason: Label) -> Bool {
  any animal in @members { animal.tag == tag and animal.holds.has(reason) }
}

// It has just the animals of the two families, and all of their holds.
pub spec fn Family.joins(self, one: Family, other: Family) -> Bool {
  (every tag: Tag { @has(tag) == (one.has(tag) or other.has(tag)) }) and every tag: Tag {
    every reason: Label {
      if one.has_hold(tag, reason) or other.has_hold(tag, reason) { @has_hold(tag, reason) }
    }
  }
}

// The two families have just its animals, and all of their holds.
pub spec fn Family.splits_into(self, one: Family, other: Family) -> Bool {
  (every tag: Tag { @has(tag) == (one.has(tag) or other.has(tag)) }) and every tag: Tag {
    every reason: Label {
      if @has_hold(tag, reason) { one.has_hold(tag, reason) or other.has_hold(tag, reason) }
    }
  }
}

// One of its animals stands in the pen, or is through and belongs there.
pub spec fn Family.occupies(self, pen: Pen) -> Bool {
  any animal in @members {
    animal.trip is some(trip) and (trip.pen == pen or @pen == pen)
  }
}

pub fn pens_occupied_by(families: [Family]) -> List<Pen> {
  claim every pen: Pen {
    result.has(pen) == any family in families { family.occupies(pen) }
  }

  var pens = Set<Pen>()
  for family in families {
    for animal in family.members {
      if animal.trip is some(trip) { pens.extend([trip.pen, family.pen]) }
    }
  }

  pens.keys()
}

// ## The chute

fn Family.is_another_through(self, tag: Tag) -> Bool {
  @members.any(other => other.tag != tag and other.is_through())
}

// The family's pen is a sale pen, and no PUT chose it.
fn Family.is_sold_by_goals(self) -> Bool {
  @pen.use is :sale and match @chosen_by {
    :unnoted => not @members.any(animal => animal.is_put)
    :goals => true
    :put | :pin => false
  }
}

// The head is a cow that's still in the keep pen that she herself was PUT in.
pub fn Family.is_pinned(self) -> Bool {
  @head().kind is :cow and @head().is_put and @pen.use is :keep and @chosen_by.may_pin()
}

// The pen that the goals choose for these animals: by the mother and her latest weight, as a pair
// if a calf isn't due, and as a held family if any of them is held.
spec fn chosen_pen(members: [Animal], session: Session) -> Pen {
  mother = members.first() else return rest
  goals.choose_pen(session.goals, Subject {
    animal: mother,
    pounds: mother.trip?.pounds else mother.last_weighing?.pounds,
    months: mother.born.months_until(session.date),
    is_pair: not session.has_all_due(members),
    is_held: any animal in members { animal.holds.size > 0 },
    needs_weaning_pen: mother.trip?.weaned_from is not none,
  })
}

// `tag` is a calf, and its mother doesn't count as she did when the pen in `before` was chosen.
// That doesn't matter if she's pinned.
spec fn Family.is_recounted(self, before: Family, tag: Tag, session: Session) -> Bool {
  tag != before.members[0].tag
    and not before.is_pinned()
    and session.has_all_due(@members) != before.sorted_as_single
}

// A trip of this animal sorts the family afresh, though another of it may be through.
spec fn Family.is_resorted_by(self, tag: Tag) -> Bool {
  if tag == @members[0].tag {
    @is_sold_by_goals() and any other in @members { other.tag != tag and other.trip is not none }
  } else {
    @sorted_as_single and not @is_pinned()
  }
}

pub fn Family.record_trip(edit self, tag: Tag, pounds: Pounds, session: Session) {
  claim every pen: Pen {
    if @occupies(pen) { (old self).occupies(pen) or session.can_choose(pen) }
  }

  // The animal goes to the family's pen, and its trip replaces any earlier one.
  claim succeeds == (old @members).any(animal => animal.tag == tag)
  claim @members.size == (old @members).size
  claim if succeeds {
    any animal in @members {
      animal.tag == tag and animal.trip?.pounds == pounds and animal.trip?.pen == @pen
    }
  }

  // The first of the family through gets the pen that the goals choose.
  claim if succeeds and every other in old @members { other.tag == tag or other.trip is none } {
    @pen == chosen_pen(@members, session)
  }

  claim if succeeds and tag != @members[0].tag and not (old self).is_pinned() {
    not @sorted_as_single
  }

  // A mother's trip leaves them for sale only if that weight says so, or in the pen that a PUT
  // chose.
  claim if tag == @members[0].tag and @pen.use is :sale {
    @pen == chosen_pen(@members, session) or (@pen == old @pen and old @chosen_by is not :goals)
  }

  // A pinned cow is sorted again only by a trip of her own, with no calf through.
  claim if (old self).is_pinned()
      and any other in old @members { other.tag != tag and other.trip is not none } {
    @is_pinned() and @pen == old @pen
  }

  claim if (old self).is_pinned() and tag != @members[0].tag { @is_pinned() and @pen == old @pen }

  // The goals also choose for a calf whose mother was sorted as a single, and for a mother whose
  // family they had put up for sale. The others keep their weights and stay put.
  spec is_resorted = (old self).is_resorted_by(tag)
  claim if tag == @members[0].tag { @members[0].trip?.resorted_pair == is_resorted }
  claim if succeeds and is_resorted {
    @pen == chosen_pen(@members, session) and @head().trip?.chose_pen != false
  }

  claim every at, other in old @members {
    if other.tag != tag {
      has_same_overrulings(@members[at], other)
        and @members[at].trip?.pounds == other.trip?.pounds
        and @members[at].trip?.pen == other.trip?.pen
        and @members[at].earlier_trips.size == other.earlier_trips.size
        and @members[at].has_dropped_trips == other.has_dropped_trips
    }
  }

  // Otherwise nothing changes for them, and if one of them is already in a pen, that's the pen.
  claim every at, other in old @members {
    if other.tag != tag and not is_resorted {
      @members[at] == other and (not other.is_through() or @pen == old @pen)
    }
  }

  // The trip can be taken back.
  claim every animal in @members {
    animal.tag != tag or animal.earlier_trips.size > 0 or not animal.has_dropped_trips
  }

  // No earlier trip is dropped unless the animal already has 20, counting its latest.
  claim every at, animal in old @members {
    if animal.earlier_trips.size + 1 < 20 {
      every back, was in animal.earlier_trips {
        @members[at].earlier_trips.get(back) is some(kept)
          and kept.trip.pounds == was.trip.pounds
          and kept.trip.pen == was.trip.pen
          and kept.put_in == was.put_in
          and (is_resorted or kept == was)
      }
    }
  }

  at = @position(tag)
  is_first = not @is_another_through(tag)
  resorted_pair = at == 0 and not is_first and @is_sold_by_goals()
  entry = Trip { pounds, pen: @pen, weaned_from: @members[at].weaned_from(), resorted_pair }
  replace_trip(edit @members[at], entry, @pen, @sorted_as_single, @chosen_by, is_sorted: is_first)
  if is_first {
    @pen = sort_by_head(edit @members, edit @sorted_as_single, edit @chosen_by, session)
  } else if resorted_pair {
    @pen = sort_afresh(edit @members, edit @sorted_as_single, edit @chosen_by, session)
  } else if at > 0 {
    @recount(session)
  }

  chose_pen = at == 0 and (is_first or resorted_pair)
  @members[at].trip = Trip { ..entry, pen: @pen, chose_pen }
}

// Keeps the animal's latest trip for UNDO, along with how its family is sorted. If the goals sort
// the animal on this entry, they overrule any PUT of it.
fn replace_trip(
  edit animal: Animal,
  take entry: Trip,
  family_pen: Pen,
  sorted_as_single: Bool,
  chosen_by: Chooser,
  is_sorted: Bool,
) {
  if animal.trip is some(trip) {
    put_in: Pen? = if is_sorted and animal.is_put { family_pen } else { none }
    animal.earlier_trips.push(EarlierTrip { trip, family_pen, sorted_as_single, chosen_by, put_in })
    if animal.earlier_trips.size >= max_trips {
      _ = animal.earlier_trips.remove(0)
      animal.has_dropped_trips = true
    }
  }

  animal.trip = entry
  if is_sorted { animal.is_put = false }
}

// If the animal is a nursing calf that a weaning goal fits, this records its trip and returns it as
// a family of its own. Otherwise nothing is recorded.
pub fn Family.wean_by_trip(edit self, tag: Tag, pounds: Pounds, session: Session) -> Family? {
  claim succeeds == (old self).has(tag)
  claim if fails or result is none { self == old self }
  claim if succeeds {
    (result is not none)
      == any calf in (old @members)[1..] { calf.tag == tag and session.has_goal_for(calf, pounds) }
  }

  // The calf is in the pen that the weaning goals choose for it.
  claim if succeeds and result is some(weaned) {
    weaned.members.size == 1
      and weaned.head().tag == tag
      and weaned.head().trip == Trip {
        pounds,
        pen: weaned.pen,
        chose_pen: true,
        weaned_from: @head().tag,
        mother_serial: @head().serial,
      }
      and weaned.pen == chosen_pen(weaned.members, session)
  }

  // Every animal and every hold ends up in one of the two families, and the mother stays.
  claim @head().tag == (old self).head().tag
  claim if succeeds and result is some(weaned) { (old self).splits_into(self, weaned) }
  claim if succeeds and result is some(weaned) {
    every pen: Pen {
      if @occupies(pen) or weaned.occupies(pen) {
        (old self).occupies(pen) or session.can_choose(pen)
      }
    }
  }

  // The others keep their weights, and stay put.
  claim every other in old @members {
    other.tag == tag or any now in @members {
      now.tag == other.tag
        and now.last_weighing == other.last_weighing
        and has_same_trips(now, other)
    }
  }

  // The calf keeps its earlier trips, unless it already has 20.
  claim if succeeds and result is some(weaned) {
    every calf in old @members {
      if calf.tag == tag and calf.earlier_trips.size + 1 < 20 {
        weaned.head().earlier_trips.first_items(calf.earlier_trips.size) == calf.earlier_trips[..]
          and weaned.head().earlier_trips.last()?.trip == calf.trip
      }
    }
  }

  // She keeps her pen unless she now counts differently, and isn't pinned.
  claim if succeeds and result is not none {
    @pen
      == if @is_recounted(old self, tag, session) {
        chosen_pen(@members, session)
      } else {
        old @pen
      }
  }

  mother = @head().tag
  if tag == mother or not session.weans(@member(tag), pounds) { return none }

  var members = @wean(tag).members
  entry = Trip {
    pounds,
    pen: @pen,
    chose_pen: true,
    weaned_from: mother,
    mother_serial: @head().serial,
  }

  replace_trip(edit members[0], entry, @pen, @sorted_as_single, @chosen_by, is_sorted: true)
  pen = session.choose_pen(members)
  members[0].trip = Trip { ..entry, pen }
  @recount(session)
  Family { members, pen, sorted_as_single: true, chosen_by: :goals }
}

// Sorts the family afresh if the mother no longer counts as she did when its pen was chosen, unless
// she's pinned.
fn Family.recount(edit self, session: Session) {
  claim session.has_all_due(@members) == session.has_all_due(old @members)
  claim @sorted_as_single
    == if (old self).is_pinned() { old @sorted_as_single } else { session.has_all_due(@members) }
  claim if @sorted_as_single == old @sorted_as_single {
    self == old self
  } else {
    session.can_choose(@pen)
      and @pen == chosen_pen(@members, session)
      and @members[0].trip?.chose_pen != false
  }

  claim every at, animal in old @members { has_same_trips(@members[at], animal) }
  claim every at, animal in old @members { has_same_overrulings(@members[at], animal) }

  if not @is_pinned() and session.counts_as_single(@members) != @sorted_as_single {
    @pen = sort_afresh(edit @members, edit @sorted_as_single, edit @chosen_by, session)
  }
}

// Takes back the animal's latest trip, and brings back the one before it. `pen_now` gives what an
// earlier pen's name stands for now, since a goal may have given it the other use.
pub fn Family.undo_trip(edit self, tag: Tag, session: Session, pen_now: fn(Pen) -> Pen) {
  // This is the calf of a cow that's pinned.
  spec is_pinned_calf = (old self).is_pinned() and tag != (old @members)[0].tag

  // The family is in a sale pen that the mistaken weight chose, or that trip sorted it afresh.
  spec went_by_it = not is_pinned_calf and any animal in old @members {
    animal.tag == tag
      and animal.trip is some(trip)
      and (trip.resorted_pair or (trip.chose_pen and (old @pen).use is :sale))
  }

  // The pen of a PUT that the trip overruled.
  spec undone = (old @members).first_where(animal => animal.tag == tag)
  spec put_pen = (undone?.earlier_trips.last()?.put_in).map(pen => pen_now(pen))

  // It's refused only for another family's tag, or if the trip before is no longer kept.
  claim succeeds == any animal in old @members {
    animal.tag == tag and (animal.earlier_trips.size > 0 or not animal.has_dropped_trips)
  }

  // It's back in the pen that has the name of its old one, and any other pen that comes into use is
  // the family's old one or a PUT's, or is chosen by the goals.
  claim every at, animal in old @members {
    if succeeds and animal.tag == tag {
      @members[at].trip?.pen == animal.earlier_trips.last().map(kept => pen_now(kept.trip.pen))
        and (@pen == old @pen
          or session.can_choose(@pen)
          or animal.earlier_trips.last()?.family_pen is some(pen_then) and @pen == pen_now(pen_then)
          or put_pen == @pen)
    }
  }

  claim @members.size == (old @members).size

  // The animal has its earlier weight again, and the others keep their weights, pens and records.
  claim every at, animal in old @members {
    if succeeds and animal.tag == tag {
      @members[at].trip?.pounds == animal.earlier_trips.last()?.trip.pounds
        and @members[at].earlier_trips.size == max(animal.earlier_trips.size - 1, 0)
    } else if succeeds {
      @members[at].trip?.pounds == animal.trip?.pounds
        and @members[at].trip?.pen == animal.trip?.pen
        and @members[at].earlier_trips.size == animal.earlier_trips.size
        and Animal {
          ..@members[at],
          trip: animal.trip,
          earlier_trips: animal.earlier_trips,
          is_put: animal.is_put,
        } == animal
    } else {
      true
    }
  }

  // The trip that's back says what it did, for when it's taken back in turn.
  claim every at, animal in old @members {
    if succeeds and animal.tag == tag {
      @members[at].trip?.resorted_pair == animal.earlier_trips.last()?.trip.resorted_pair
        and @members[at].trip?.mother_serial == animal.earlier_trips.last()?.trip.mother_serial
    }
  }

  // A calf stays weaned, unless this is the trip that weaned it.
  claim every at, animal in old @members {
    if succeeds
        and animal.tag == tag
        and animal.earlier_trips.last() is some(kept)
        and animal.trip?.weaned_from == kept.trip.weaned_from {
      @members[at].trip?.weaned_from == kept.trip.weaned_from
    }
  }

  // The trips before those are all still there. Only a fresh sorting, or a PUT's pen, makes the
  // family forget its old ones.
  claim every at, animal in old @members {
    every back, kept in @members[at].earlier_trips {
      animal.earlier_trips.get(back) is some(was)
        and kept.trip.pounds == was.trip.pounds
        and kept.trip.pen == was.trip.pen
        and (went_by_it or put_pen == @pen or @is_recounted(old self, tag, session) or kept == was)
    }
  }

  // Unless the family is sorted afresh or put back, nothing at all changes for the others.
  claim every at, other in old @members {
    went_by_it
      or put_pen == @pen
      or @is_recounted(old self, tag, session)
      or other.tag == tag
      or @members[at] == other
  }

  // A family that was sorted to be kept goes into a sale pen only if the goals now choose that.
  claim every animal in old @members {
    if animal.tag == tag
        and animal.earlier_trips.last()?.family_pen is some(pen_then)
        and pen_then.use is :keep
        and animal.earlier_trips.last()?.put_in?.use != :sale
        and @pen.use is :sale {
      @pen == old @pen or @pen == chosen_pen(@members, session)
    }
  }

  // A calf's UNDO leaves a pinned cow where she is.
  claim if is_pinned_calf { @is_pinned() and @pen == old @pen }

  // Otherwise the pen of a PUT that the trip overruled comes back, if that's allowed. If it had
  // pinned the cow, so does the pin.
  claim every animal in old @members {
    if animal.tag == tag
        and not is_pinned_calf
        and animal.earlier_trips.last() is some(kept)
        and kept.put_in is some(put_in)
        and (kept.family_pen else put_in) == put_in
        and pen_now(put_in) == put_in
        and is_allowed(@members, put_in) {
      @pen == put_in
        and (@is_pinned()
          or tag != @members[0].tag
          or animal.kind is not :cow
          or not kept.overruled_pin())
    }
  }

  // Apart from that, if another of the family is in a pen, or it has been sorted afresh since,
  // that's still the pen. But a sale pen that the mistaken weight chose is given up, for the one
  // that the goals now choose. So is any pen, if that trip sorted the pair afresh, or if a calf's
  // UNDO leaves its mother counting differently.
  claim if put_pen != @pen
      and ((any other in old @members { other.tag != tag and other.is_through() })
        or any animal in old @members {
          animal.tag == tag and animal.earlier_trips.last()?.family_pen is none
        }) {
    if succeeds and (went_by_it or @is_recounted(old self, tag, session)) {
      @pen == chosen_pen(@members, session) and @head().trip?.chose_pen != false
    } else {
      @pen == old @pen
    }
  }

  claim if succeeds
      and not went_by_it
      and put_pen != @pen
      and not @is_recounted(old self, tag, session)
      and any other in old @members { other.tag != tag and other.is_through() } {
    every at, animal in old @members {
      animal.tag != tag
        or @members[at].trip?.chose_pen == animal.earlier_trips.last()?.trip.chose_pen
    }
  }

  // Otherwise the family has its old pen back, if that's allowed.
  claim every at, animal in old @members {
    if animal.tag == tag
        and animal.earlier_trips.last()?.family_pen is some(pen_then)
        and (every other in old @members { other.tag == tag or other.trip is none })
        and pen_now(pen_then) == pen_then
        and animal.trip?.weaned_from == animal.earlier_trips.last()?.trip.weaned_from
        and is_allowed(old @members, pen_then) {
      @pen == pen_then
        and @members[at].trip?.chose_pen == animal.earlier_trips.last()?.trip.chose_pen
    }
  }

  at = @position(tag)
  mistaken = @members[at].trip
  earlier = @members[at].earlier_trips.pop()
  if earlier is none and @members[at].has_dropped_trips { fail Refusal.trip_not_kept(tag) }
  if earlier is none { @members[at].is_put = false }
  @members[at].trip = earlier.map(kept => Trip {
    ..kept.trip,
    pen: pen_now(kept.trip.pen),
    // A weaning that a PAIR has ended doesn't come back.
    weaned_from: if mistaken?.weaned_from is none { none } else { kept.trip.weaned_from },
  })

  if at == 0 or not @is_pinned() { @undo_sorting(at, mistaken, earlier, session, pen_now) }
}

// Chooses the family's pen, once the `mistaken` trip of the animal at `at` has been taken back.
fn Family.undo_sorting(
  edit self,
  at: Size,
  mistaken: Trip?,
  earlier: EarlierTrip?,
  session: Session,
  pen_now: fn(Pen) -> Pen,
) {
  proved require at < @members.size and (earlier is none or @members[at].trip is not none)

  claim every index, animal in old @members {
    has_same_trips(@members[index], animal) and has_same_overrulings(@members[index], animal)
  }

  claim every index, animal in old @members {
    Animal {
      ..@members[index],
      trip: animal.trip,
      earlier_trips: animal.earlier_trips,
      is_put: animal.is_put,
    } == animal
  }

  // Only a fresh sorting, or a PUT's pen, makes the family forget its old ones.
  claim (mistaken is some(trip)
      and (trip.resorted_pair or (trip.chose_pen and (old @pen).use is :sale)))
    or (earlier?.put_in is some(put_in) and pen_now(put_in) == @pen)
    or @is_recounted(old self, (old @members)[at].tag, session)
    or every index, animal in old @members { @members[index].earlier_trips == animal.earlier_trips }

  tag = @members[at].tag
  if earlier is some(kept) and kept.family_pen is some(pen_then) and not @is_another_through(tag) {
    pen = pen_now(pen_then)
    if can_go_back(@members, pen_then, pen) {
      @pen = pen
      @sorted_as_single = kept.sorted_as_single
      @chosen_by = kept.chosen_by
      if kept.put_in is not none { @members[at].is_put = true }
    } else {
      @pen = sort_by_head(edit @members, edit @sorted_as_single, edit @chosen_by, session)
    }
  } else if earlier is some(kept)
      and kept.put_in is some(put_in)
      and can_go_back(@members, put_in, pen_now(put_in)) {
    @pen = pen_now(put_in)
    @chosen_by = if at == 0 and kept.overruled_pin() { :pin } else { :put }
    note_put(edit @members, at, edit @sorted_as_single, session)
  } else if mistaken is some(trip)
      and (trip.resorted_pair or (trip.chose_pen and @pen.use is :sale)) {
    @pen = sort_afresh(edit @members, edit @sorted_as_single, edit @chosen_by, session)
  } else if at > 0 {
    @recount(session)
  }
}

// `pen` is what the name of the family's old pen stands for now.
fn can_go_back(members: [Animal], pen_then: Pen, pen: Pen) -> Bool {
  require members.size >= 1

  // Going back mustn't sell a family that's now held, or one that was sorted to be kept.
  is_held = members.any(animal => animal.is_held())
  if pen.use is :sale and (is_held or pen_then.use is :keep) { return false }
  is_right_kind(members, pen)
}

// No cow goes in a weaning pen, and a calf that the chute weaned goes in no other.
fn is_right_kind(members: [Animal], pen: Pen) -> Bool {
  require members.size >= 1

  if pen.is_weaning { members[0].kind is not :cow } else { members[0].weaned_from() is none }
}

// An entry that's taken back leaves every animal with the trip that it had, and the family with the
// pen that it had. But if it's a calf whose mother counts as single, or did, or a mother whose pair
// the goals had put up for sale, they may be sorted afresh. Nothing calls this, since it's here to
// be proved.
pub fn entry_can_be_taken_back(before: Family, tag: Tag, pounds: Pounds, session: Session) -> Bool {
  require before.members.count(animal => animal.tag == tag) == 1

  claim succeeds and result

  may_resort = if tag == before.head().tag {
    before.is_sold_by_goals() and before.is_another_through(tag)
  } else {
    before.sorted_as_single or session.counts_as_single(before.members)
  }

  prove can_go_back(before.members, before.pen, before.pen)
  prove is_allowed(before.members, before.pen)
  var after = before
  after.record_trip(tag, pounds, session)
  prove every at, animal in before.members {
    if animal.tag == tag {
      after.members[at].earlier_trips.last()?.trip.pounds == animal.trip?.pounds
        and after.members[at].earlier_trips.last()?.trip.pen == animal.trip?.pen
        and after.members[at].trip?.weaned_from == animal.trip?.weaned_from
    }
  }

  prove every at, animal in before.members {
    if animal.tag == tag and not may_resort {
      after.members[at].earlier_trips.last() == animal.trip.map(trip => EarlierTrip {
        trip,
        family_pen: before.pen,
        sorted_as_single: before.sorted_as_single,
        chosen_by: before.chosen_by,
        put_in: if animal.is_put and not before.is_another_through(tag) {
          before.pen
        } else {
          none
        },
      })
    }
  }

  prove if not may_resort
      and any other in before.members { other.tag != tag and other.is_through() } {
    every animal in after.members {
      animal.tag != tag or (animal.trip?.chose_pen == false and animal.trip?.resorted_pair == false)
    }
  }

  prove is_allowed(after.members, before.pen)
  prove tag == before.head().tag or before.is_pinned() or not after.sorted_as_single
  after.undo_trip(tag, session, pen => pen)

  prove every at, animal in before.members {
    after.members[at].trip?.pounds == animal.trip?.pounds
      and after.members[at].trip?.pen == animal.trip?.pen
  }

  prove if not may_resort {
    every at, animal in before.members { animal.trip is not none or after.members[at] == animal }
  }

  prove may_resort or session.has_all_due(after.members) == session.has_all_due(before.members)
  prove every at, animal in before.members {
    if animal.tag == tag {
      after.members[at].trip?.weaned_from == animal.trip?.weaned_from
    }
  }

  prove every at, animal in before.members {
    if animal.tag == tag and not may_resort {
      after.members[at].trip?.chose_pen == animal.trip?.chose_pen
    }
  }

  prove every at, animal in before.members {
    if animal.tag == tag and not may_resort { after.members[at].trip == animal.trip }
  }

  prove if not may_resort
      and any other in before.members { other.tag != tag and other.is_through() } {
    after.pen == before.pen
  }

  prove every animal in before.members {
    if not may_resort and animal.tag == tag and animal.is_through() { after.pen == before.pen }
  }

  if may_resort {
    return after.members.map(animal => (animal.trip?.pounds, animal.trip?.pen))
      == before.members.map(animal => (animal.trip?.pounds, animal.trip?.pen))
  }

  after.members.map(animal => animal.trip) == before.members.map(animal => animal.trip)
    and (after.pen == before.pen or not before.members.any(animal => animal.is_through()))
}

// A mother's entry chooses the pen, a calf follows her, and her entry is taken back. They're then
// for sale only if the weight that she's left with says so, or she was PUT there before that entry.
// This too is only here to be proved.
pub fn follow_mistaken_entry(
  before: Family,
  pounds: Pounds,
  calf: Tag,
  calf_pounds: Pounds,
  session: Session,
) -> Family {
  require before.calves().any(animal => animal.tag == calf)
  require before.calves().all(animal => not animal.is_through())

  claim succeeds
    and (result.pen.use is :keep
      or result.pen == chosen_pen(result.members, session)
      or (before.head().is_put and result.pen == before.pen))

  var after = before
  after.record_trip(before.head().tag, pounds, session)
  spec mother = after.head()
  prove mother.earlier_trips.size > 0 or not mother.has_dropped_trips
  prove mother.trip?.chose_pen == true
  spec put_in = mother.earlier_trips.last()?.put_in
  prove put_in is none or (before.head().is_put and put_in == before.pen)
  after.record_trip(calf, calf_pounds, session)
  prove after.head().trip?.chose_pen == true
  prove after.head().earlier_trips.last()?.put_in == put_in
  after.undo_trip(before.head().tag, session, pen => pen)
  after
}

// The same goes for a pen that a pairing chose by her latest entry.
pub fn pair_on_mistaken_entry(before: Family, calf: Animal, session: Session) -> Family {
  proved require before.head().is_through() and not before.has(calf.tag)

  claim if succeeds {
    result.pen.use is :keep or result.pen == chosen_pen(result.members, session)
  }

  var after = before
  after.adopt(calf, session)
  after.undo_trip(before.head().tag, session, pen => pen)
  after
}

// Each animal has its latest weight on file and no trips, and is otherwise as it was in `before`.
pub spec fn Family.has_filed(self, before: Family, date: time.Date) -> Bool {
  @members.size == before.members.size and every at, animal in before.members {
    @members[at] == Animal {
      tag: animal.tag,
      serial: animal.serial,
      kind: animal.kind,
      born: animal.born,
      holds: animal.holds,
      last_weighing: if animal.trip is some(trip) {
        Weighing { pounds: trip.pounds, date }
      } else {
        animal.last_weighing
      },
    }
  }
}

// Files the weights of the session on `date`, so that nobody is through in the next one.
pub fn Family.end_session(edit self, date: time.Date) {
  claim @has_filed(old self, date)

  for edit animal in @members {
    animal.earlier_trips.clear()
    animal.has_dropped_trips = false
    animal.is_put = false
    if animal.trip.take() is some(trip) {
      animal.last_weighing = Weighing { pounds: trip.pounds, date }
    }
  }
}

// ## Holds

pub fn Family.hold(edit self, tag: Tag, reason: Label, session: Session?) {
  require session is not none or @head().weaned_from() is none

  claim @pen == old @pen or @pen == rest or (session is some(day) and day.can_choose(@pen))
  claim if succeeds {
    any animal in @members { animal.tag == tag and animal.holds.has(reason) }
  }

  // Even if there's no room for the reason, the animal ends up held.
  claim if (old @members).any(animal => animal.tag == tag) {
    any animal in @members { animal.tag == tag and animal.holds.size > 0 }
  }

  // Only a sale pen is given up, for the one that the goals now choose.
  claim if (old @pen).use is :keep { @pen == old @pen }
  claim if @pen != old @pen and session is some(day) { @pen == chosen_pen(@members, day) }

  at = @position(tag)
  if @members[at].holds.has(reason) { return }
  if @members[at].holds.size >= max_holds { fail Refusal.too_many_holds(tag) }
  @members[at].holds.push(reason)
  if @pen.use is :sale {
    @pen = sort_afresh(edit @members, edit @sorted_as_single, edit @chosen_by, session)
  }
}

// Nobody changes pens. An animal that may now be sold is sorted again by another trip.
pub fn Family.release(edit self, tag: Tag, reason: Label) {
  claim succeeds == (old self).has_hold(tag, reason)
  claim every at, animal in old @members {
    if succeeds and animal.tag == tag { @members[at].holds.size == animal.holds.size - 1 }
  }

  // No other hold is lifted, and the pen stays.
  claim @pen == old @pen
  claim every at, animal in old @members {
    every other in animal.holds {
      @members[at].holds.has(other) or (animal.tag == tag and other == reason)
    }
  }

  at = @position(tag)
  hold = @members[at].holds.find(reason) else fail Refusal.no_such_hold(tag, reason)
  _ = @members[at].holds.remove(hold)
}

// ## Moves

// A hold, a pairing, a PUT, an UNDO, or a trip of its mother or calf can leave an animal in another
// pen than its family's. It's owed a move until the operator says that it's done, so a lost reply
// can't hide one.
pub data Move { tag: Tag, from: Pen, to: Pen }

pub fn Family.moves(self) -> List<Move> {
  // Each animal that was put in some other pen than the family's is listed.
  claim every animal in @members {
    if animal.trip is some(trip) and trip.pen != @pen {
      result.has(Move { tag: animal.tag, from: trip.pen, to: @pen })
    }
  }

  // No other move is listed, and none twice.
  claim every move in result {
    move.to == @pen
      and move.from != @pen
      and any animal in @members { animal.tag == move.tag and animal.trip?.pen == move.from }
  }

  claim result.size == @members.count(animal => animal.trip is some(trip) and trip.pen != @pen)

  @members.filter_map(animal => {
    trip = try animal.trip
    if trip.pen == @pen { none } else { Move { tag: animal.tag, from: trip.pen, to: @pen } }
  })
}

pub fn Family.record_move(edit self, tag: Tag, pen_name: Label) {
  // It settles that animal's move and no other, and only if it names the family's pen.
  claim @pen == old @pen and (fails or pen_name == @pen.name)
  claim if succeeds {
    any animal in @members { animal.tag == tag and animal.trip?.pen == @pen }
  }

  claim every at, other in old @members { other.tag == tag or @members[at] == other }

  at = @position(tag)
  if not @members[at].is_through() { fail Refusal.not_through(tag) }
  if pen_name != @pen.name { fail Refusal.wrong_pen(tag, @pen) }
  stand_in(edit @members[at], @pen)
}

// The animal stands in the pen, whichever of its entries turn out to be mistaken.
fn stand_in(edit animal: Animal, pen: Pen) {
  claim every earlier in animal.earlier_trips { earlier.trip.pen == pen }

  if edit animal.trip is some(trip) { trip.pen = pen }
  for edit earlier in animal.earlier_trips { earlier.trip.pen = pen }
}

pub spec fn Family.stands_in(self, tag: Tag, pen: Pen) -> Bool {
  any animal in @members { animal.tag == tag and animal.trip?.pen == pen }
}

// It has the same animals as `before`, and each has the same weighing and trips' weights.
pub spec fn Family.has_weights_of(self, before: Family) -> Bool {
  @members.size == before.members.size and every at, was in before.members {
    now = @members[at]
    now.tag == was.tag
      and now.last_weighing == was.last_weighing
      and now.trip?.pounds == was.trip?.pounds
      and now.earlier_trips.size == was.earlier_trips.size
      and every back, kept in was.earlier_trips {
        now.earlier_trips[back].trip.pounds == kept.trip.pounds
      }
  }
}

// The operator has put the animal in `pen`, so its whole family belongs there.
pub fn Family.put_in(edit self, tag: Tag, pen: Pen, session: Session) {
  // It's refused only for an animal that isn't through, or a pen that its family is barred from.
  claim succeeds
    == (is_allowed(old @members, pen)
      and any animal in old @members { animal.tag == tag and animal.trip is not none })

  claim if fails { self == old self } else { @pen == pen and @stands_in(tag, pen) }
  claim every other: Pen {
    if @occupies(other) { other == pen or (old self).occupies(other) }
  }

  // It pins a cow that's put in a keep pen. A PUT of her calf in that pen leaves her pinned.
  claim if succeeds {
    @is_pinned()
      == if tag == @members[0].tag {
        @members[0].kind is :cow and pen.use is :keep
      } else {
        (old self).is_pinned() and pen == old @pen
      }
  }

  claim if succeeds { @chosen_by is :put | :pin }
  claim if succeeds {
    every animal in @members { animal.trip?.resorted_pair != true }
  }

  // No UNDO goes back to how things stood before it.
  claim if succeeds {
    @sorted_as_single == session.has_all_due(@members) and every animal in @members {
      animal.trip?.chose_pen != true and every earlier in animal.earlier_trips {
        earlier.family_pen is none
          and earlier.put_in is none
          and (animal.tag != tag or earlier.trip.pen == pen)
      }
    }
  }

  // Every trip keeps its weight, and nobody else is taken to have moved.
  claim @has_weights_of(old self)
  claim every at, other in old @members { other.tag == tag or has_same_trips(@members[at], other) }

  at = @position(tag)
  if not @members[at].is_through() { fail Refusal.not_through(tag) }
  if pen.use is :sale and @members.first_where(animal => animal.is_held()) is some(held) {
    fail Refusal.held(held.tag)
  }

  if not is_right_kind(@members, pen) { fail Refusal.other_weaning_use(pen) }
  is_pin = if at == 0 { pen.use is :keep } else { @is_pinned() and pen == @pen }
  forget_resorts(edit @members)
  forget_overruled_puts(edit @members, keeps_pin: false)
  stand_in(edit @members[at], pen)
  @pen = pen
  @chosen_by = if is_pin { :pin } else { :put }
  note_put(edit @members, at, edit @sorted_as_single, session)
}

// Notes that a PUT of the animal at `at` chose the family's pen, and forgets how it was sorted
// before. Sets `as_single` to how the head counts.
fn note_put(edit members: [Animal], at: Size, edit as_single: Bool, session: Session) {
  require at < members.size and members[at].trip is not none

  claim as_single == session.has_all_due(members) and members[at].is_put
  claim every index, animal in old members { has_same_trips(members[index], animal) }
  claim every index, animal in old members { has_same_overrulings(members[index], animal) }

  forget_sortings(edit members)
  members[at].is_put = true
  as_single = session.counts_as_single(members)
}

// Taking back one of the mother's trips no longer sorts the family afresh just because it did.
fn forget_resorts(edit members: [Animal]) {
  claim every at, animal in old members { has_same_trips(members[at], animal) }
  claim every animal in members { animal.trip?.resorted_pair != true }

  for edit animal in members {
    if edit animal.trip is some(trip) { trip.resorted_pair = false }
    for edit earlier in animal.earlier_trips { earlier.trip.resorted_pair = false }
  }
}

// No UNDO goes back to an earlier PUT's pen after this, except to a pin of the head that's kept.
fn forget_overruled_puts(edit members: [Animal], keeps_pin: Bool) {
  require members.size >= 1

  claim every at, animal in old members { has_same_trips(members[at], animal) }
  claim every animal in members {
    every earlier in animal.earlier_trips { keeps_pin or earlier.put_in is none }
  }

  claim if keeps_pin { keeps_overruled_pin(members[0], (old members)[0]) }

  for at, edit animal in members {
    for edit earlier in animal.earlier_trips {
      if not (keeps_pin and at == 0 and earlier.overruled_pin()) { earlier.put_in = none }
    }
  }
}

// An UNDO of a trip from before a PUT leaves the animal there, if it's still through. Nothing calls
// this, since it's here to be proved.
pub fn undo_after_put(before: Family, tag: Tag, pen: Pen, session: Session) -> Family {
  require before.members.any(animal => animal.tag == tag and not animal.earlier_trips.is_empty())

  claim if succeeds { result.pen == pen and result.stands_in(tag, pen) }

  var after = before
  after.put_in(tag, pen, session)
  spec put = after
  after.undo_trip(tag, session, pen_then => pen_then)
  prove every at, animal in put.members { animal.tag != tag or after.members[at].trip?.pen == pen }
  after
}

// Nothing about these animals bars them from the pen.
spec fn is_allowed(members: [Animal], pen: Pen) -> Bool {
  head = members.first() else return true
  (every animal in members { animal.holds.size == 0 or pen.use is :keep })
    and if head.trip?.weaned_from is none {
      head.kind is not :cow or not pen.is_weaning
    } else {
      pen.is_weaning
    }
}

// The two differ at most in their trips' notes of how the family was sorted.
spec fn has_same_trips(now: Animal, was: Animal) -> Bool {
  (was.trip is not none or now == was)
    and now.trip?.pounds == was.trip?.pounds
    and now.trip?.pen == was.trip?.pen
    and now.trip?.weaned_from == was.trip?.weaned_from
    and now.trip?.mother_serial == was.trip?.mother_serial
    and now.earlier_trips.size == was.earlier_trips.size
    and every back, kept in was.earlier_trips {
      now.earlier_trips[back].trip.pounds == kept.trip.pounds
        and now.earlier_trips[back].trip.pen == kept.trip.pen
    }
}

// Its trips still say what they overruled, which no sorting forgets.
spec fn has_same_overrulings(now: Animal, was: Animal) -> Bool {
  now.trip?.resorted_pair == was.trip?.resorted_pair and every back, before in was.earlier_trips {
    now.earlier_trips.get(back) is some(kept)
      and kept.put_in == before.put_in
      and kept.chosen_by == before.chosen_by
  }
}

// The same, for just a trip that overruled a pin.
spec fn keeps_overruled_pin(now: Animal, was: Animal) -> Bool {
  every back, before in was.earlier_trips {
    if before.overruled_pin() {
      now.earlier_trips.get(back) is some(kept)
        and kept.put_in == before.put_in
        and kept.chosen_by == before.chosen_by
    }
  }
}

// Returns the pen that the goals choose by the head's latest weight, and notes that it did. Sets
// `as_single` to how she counted.
fn sort_by_head(
  edit members: [Animal],
  edit as_single: Bool,
  edit chosen_by: Chooser,
  session: Session,
) -> Pen {
  require members.size >= 1

  claim session.can_choose(result) and result == chosen_pen(members, session)
  claim as_single == session.has_all_due(members) and is_allowed(members, result)

  if edit members[0].trip is some(trip) { trip.chose_pen = true }
  as_single = session.counts_as_single(members)
  chosen_by = :goals
  session.choose_pen(members)
}

// Sorts the family, and forgets how it was sorted before, so that no UNDO goes back to that.
fn sort_afresh(
  edit members: [Animal],
  edit as_single: Bool,
  edit chosen_by: Chooser,
  session: Session?,
) -> Pen {
  require members.size >= 1

  claim if session is some(day) {
    day.can_choose(result) and result == chosen_pen(members, day)
  } else {
    result == rest
  }

  claim if session is some(day) { as_single == day.has_all_due(members) }
  claim if session is not none { is_allowed(members, result) }

  // Every trip keeps its weight and its pen.
  claim every at, animal in old members { has_same_trips(members[at], animal) }
  claim every at, animal in old members { has_same_overrulings(members[at], animal) }

  claim every animal in members {
    every earlier in animal.earlier_trips { earlier.family_pen is none }
  }

  claim if session is not none { members[0].trip?.chose_pen != false }

  forget_sortings(edit members)
  for edit animal in members { animal.is_put = false }

  // Before the first session there are no goals, and nobody is through.
  chosen_by = :goals
  if session is some(day) {
    sort_by_head(edit members, edit as_single, edit chosen_by, day)
  } else {
    rest
  }
}

// Forgets which pens the family had, and which weights chose them.
fn forget_sortings(edit members: [Animal]) {
  claim every at, animal in old members { has_same_trips(members[at], animal) }
  claim every at, animal in old members { has_same_overrulings(members[at], animal) }

  claim every animal in members {
    animal.trip?.chose_pen != true
      and every earlier in animal.earlier_trips { earlier.family_pen is none }
  }

  for edit animal in members {
    if edit animal.trip is some(trip) { trip.chose_pen = false }
    for edit earlier in animal.earlier_trips {
      earlier.family_pen = none
      earlier.trip.chose_pen = false
    }
  }
}

// ## Pairing and weaning

pub fn Family.check_is_alone(self, tag: Tag) {
  if @head().tag != tag { fail Refusal.unweaned(tag) }
  if @members.size > 1 { fail Refusal.has_calves(tag) }
}

// It has the same head as `before`, just its animals and the calf, and the calf's holds.
spec fn Family.has_taken_in(self, before: Family, calf: Animal) -> Bool {
  @members[0].tag == before.members[0].tag
    and (every tag: Tag { @has(tag) == (before.has(tag) or tag == calf.tag) })
    and (every reason in calf.holds { @has_hold(calf.tag, reason) })
}

// Makes `calf` one of the head's calves. A heifer becomes a cow with her first. The family is
// sorted afresh, since it isn't the one that the goals were tried on. Neither of the two counts as
// weaned by the chute any longer.
pub fn Family.adopt(edit self, take calf: Animal, session: Session?, is_undo: Bool = false) {
  proved require not @has(calf.tag)

  claim if fails { self == old self }
  claim succeeds
    == ((old self).head().kind is :cow | :heifer
      and (old self).head().born.months_until((old calf).born) >= 12
      and (old self).calves().size < 8)

  // The calf brings its holds and its trip, and the goals choose the pen of the whole family.
  claim if succeeds {
    @members.size == (old @members).size + 1
      and @members.last() is some(added)
      and added.tag == (old calf).tag
      and added.holds == (old calf).holds
      and added.trip?.pounds == (old calf).trip?.pounds
      and added.trip?.pen == (old calf).trip?.pen
  }

  claim if succeeds and session is some(day) { @pen == chosen_pen(@members, day) }

  claim if succeeds and session is none { @pen == rest }
  claim every pen: Pen {
    if @occupies(pen) {
      (old self).occupies(pen)
        or (old calf).trip?.pen == pen
        or pen == rest
        or (session is some(day) and day.can_choose(pen))
    }
  }

  claim if succeeds { @has_taken_in(old self, old calf) }

  claim if is_undo { keeps_overruled_pin(@members[0], (old @members)[0]) }

  // The others keep their places.
  claim every at, animal in old @members { @members[at].tag == animal.tag }

  @check_can_nurse(calf)
  @members[0].kind = :cow
  @members[0].forget_weaning()
  calf.forget_weaning()
  @members.push(calf)
  forget_overruled_puts(edit @members, keeps_pin: is_undo)
  @pen = sort_afresh(edit @members, edit @sorted_as_single, edit @chosen_by, session)
}

// Pairs a calf again whose weaning was a mistake. A mother who's pinned keeps her pen. So does any
// other if she still counts as she did, unless the calf is held or through. Then they're sorted
// afresh, or go to `calf_pen` if a PUT chose that and they may.
pub fn Family.reunite(edit self, take calf: Animal, calf_pen: Pen, session: Session) {
  proved require not @has(calf.tag)

  claim if fails { self == old self }
  claim if succeeds { @has_taken_in(old self, old calf) }

  // An UNDO of the mother's own trip can still bring back a pin that it overruled.
  claim keeps_overruled_pin(@members[0], (old @members)[0])

  claim if succeeds {
    is_resorted = (old calf).holds.size > 0
      or (old calf).trip is not none
      or (old self).head().kind is not :cow
      or (old self).has_inherited_sale_pen()
      or @is_recounted(old self, (old calf).tag, session)
    @pen
      == if (old self).is_pinned() {
        old @pen
      } else if (old calf).is_put and is_allowed(@members, calf_pen) {
        calf_pen
      } else if is_resorted {
        chosen_pen(@members, session)
      } else {
        old @pen
      }
  }

  claim every pen: Pen {
    if @occupies(pen) {
      (old self).occupies(pen)
        or (old calf).trip?.pen == pen
        or session.can_choose(pen)
        or ((old calf).is_put and pen == calf_pen)
    }
  }

  // She's a heifer only if she was given the mother's tag before animals had serial numbers.
  needs_sorting =
    calf.is_held() or calf.is_through() or @head().kind is not :cow or @has_inherited_sale_pen()
  if needs_sorting and not @is_pinned() {
    is_put = calf.is_put
    @adopt(calf, session, is_undo: true)
    if is_put and can_go_back(@members, calf_pen, calf_pen) {
      @pen = calf_pen
      @chosen_by = :put
      at = @members.size - 1
      note_put(edit @members, at, edit @sorted_as_single, session)
    }

    return
  }

  @check_can_nurse(calf)
  forget_own_pens(edit calf)
  @members.push(calf)
  @recount(session)
}

// The calf goes by its mother's pen from now on, so no UNDO goes back to one that it had.
fn forget_own_pens(edit calf: Animal) {
  calf.is_put = false
  calf.forget_weaning()
  if edit calf.trip is some(trip) { trip.chose_pen = false }
  for edit earlier in calf.earlier_trips {
    earlier.family_pen = none
    earlier.put_in = none
    earlier.trip.chose_pen = false
  }
}

// The head is in a sale pen that another cow's weight chose, or an UNDO could put her back in one.
// That happens if she was paired as that cow's calf, and then weaned.
fn Family.has_inherited_sale_pen(self) -> Bool {
  (@is_sold_by_goals() and @head().trip?.chose_pen == false) or @head().earlier_trips.any(kept => {
    kept.family_pen?.use == :sale and kept.chosen_by is :goals and not kept.trip.chose_pen
  })
}

fn Family.check_can_nurse(self, calf: Animal) {
  mother = @head().tag
  if @head().kind is :bull | :steer or @head().born.months_until(calf.born) < min_mother_months {
    fail Refusal.not_a_mother(mother, calf.tag)
  }

  if @calves().size >= max_calves { fail Refusal.too_many_calves(mother) }
}

// Takes a calf out, and returns it as a family of its own. Neither changes pens.
pub fn Family.wean(edit self, calf: Tag) -> Family {
  claim if fails { self == old self }
  claim succeeds == (@head().tag != calf and (old @members).any(animal => animal.tag == calf))

  // Every animal ends up in one of the two families just as it was, and the mother stays.
  claim if succeeds {
    result.members.size == 1
      and result.head().tag == calf
      and result.pen == old @pen
      and @pen == old @pen
      and @head() == (old self).head()
      and any at in 0..(old @members).size {
        result.head() == (old @members)[at] and @members == (old @members).without(at)
      }
  }

  at = @position(calf)
  if at == 0 { fail Refusal.not_nursing(calf) }
  Family {
    members: [@members.remove(at)],
    pen: @pen,
    sorted_as_single: @sorted_as_single,
    chosen_by: @chosen_by,
  }
}

// ## Shipping

pub spec fn Family.is_all_in(self, pen: Pen) -> Bool {
  @pen == pen and every animal in @members { animal.trip?.pen == pen }
}

// Returns true if the family leaves with the truck that empties `pen`, and fails if it isn't safe
// to load that pen yet.
pub fn Family.leaves_with(self, pen: Pen) -> Bool {
  require pen.use is :sale

  // A family goes whole, from that pen, and with no hold on it.
  claim if succeeds and result {
    every animal in @members { animal.trip?.pen == pen and animal.holds.size == 0 }
  }

  // A family that's all in its pen does go.
  claim if @pen == pen and every animal in @members { animal.trip?.pen == pen } {
    succeeds and result
  }

  claim if succeeds and result { @pen == pen }

  // If it stays, none of it belongs in that pen.
  claim if succeeds and not result and @pen == pen {
    every animal in @members { animal.trip is none }
  }

  // If it stays, none of it is standing in that pen.
  claim if succeeds and not result {
    every animal in @members { animal.trip?.pen != pen }
  }

  for animal in @members {
    trip = animal.trip else continue
    if trip.pen != @pen and (trip.pen == pen or @pen == pen) {
      fail Refusal.move_owed(animal.tag, @pen)
    }
  }

  if @pen != pen or not @members.any(animal => animal.is_through()) { return false }
  if @members.first_where(animal => not animal.is_through()) is some(missing) {
    fail Refusal.would_split_pair(missing.tag)
  }

  true
}
