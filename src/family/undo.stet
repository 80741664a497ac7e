// UNDO takes back a trip. If that trip weaned a calf, pairing.stet then pairs it again.
part of family

// Takes back the animal's latest trip, and brings back the one before it. `pen_now` gives what an
// earlier pen's name stands for now, since a goal may have given it the other use.
pub fn Family.undo_trip(edit self, tag: Tag, session: Session, pen_now: fn(Pen) -> Pen) {
  // The animal as it was, the trip that comes back, and the pens that its marks name.
  spec undone = (old @members).first_where(animal => animal.tag == tag)
  spec kept = undone?.earlier_trips.last()
  spec pen_then = kept?.sorting?.pen
  spec put_pen = if kept?.overruled_put is some(put) { pen_now(put.pen) } else { none }

  spec has_company = (old self).has_company_for(tag)
  spec is_pinned_calf = (old self).is_pinned_calf(tag)

  // It's refused only for another family's tag, or if the trip before is no longer kept.
  claim succeeds == (kept is not none or undone?.has_dropped_trips == false)

  // The animal has its earlier trip again, in the pen that has the name of its old one. The others
  // keep their weights, pens and records.
  claim if succeeds {
    every at, was in old @members {
      if was.tag == tag {
        has_last_trip_back(@members[at], was)
          and @members[at].trip?.pen == was.earlier_trips.last().map(last => pen_now(last.trip.pen))
      } else {
        has_same_record(@members[at], was)
      }
    }
  }

  // The trips before those are all still there. Unless the family is sorted afresh or put back, so
  // are their marks, and nothing at all changes for the others.
  claim every at, was in old @members { has_trips_from(@members[at], was) }
  claim @is_resorted_by_undo(old self, tag, session)
    or put_pen == @pen()
    or every at, was in old @members {
      has_marks_from(@members[at], was) and (was.tag == tag or @members[at] == was)
    }

  // Any new pen of the family's is its old one or a PUT's, or is chosen by the goals.
  claim if succeeds and @pen() != old @pen() {
    (pen_then is some(pen) and @pen() == pen_now(pen))
      or put_pen == @pen()
      or session.can_choose(@pen())
  }

  // A family that was sorted to be kept goes into a sale pen only if the goals now choose that.
  claim if pen_then?.use == :keep
      and kept?.overruled_put?.pen.use != :sale
      and @pen().use is :sale {
    @pen() == old @pen() or @pen() == chosen_pen(@members, session)
  }

  // A calf's UNDO leaves a pinned cow where she is.
  claim if is_pinned_calf { @is_pinned() and @pen() == old @pen() }

  // Otherwise the pen of a PUT that the trip overruled comes back, if that's allowed. If it had
  // pinned the cow, so does the pin.
  spec is_head_cow = tag == (old @members)[0].tag and undone?.kind == :cow
  claim if not is_pinned_calf
      and kept?.overruled_put is some(put)
      and (kept?.sorting else put) == put {
    if pen_now(put.pen) == put.pen and is_allowed(@members, put.pen) {
      @pen() == put.pen and (@is_pinned() or not (is_head_cow and put.may_pin()))
    }
  }

  // Apart from that, if another of the family is in a pen, or it has been sorted afresh since,
  // that's still the pen, unless this sorts it afresh.
  claim if put_pen != @pen() and (has_company or (undone is not none and pen_then is none)) {
    if succeeds and @is_resorted_by_undo(old self, tag, session) {
      @pen() == chosen_pen(@members, session) and @head().trip?.chose_pen != false
    } else {
      @pen() == old @pen()
    }
  }

  // If that pen stays, so does the mark on the weight that's back.
  claim if succeeds
      and has_company
      and put_pen != @pen()
      and not @is_resorted_by_undo(old self, tag, session) {
    @has_choosing_mark(tag, kept?.trip.chose_pen)
  }

  // Otherwise the family has its old pen back, if that's allowed.
  claim if not has_company and undone?.trip?.weaned_from == kept?.trip.weaned_from {
    if pen_then is some(pen) and pen_now(pen) == pen and is_allowed(old @members, pen) {
      @pen() == pen and @has_choosing_mark(tag, kept?.trip.chose_pen)
    }
  }

  at = @position(tag)
  mistaken = @members[at].trip
  earlier = @members[at].earlier_trips.pop()
  if earlier is none and @members[at].has_dropped_trips { fail Refusal.trip_not_kept(tag) }
  if earlier is none { @members[at].is_put = false }
  @members[at].trip = earlier.map(last => Trip {
    ..last.trip,
    pen: pen_now(last.trip.pen),
    // A weaning that a PAIR has ended doesn't come back.
    weaned_from: if mistaken?.weaned_from is none { none } else { last.trip.weaned_from },
  })

  if at == 0 or not @is_pinned() { @undo_sorting(at, mistaken, earlier, session, pen_now) }
}

// Chooses the family's pen, once the `mistaken` trip of the animal at `at` has been taken back. The
// branches go by the marks that sorting.stet explains, and NOTES.md lists them in a user's words.
fn Family.undo_sorting(
  edit self,
  at: Size,
  mistaken: Trip?,
  earlier: EarlierTrip?,
  session: Session,
  pen_now: fn(Pen) -> Pen,
) {
  proved require at < @members.size and (earlier is none or @members[at].trip is not none)

  claim every index, animal in old @members {
    has_same_trips(@members[index], animal) and has_same_overrulings(@members[index], animal)
  }

  claim every index, animal in old @members { differs_only_in_trips(@members[index], animal) }

  // Only a fresh sorting, or a PUT's pen, makes the family forget its old ones.
  claim went_by(mistaken, old @pen())
    or (earlier?.overruled_put?.pen is some(put_in) and pen_now(put_in) == @pen())
    or @is_recounted(old self, (old @members)[at].tag, session)
    or every index, animal in old @members { @members[index].earlier_trips == animal.earlier_trips }

  tag = @members[at].tag
  if earlier is some(kept) and kept.sorting is some(was) and not @is_another_through(tag) {
    pen = pen_now(was.pen)
    if can_go_back(@members, was.pen, pen) {
      @sorting = Sorting { ..was, pen }
      if kept.overruled_put is not none { @members[at].is_put = true }
    } else {
      @sorting = sort_by_goals(edit @members, session)
    }
  } else if earlier?.overruled_put is some(put)
      and can_go_back(@members, put.pen, pen_now(put.pen)) {
    is_pin = at == 0 and put.may_pin()
    forget_marks(edit @members, :put_by_undo)
    @sorting = sort_by_put(edit @members, at, pen_now(put.pen), is_pin, session)
  } else if mistaken is some(trip)
      and (trip.resorted_pair or (trip.chose_pen and @pen().use is :sale)) {
    @sorting = sort_afresh(edit @members, session)
  } else if at > 0 {
    @recount(session)
  }
}

// ## Terms for these claims

spec fn Family.is_pinned_calf(self, tag: Tag) -> Bool { @is_pinned() and tag != @members[0].tag }

// The family's pen in `before` went by the trip that's taken back, or a calf's UNDO leaves its
// mother counting differently. Neither matters for the calf of a pinned cow.
spec fn Family.is_resorted_by_undo(self, before: Family, tag: Tag, session: Session) -> Bool {
  @is_recounted(before, tag, session)
    or (not before.is_pinned_calf(tag)
      and any animal in before.members { animal.tag == tag and went_by(animal.trip, before.pen()) })
}

spec fn Family.has_choosing_mark(self, tag: Tag, chose_pen: Bool?) -> Bool {
  every animal in @members { animal.tag != tag or animal.trip?.chose_pen == chose_pen }
}

// The trip sorted its pair afresh, or its weight chose `pen`, which is a sale pen.
spec fn went_by(mistaken: Trip?, pen: Pen) -> Bool {
  mistaken is some(trip) and (trip.resorted_pair or (trip.chose_pen and pen.use is :sale))
}

// `now` has the last of the earlier trips in `was` as its latest, and that still says what it did.
// A calf stays weaned, unless the trip that's gone is the one that weaned it.
spec fn has_last_trip_back(now: Animal, was: Animal) -> Bool {
  back = was.earlier_trips.last()?.trip
  now.earlier_trips.size == max(was.earlier_trips.size - 1, 0)
    and now.trip?.pounds == back?.pounds
    and now.trip?.resorted_pair == back?.resorted_pair
    and now.trip?.mother_serial == back?.mother_serial
    and (was.trip?.weaned_from != back?.weaned_from or now.trip?.weaned_from == back?.weaned_from)
}

// It has the same weight, pen and number of trips, and the same record otherwise.
spec fn has_same_record(now: Animal, was: Animal) -> Bool {
  now.trip?.pounds == was.trip?.pounds
    and now.trip?.pen == was.trip?.pen
    and now.earlier_trips.size == was.earlier_trips.size
    and differs_only_in_trips(now, was)
}

spec fn differs_only_in_trips(now: Animal, was: Animal) -> Bool {
  Animal { ..now, trip: was.trip, earlier_trips: was.earlier_trips, is_put: was.is_put } == was
}

// Each of its earlier trips has the weight and the pen that it had.
spec fn has_trips_from(now: Animal, was: Animal) -> Bool {
  every back, kept in now.earlier_trips {
    was.earlier_trips.get(back) is some(before)
      and kept.trip.pounds == before.trip.pounds
      and kept.trip.pen == before.trip.pen
  }
}

// Each is just as it was, marks and all.
spec fn has_marks_from(now: Animal, was: Animal) -> Bool {
  every back, kept in now.earlier_trips { was.earlier_trips.get(back) == kept }
}
