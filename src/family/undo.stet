// UNDO takes back a trip. If that trip weaned a calf, pairing.stet then pairs it again.
part of family

// Takes back the animal's latest trip, and brings back the one before it. `pen_now` gives what an
// earlier pen's name stands for now, since a goal may have given it the other use.
pub fn Family.undo_trip(edit self, tag: Tag, session: Session, pen_now: fn(Pen) -> Pen) {
  // This is the calf of a cow that's pinned.
  spec is_pinned_calf = (old self).is_pinned() and tag != (old @members)[0].tag

  // The family is in a sale pen that the mistaken weight chose, or that trip sorted it afresh.
  spec went_by_it = not is_pinned_calf and any animal in old @members {
    animal.tag == tag
      and animal.trip is some(trip)
      and (trip.resorted_pair or (trip.chose_pen and (old @pen()).use is :sale))
  }

  // The pen of a PUT that the trip overruled.
  spec undone = (old @members).first_where(animal => animal.tag == tag)
  spec put_pen = (undone?.earlier_trips.last()?.overruled_put?.pen).map(pen => pen_now(pen))

  // It's refused only for another family's tag, or if the trip before is no longer kept.
  claim succeeds == any animal in old @members {
    animal.tag == tag and (animal.earlier_trips.size > 0 or not animal.has_dropped_trips)
  }

  // It's back in the pen that has the name of its old one, and any other pen that comes into use is
  // the family's old one or a PUT's, or is chosen by the goals.
  claim every at, animal in old @members {
    if succeeds and animal.tag == tag {
      @members[at].trip?.pen == animal.earlier_trips.last().map(kept => pen_now(kept.trip.pen))
        and (@pen() == old @pen()
          or session.can_choose(@pen())
          or animal.earlier_trips.last()?.sorting?.pen is some(pen_then)
            and @pen() == pen_now(pen_then)
          or put_pen == @pen())
    }
  }

  claim @members.size == (old @members).size

  // The animal has its earlier weight again, and the others keep their weights, pens and records.
  claim every at, animal in old @members {
    if succeeds and animal.tag == tag {
      @members[at].trip?.pounds == animal.earlier_trips.last()?.trip.pounds
        and @members[at].earlier_trips.size == max(animal.earlier_trips.size - 1, 0)
    } else if succeeds {
      @members[at].trip?.pounds == animal.trip?.pounds
        and @members[at].trip?.pen == animal.trip?.pen
        and @members[at].earlier_trips.size == animal.earlier_trips.size
        and Animal {
          ..@members[at],
          trip: animal.trip,
          earlier_trips: animal.earlier_trips,
          is_put: animal.is_put,
        } == animal
    } else {
      true
    }
  }

  // The trip that's back says what it did, for when it's taken back in turn.
  claim every at, animal in old @members {
    if succeeds and animal.tag == tag {
      @members[at].trip?.resorted_pair == animal.earlier_trips.last()?.trip.resorted_pair
        and @members[at].trip?.mother_serial == animal.earlier_trips.last()?.trip.mother_serial
    }
  }

  // A calf stays weaned, unless this is the trip that weaned it.
  claim every at, animal in old @members {
    if succeeds
        and animal.tag == tag
        and animal.earlier_trips.last() is some(kept)
        and animal.trip?.weaned_from == kept.trip.weaned_from {
      @members[at].trip?.weaned_from == kept.trip.weaned_from
    }
  }

  // The trips before those are all still there. Only a fresh sorting, or a PUT's pen, makes the
  // family forget its old ones.
  claim every at, animal in old @members {
    every back, kept in @members[at].earlier_trips {
      animal.earlier_trips.get(back) is some(was)
        and kept.trip.pounds == was.trip.pounds
        and kept.trip.pen == was.trip.pen
        and (went_by_it
          or put_pen == @pen()
          or @is_recounted(old self, tag, session)
          or kept == was)
    }
  }

  // Unless the family is sorted afresh or put back, nothing at all changes for the others.
  claim every at, other in old @members {
    went_by_it
      or put_pen == @pen()
      or @is_recounted(old self, tag, session)
      or other.tag == tag
      or @members[at] == other
  }

  // A family that was sorted to be kept goes into a sale pen only if the goals now choose that.
  claim every animal in old @members {
    if animal.tag == tag
        and animal.earlier_trips.last()?.sorting?.pen is some(pen_then)
        and pen_then.use is :keep
        and animal.earlier_trips.last()?.overruled_put?.pen.use != :sale
        and @pen().use is :sale {
      @pen() == old @pen() or @pen() == chosen_pen(@members, session)
    }
  }

  // A calf's UNDO leaves a pinned cow where she is.
  claim if is_pinned_calf { @is_pinned() and @pen() == old @pen() }

  // Otherwise the pen of a PUT that the trip overruled comes back, if that's allowed. If it had
  // pinned the cow, so does the pin.
  claim every animal in old @members {
    if animal.tag == tag
        and not is_pinned_calf
        and animal.earlier_trips.last() is some(kept)
        and kept.overruled_put?.pen is some(put_in)
        and (kept.sorting?.pen else put_in) == put_in
        and pen_now(put_in) == put_in
        and is_allowed(@members, put_in) {
      @pen() == put_in
        and (@is_pinned()
          or tag != @members[0].tag
          or animal.kind is not :cow
          or not kept.overruled_pin())
    }
  }

  // Apart from that, if another of the family is in a pen, or it has been sorted afresh since,
  // that's still the pen. But a sale pen that the mistaken weight chose is given up, for the one
  // that the goals now choose. So is any pen, if that trip sorted the pair afresh, or if a calf's
  // UNDO leaves its mother counting differently.
  claim if put_pen != @pen()
      and ((any other in old @members { other.tag != tag and other.is_through() })
        or any animal in old @members {
          animal.tag == tag and animal.earlier_trips.last()?.sorting is none
        }) {
    if succeeds and (went_by_it or @is_recounted(old self, tag, session)) {
      @pen() == chosen_pen(@members, session) and @head().trip?.chose_pen != false
    } else {
      @pen() == old @pen()
    }
  }

  claim if succeeds
      and not went_by_it
      and put_pen != @pen()
      and not @is_recounted(old self, tag, session)
      and any other in old @members { other.tag != tag and other.is_through() } {
    every at, animal in old @members {
      animal.tag != tag
        or @members[at].trip?.chose_pen == animal.earlier_trips.last()?.trip.chose_pen
    }
  }

  // Otherwise the family has its old pen back, if that's allowed.
  claim every at, animal in old @members {
    if animal.tag == tag
        and animal.earlier_trips.last()?.sorting?.pen is some(pen_then)
        and (every other in old @members { other.tag == tag or other.trip is none })
        and pen_now(pen_then) == pen_then
        and animal.trip?.weaned_from == animal.earlier_trips.last()?.trip.weaned_from
        and is_allowed(old @members, pen_then) {
      @pen() == pen_then
        and @members[at].trip?.chose_pen == animal.earlier_trips.last()?.trip.chose_pen
    }
  }

  at = @position(tag)
  mistaken = @members[at].trip
  earlier = @members[at].earlier_trips.pop()
  if earlier is none and @members[at].has_dropped_trips { fail Refusal.trip_not_kept(tag) }
  if earlier is none { @members[at].is_put = false }
  @members[at].trip = earlier.map(kept => Trip {
    ..kept.trip,
    pen: pen_now(kept.trip.pen),
    // A weaning that a PAIR has ended doesn't come back.
    weaned_from: if mistaken?.weaned_from is none { none } else { kept.trip.weaned_from },
  })

  if at == 0 or not @is_pinned() { @undo_sorting(at, mistaken, earlier, session, pen_now) }
}

// Chooses the family's pen, once the `mistaken` trip of the animal at `at` has been taken back.
fn Family.undo_sorting(
  edit self,
  at: Size,
  mistaken: Trip?,
  earlier: EarlierTrip?,
  session: Session,
  pen_now: fn(Pen) -> Pen,
) {
  proved require at < @members.size and (earlier is none or @members[at].trip is not none)

  claim every index, animal in old @members {
    has_same_trips(@members[index], animal) and has_same_overrulings(@members[index], animal)
  }

  claim every index, animal in old @members {
    Animal {
      ..@members[index],
      trip: animal.trip,
      earlier_trips: animal.earlier_trips,
      is_put: animal.is_put,
    } == animal
  }

  // Only a fresh sorting, or a PUT's pen, makes the family forget its old ones.
  claim (mistaken is some(trip)
      and (trip.resorted_pair or (trip.chose_pen and (old @pen()).use is :sale)))
    or (earlier?.overruled_put?.pen is some(put_in) and pen_now(put_in) == @pen())
    or @is_recounted(old self, (old @members)[at].tag, session)
    or every index, animal in old @members { @members[index].earlier_trips == animal.earlier_trips }

  tag = @members[at].tag
  if earlier is some(kept) and kept.sorting is some(was) and not @is_another_through(tag) {
    pen = pen_now(was.pen)
    if can_go_back(@members, was.pen, pen) {
      @sorting = Sorting { ..was, pen }
      if kept.overruled_put is not none { @members[at].is_put = true }
    } else {
      @sorting = sort_by_goals(edit @members, session)
    }
  } else if earlier?.overruled_put is some(put)
      and can_go_back(@members, put.pen, pen_now(put.pen)) {
    is_pin = at == 0 and put.may_pin()
    forget_marks(edit @members, :put_by_undo)
    @sorting = sort_by_put(edit @members, at, pen_now(put.pen), is_pin, session)
  } else if mistaken is some(trip)
      and (trip.resorted_pair or (trip.chose_pen and @pen().use is :sale)) {
    @sorting = sort_afresh(edit @members, session)
  } else if at > 0 {
    @recount(session)
  }
}
