// An animal comes through the chute, and may be weaned there.
part of family

const max_trips = 20  // Kept for each animal. Every trip saves them all again.

pub fn Family.record_trip(edit self, tag: Tag, pounds: Pounds, session: Session) {
  claim every pen: Pen {
    if @occupies(pen) { (old self).occupies(pen) or session.can_choose(pen) }
  }

  // The animal goes to the family's pen, and its trip replaces any earlier one.
  claim succeeds == (old @members).any(animal => animal.tag == tag)
  claim if succeeds {
    any animal in @members {
      animal.tag == tag and animal.trip?.pounds == pounds and animal.trip?.pen == @pen()
    }
  }

  // The first of the family through gets the pen that the goals choose.
  claim if succeeds and not (old self).has_company_for(tag) {
    @pen() == chosen_pen(@members, session)
  }

  claim if succeeds and tag != @members[0].tag and not (old self).is_pinned() {
    not @sorting.as_single
  }

  // A mother's trip leaves them for sale only if that weight says so, or in the pen that a PUT
  // chose.
  claim if tag == @members[0].tag and @pen().use is :sale {
    @pen() == chosen_pen(@members, session)
      or (@pen() == old @pen() and old @sorting.chosen_by is not :goals)
  }

  // A pinned cow is sorted again only by a trip of her own, with no calf through.
  claim if (old self).is_pinned() and (old self).has_company_for(tag) {
    @is_pinned() and @pen() == old @pen()
  }

  // The goals also choose for a calf whose mother was sorted as a single, and for a mother whose
  // family they had put up for sale. The others keep their weights and stay put.
  spec is_resorted = (old self).is_resorted_by(tag)
  claim if tag == @members[0].tag { @members[0].trip?.resorted_pair == is_resorted }
  claim if succeeds and is_resorted {
    @pen() == chosen_pen(@members, session) and @head().trip?.chose_pen != false
  }

  claim every at, other in old @members {
    if other.tag != tag {
      has_same_overrulings(@members[at], other)
        and @members[at].trip?.pounds == other.trip?.pounds
        and @members[at].trip?.pen == other.trip?.pen
        and @members[at].earlier_trips.size == other.earlier_trips.size
        and @members[at].has_dropped_trips == other.has_dropped_trips
    }
  }

  // Otherwise nothing changes for them, and if one of them is already in a pen, that's the pen.
  claim every at, other in old @members {
    if other.tag != tag and not is_resorted {
      @members[at] == other and (not other.is_through() or @pen() == old @pen())
    }
  }

  // The trip can be taken back.
  claim every animal in @members {
    animal.tag != tag or animal.earlier_trips.size > 0 or not animal.has_dropped_trips
  }

  // No earlier trip is dropped unless the animal already has 20, counting its latest.
  claim every at, animal in old @members {
    if animal.earlier_trips.size + 1 < 20 {
      every back, was in animal.earlier_trips {
        @members[at].earlier_trips.get(back) is some(kept)
          and kept.trip.pounds == was.trip.pounds
          and kept.trip.pen == was.trip.pen
          and kept.overruled_put == was.overruled_put
          and (is_resorted or kept == was)
      }
    }
  }

  at = @position(tag)
  is_first = not @is_another_through(tag)
  resorted_pair = at == 0 and not is_first and @is_sold_by_goals()
  entry = Trip { pounds, pen: @pen(), weaned_from: @members[at].weaned_from(), resorted_pair }
  replace_trip(edit @members[at], entry, @sorting, is_sorted: is_first)
  if is_first {
    @sorting = sort_by_goals(edit @members, session)
  } else if resorted_pair {
    @sorting = sort_afresh(edit @members, session)
  } else if at > 0 {
    @recount(session)
  }

  chose_pen = at == 0 and (is_first or resorted_pair)
  @members[at].trip = Trip { ..entry, pen: @pen(), chose_pen }
}

// Keeps the animal's latest trip for UNDO, along with how its family is sorted. If the goals sort
// the animal on this entry, they overrule any PUT of it.
fn replace_trip(edit animal: Animal, take entry: Trip, sorting: Sorting, is_sorted: Bool) {
  if animal.trip is some(trip) {
    overruled_put: Sorting? = if is_sorted and animal.is_put { sorting } else { none }
    animal.earlier_trips.push(EarlierTrip { trip, sorting, overruled_put })
    if animal.earlier_trips.size >= max_trips {
      _ = animal.earlier_trips.remove(0)
      animal.has_dropped_trips = true
    }
  }

  animal.trip = entry
  if is_sorted { animal.is_put = false }
}

// If the animal is a nursing calf that a weaning goal fits, this records its trip and returns it as
// a family of its own. Otherwise nothing is recorded.
pub fn Family.wean_by_trip(edit self, tag: Tag, pounds: Pounds, session: Session) -> Family? {
  claim succeeds == (old self).has(tag)
  claim if fails or result is none { self == old self }
  claim if succeeds {
    (result is not none)
      == any calf in (old @members)[1..] { calf.tag == tag and session.has_goal_for(calf, pounds) }
  }

  // The calf is in the pen that the weaning goals choose for it.
  claim if succeeds and result is some(weaned) {
    weaned.members.size == 1
      and weaned.head().tag == tag
      and weaned.head().trip == Trip {
        pounds,
        pen: weaned.pen(),
        chose_pen: true,
        weaned_from: @head().tag,
        mother_serial: @head().serial,
      }
      and weaned.pen() == chosen_pen(weaned.members, session)
  }

  // Every animal and every hold ends up in one of the two families, and the mother stays.
  claim @head().tag == (old self).head().tag
  claim if succeeds and result is some(weaned) { (old self).splits_into(self, weaned) }
  claim if succeeds and result is some(weaned) {
    every pen: Pen {
      if @occupies(pen) or weaned.occupies(pen) {
        (old self).occupies(pen) or session.can_choose(pen)
      }
    }
  }

  // The others keep their weights, and stay put.
  claim every other in old @members {
    other.tag == tag or any now in @members {
      now.tag == other.tag
        and now.last_weighing == other.last_weighing
        and has_same_trips(now, other)
    }
  }

  // The calf keeps its earlier trips, unless it already has 20.
  claim if succeeds and result is some(weaned) {
    every calf in old @members {
      if calf.tag == tag and calf.earlier_trips.size + 1 < 20 {
        weaned.head().earlier_trips.first_items(calf.earlier_trips.size) == calf.earlier_trips[..]
          and weaned.head().earlier_trips.last()?.trip == calf.trip
      }
    }
  }

  // She keeps her pen unless she now counts differently, and isn't pinned.
  claim if succeeds and result is not none {
    @pen()
      == if @is_recounted(old self, tag, session) {
        chosen_pen(@members, session)
      } else {
        old @pen()
      }
  }

  mother = @head().tag
  if tag == mother or not session.weans(@member(tag), pounds) { return none }

  var members = @wean(tag).members
  entry = Trip {
    pounds,
    pen: @pen(),
    chose_pen: true,
    weaned_from: mother,
    mother_serial: @head().serial,
  }

  replace_trip(edit members[0], entry, @sorting, is_sorted: true)
  sorting = sort_by_goals(edit members, session)
  members[0].trip = Trip { ..entry, pen: sorting.pen }
  @recount(session)
  Family { members, sorting }
}

// Sorts the family afresh if the mother no longer counts as she did when its pen was chosen, unless
// she's pinned.
fn Family.recount(edit self, session: Session) {
  claim session.has_all_due(@members) == session.has_all_due(old @members)
  claim @sorting.as_single
    == if (old self).is_pinned() { old @sorting.as_single } else { session.has_all_due(@members) }
  claim if @sorting.as_single == old @sorting.as_single {
    self == old self
  } else {
    session.can_choose(@pen())
      and @pen() == chosen_pen(@members, session)
      and @members[0].trip?.chose_pen != false
  }

  claim every at, animal in old @members { has_same_trips(@members[at], animal) }
  claim every at, animal in old @members { has_same_overrulings(@members[at], animal) }

  if not @is_pinned() and session.counts_as_single(@members) != @sorting.as_single {
    @sorting = sort_afresh(edit @members, session)
  }
}
