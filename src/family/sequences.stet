// Claims about a few commands in a row. Nothing calls these functions, which are here to be proved.
part of family

// An entry that's taken back leaves every animal with the trip that it had, and the family with the
// pen that it had. But if it's a calf whose mother counts as single, or did, or a mother whose pair
// the goals had put up for sale, they may be sorted afresh.
pub fn entry_can_be_taken_back(before: Family, tag: Tag, pounds: Pounds, session: Session) -> Bool {
  require before.members.count(animal => animal.tag == tag) == 1

  claim succeeds and result

  may_resort = if tag == before.head().tag {
    before.is_sold_by_goals() and before.is_another_through(tag)
  } else {
    before.sorting.as_single or session.counts_as_single(before.members)
  }

  prove can_go_back(before.members, before.pen(), before.pen())
  prove is_allowed(before.members, before.pen())
  var after = before
  after.record_trip(tag, pounds, session)
  prove every at, animal in before.members {
    if animal.tag == tag {
      after.members[at].earlier_trips.last()?.trip.pounds == animal.trip?.pounds
        and after.members[at].earlier_trips.last()?.trip.pen == animal.trip?.pen
        and after.members[at].trip?.weaned_from == animal.trip?.weaned_from
    }
  }

  prove every at, animal in before.members {
    if animal.tag == tag and not may_resort {
      after.members[at].earlier_trips.last() == animal.trip.map(trip => EarlierTrip {
        trip,
        sorting: before.sorting,
        overruled_put: if animal.is_put and not before.is_another_through(tag) {
          before.sorting
        } else {
          none
        },
      })
    }
  }

  prove if not may_resort
      and any other in before.members { other.tag != tag and other.is_through() } {
    every animal in after.members {
      animal.tag != tag or (animal.trip?.chose_pen == false and animal.trip?.resorted_pair == false)
    }
  }

  prove is_allowed(after.members, before.pen())
  prove tag == before.head().tag or before.is_pinned() or not after.sorting.as_single
  after.undo_trip(tag, session, pen => pen)

  prove every at, animal in before.members {
    after.members[at].trip?.pounds == animal.trip?.pounds
      and after.members[at].trip?.pen == animal.trip?.pen
  }

  prove if not may_resort {
    every at, animal in before.members { animal.trip is not none or after.members[at] == animal }
  }

  prove may_resort or session.has_all_due(after.members) == session.has_all_due(before.members)
  prove every at, animal in before.members {
    if animal.tag == tag {
      after.members[at].trip?.weaned_from == animal.trip?.weaned_from
    }
  }

  prove every at, animal in before.members {
    if animal.tag == tag and not may_resort {
      after.members[at].trip?.chose_pen == animal.trip?.chose_pen
    }
  }

  prove every at, animal in before.members {
    if animal.tag == tag and not may_resort { after.members[at].trip == animal.trip }
  }

  prove if not may_resort
      and any other in before.members { other.tag != tag and other.is_through() } {
    after.pen() == before.pen()
  }

  prove every animal in before.members {
    if not may_resort and animal.tag == tag and animal.is_through() { after.pen() == before.pen() }
  }

  if may_resort {
    return after.members.map(animal => (animal.trip?.pounds, animal.trip?.pen))
      == before.members.map(animal => (animal.trip?.pounds, animal.trip?.pen))
  }

  after.members.map(animal => animal.trip) == before.members.map(animal => animal.trip)
    and (after.pen() == before.pen() or not before.members.any(animal => animal.is_through()))
}

// A mother's entry chooses the pen, a calf follows her, and her entry is taken back. They're then
// for sale only if the weight that she's left with says so, or she was PUT there before that entry.
pub fn follow_mistaken_entry(
  before: Family,
  pounds: Pounds,
  calf: Tag,
  calf_pounds: Pounds,
  session: Session,
) -> Family {
  require before.calves().any(animal => animal.tag == calf)
  require before.calves().all(animal => not animal.is_through())

  claim succeeds
    and (result.pen().use is :keep
      or result.pen() == chosen_pen(result.members, session)
      or (before.head().is_put and result.pen() == before.pen()))

  var after = before
  after.record_trip(before.head().tag, pounds, session)
  spec mother = after.head()
  prove mother.earlier_trips.size > 0 or not mother.has_dropped_trips
  prove mother.trip?.chose_pen == true
  spec put_in = mother.earlier_trips.last()?.overruled_put?.pen
  prove put_in is none or (before.head().is_put and put_in == before.pen())
  after.record_trip(calf, calf_pounds, session)
  prove after.head().trip?.chose_pen == true
  prove after.head().earlier_trips.last()?.overruled_put?.pen == put_in
  after.undo_trip(before.head().tag, session, pen => pen)
  after
}

// The same goes for a pen that a pairing chose by her latest entry.
pub fn pair_on_mistaken_entry(before: Family, calf: Animal, session: Session) -> Family {
  proved require before.head().is_through() and not before.has(calf.tag)

  claim if succeeds {
    result.pen().use is :keep or result.pen() == chosen_pen(result.members, session)
  }

  var after = before
  after.adopt(calf, session)
  after.undo_trip(before.head().tag, session, pen => pen)
  after
}

// An UNDO of a trip from before a PUT leaves the animal there, if it's still through.
pub fn undo_after_put(before: Family, tag: Tag, pen: Pen, session: Session) -> Family {
  require before.members.any(animal => animal.tag == tag and not animal.earlier_trips.is_empty())

  claim if succeeds { result.pen() == pen and result.stands_in(tag, pen) }

  var after = before
  after.put_in(tag, pen, session)
  spec put = after
  after.undo_trip(tag, session, pen_then => pen_then)
  prove every at, animal in put.members { animal.tag != tag or after.members[at].trip?.pen == pen }
  after
}
