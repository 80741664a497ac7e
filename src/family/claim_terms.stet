// The terms in which claims describe a family. None of this runs.
part of family

// ## Who is in it

pub spec fn Family.has(self, tag: Tag) -> Bool {
  any animal in @members { animal.tag == tag }
}

pub spec fn Family.has_hold(self, tag: Tag, reason: Label) -> Bool {
  any animal in @members { animal.tag == tag and animal.holds.has(reason) }
}

// It has just the animals of the two families, and all of their holds.
pub spec fn Family.joins(self, one: Family, other: Family) -> Bool {
  (every tag: Tag { @has(tag) == (one.has(tag) or other.has(tag)) }) and every tag: Tag {
    every reason: Label {
      if one.has_hold(tag, reason) or other.has_hold(tag, reason) { @has_hold(tag, reason) }
    }
  }
}

// The two families have just its animals, and all of their holds.
pub spec fn Family.splits_into(self, one: Family, other: Family) -> Bool {
  (every tag: Tag { @has(tag) == (one.has(tag) or other.has(tag)) }) and every tag: Tag {
    every reason: Label {
      if @has_hold(tag, reason) { one.has_hold(tag, reason) or other.has_hold(tag, reason) }
    }
  }
}

// It has the same head as `before`, just its animals and the calf, and all of their holds.
spec fn Family.has_taken_in(self, before: Family, calf: Animal) -> Bool {
  @members[0].tag == before.members[0].tag
    and (every tag: Tag { @has(tag) == (before.has(tag) or tag == calf.tag) })
    and (every reason in calf.holds { @has_hold(calf.tag, reason) })
    and every tag: Tag {
      every reason: Label {
        if before.has_hold(tag, reason) { @has_hold(tag, reason) }
      }
    }
}

// It has one more animal than `before`, which is the calf, with its holds and its trip.
spec fn Family.has_as_last_calf(self, before: Family, calf: Animal) -> Bool {
  @members.size == before.members.size + 1
    and @members.last() is some(added)
    and added.tag == calf.tag
    and added.holds == calf.holds
    and added.trip?.pounds == calf.trip?.pounds
    and added.trip?.pen == calf.trip?.pen
}

spec fn Family.can_nurse(self, calf: Animal) -> Bool {
  @head().kind is :cow | :heifer
    and @head().born.months_until(calf.born) >= 12
    and @calves().size < 8
}

// ## Pens

// One of its animals stands in the pen, or is through and belongs there.
pub spec fn Family.occupies(self, pen: Pen) -> Bool {
  any animal in @members {
    animal.trip is some(trip) and (trip.pen == pen or @pen() == pen)
  }
}

pub spec fn Family.stands_in(self, tag: Tag, pen: Pen) -> Bool {
  any animal in @members { animal.tag == tag and animal.trip?.pen == pen }
}

pub spec fn Family.is_all_in(self, pen: Pen) -> Bool {
  @pen() == pen and every animal in @members { animal.trip?.pen == pen }
}

// Another of the family than this animal is through.
spec fn Family.has_company_for(self, tag: Tag) -> Bool {
  any other in @members { other.tag != tag and other.trip is not none }
}

// `tag` is a calf, and its mother doesn't count as she did when the pen in `before` was chosen.
// That doesn't matter if she's pinned.
spec fn Family.is_recounted(self, before: Family, tag: Tag, session: Session) -> Bool {
  tag != before.members[0].tag
    and not before.is_pinned()
    and session.has_all_due(@members) != before.sorting.as_single
}

// A trip of this animal sorts the family afresh, though another of it may be through.
spec fn Family.is_resorted_by(self, tag: Tag) -> Bool {
  if tag == @members[0].tag {
    @is_sold_by_goals() and @has_company_for(tag)
  } else {
    @sorting.as_single and not @is_pinned()
  }
}

// ## Weights

// It has the same animals as `before`, and each has the same weighing and trips' weights.
pub spec fn Family.has_weights_of(self, before: Family) -> Bool {
  @members.size == before.members.size and every at, was in before.members {
    now = @members[at]
    now.tag == was.tag
      and now.last_weighing == was.last_weighing
      and now.trip?.pounds == was.trip?.pounds
      and now.earlier_trips.size == was.earlier_trips.size
      and every back, kept in was.earlier_trips {
        now.earlier_trips[back].trip.pounds == kept.trip.pounds
      }
  }
}

// Each animal has its latest weight on file and no trips, and is otherwise as it was in `before`.
pub spec fn Family.has_filed(self, before: Family, date: time.Date) -> Bool {
  @members.size == before.members.size and every at, animal in before.members {
    @members[at] == Animal {
      tag: animal.tag,
      serial: animal.serial,
      kind: animal.kind,
      born: animal.born,
      holds: animal.holds,
      last_weighing: if animal.trip is some(trip) {
        Weighing { pounds: trip.pounds, date }
      } else {
        animal.last_weighing
      },
    }
  }
}
