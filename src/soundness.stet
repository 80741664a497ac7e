// The terms in which claims describe the stored data. None of this runs.
part of state

// A new server starts with this true, and State.rules proves that every change keeps it so.
pub spec fn State.is_sound(self) -> Bool { @is_keyed() and @has_one_pen_per_name() }

pub proof fn new_state_is_sound() { claim State {}.is_sound() }

// Each family is kept under its head's tag.
pub spec fn State.is_keyed(self) -> Bool {
  every key: Tag {
    if @families.row(key) is some(family) { family.head().tag == key }
  }
}

pub spec fn State.has_one_pen_per_name(self) -> Bool {
  every one: Pen {
    every other: Pen {
      if @is_in_use(one) and @is_in_use(other) and one.name == other.name { one == other }
    }
  }
}

// A goal or an animal gives this pen's name its use. `rest` always has one.
spec fn State.is_in_use(self, pen: Pen) -> Bool {
  pen == rest or (@session is some(session) and session.can_choose(pen)) or @is_occupied(pen)
}

spec fn State.is_occupied(self, pen: Pen) -> Bool {
  any key: Tag { @families.row(key) is some(family) and family.occupies(pen) }
}

// An animal is through, and belongs in the sale pen of this name.
pub spec fn State.has_sale_group(self, name: Label) -> Bool {
  any key: Tag {
    @families.row(key) is some(family)
      and family.pen == Pen { name, use: :sale }
      and any animal in family.members { animal.trip is not none }
  }
}

spec fn State.uses_only_pens_of(self, before: State) -> Bool {
  every pen: Pen {
    if @is_in_use(pen) { before.is_in_use(pen) }
  }
}

// Each held animal of the family is listed to move to a keep pen, if it stands in a pen whose name
// any goal or any animal has as a sale pen's.
spec fn State.calls_held_out_of_sale(self, family: Family) -> Bool {
  every animal in family.members {
    if animal.holds.size > 0
        and animal.trip is some(trip)
        and @is_in_use(Pen { name: trip.pen.name, use: :sale }) {
      family.moves().has(Move { tag: animal.tag, from: trip.pen, to: family.pen })
        and not @is_in_use(Pen { name: family.pen.name, use: :sale })
    }
  }
}

// That's so after any change, and not only an UNDO.
pub proof fn no_held_animal_is_left_in_a_sale_pen(state: State, key: Tag) {
  require state.has_one_pen_per_name()

  claim if state.families.row(key) is some(family) { state.calls_held_out_of_sale(family) }
}

pub spec fn State.has_animal(self, tag: Tag) -> Bool {
  any key: Tag { @families.row(key) is some(family) and family.has(tag) }
}

pub spec fn State.has_hold(self, tag: Tag, reason: Label) -> Bool {
  any key: Tag {
    @families.row(key) is some(family) and family.has_hold(tag, reason)
  }
}

pub spec fn State.nurses(self, mother: Tag, calf: Tag) -> Bool {
  calf != mother and @families.row(mother) is some(family) and family.has(calf)
}

pub spec fn State.keeps_pairs_of(self, before: State) -> Bool {
  every mother: Tag {
    every calf: Tag {
      if before.nurses(mother, calf) { @nurses(mother, calf) }
    }
  }
}

// The herd has the same animals as `before`, and all of their holds.
pub spec fn State.keeps_herd_of(self, before: State) -> Bool {
  (every tag: Tag { @has_animal(tag) == before.has_animal(tag) }) and every tag: Tag {
    every reason: Label {
      if before.has_hold(tag, reason) { @has_hold(tag, reason) }
    }
  }
}

// No animal, hold or pair has been lost, and no pen has come into use. Most edits claim this.
spec fn State.keeps_all_of(self, before: State) -> Bool {
  @uses_only_pens_of(before)
    and if before.is_keyed() {
      @is_keyed() and @keeps_herd_of(before) and @keeps_pairs_of(before)
    } else {
      true
    }
}

// No move was still owed in `before`, and each of its families now has its weights filed.
spec fn State.has_filed(self, before: State, date: time.Date) -> Bool {
  every key: Tag {
    if before.families.row(key) is some(was) {
      was.moves().is_empty() and @families.row(key) is some(now) and now.has_filed(was, date)
    }
  }
}
