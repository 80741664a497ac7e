// The terms in which claims describe the stored data. None of this runs.
part of state

// A new server starts with this true, and State.rules proves that every change keeps it so.
pub spec fn State.is_sound(self) -> Bool { @is_keyed() and @has_one_pen_per_name() }

pub proof fn new_state_is_sound() { claim State {}.is_sound() }

// Each family is kept under its head's tag.
pub spec fn State.is_keyed(self) -> Bool {
  every key: Tag {
    if @families.row(key) is some(family) { family.head().tag == key }
  }
}

pub spec fn State.has_one_pen_per_name(self) -> Bool {
  every one: Pen {
    every other: Pen {
      if @is_in_use(one) and @is_in_use(other) and one.name == other.name { one == other }
    }
  }
}

// A goal or an animal gives this pen's name its use. `rest` and `rest-calves` always have one.
spec fn State.is_in_use(self, pen: Pen) -> Bool {
  pen == rest
    or pen == rest_calves
    or (@session is some(session) and session.can_choose(pen))
    or @is_occupied(pen)
}

spec fn State.names_sale_pen(self, name: Label) -> Bool {
  @is_in_use(Pen { name, use: :sale }) or @is_in_use(Pen { name, use: :sale, is_weaning: true })
}

spec fn State.is_occupied(self, pen: Pen) -> Bool {
  any key: Tag { @families.row(key) is some(family) and family.occupies(pen) }
}

// An animal is through, and belongs in the sale pen of this name.
pub spec fn State.has_sale_group(self, name: Label) -> Bool {
  any key: Tag {
    @families.row(key) is some(family)
      and family.pen().name == name
      and family.pen().use is :sale
      and any animal in family.members { animal.trip is not none }
  }
}

spec fn State.uses_only_pens_of(self, before: State) -> Bool {
  every pen: Pen {
    if @is_in_use(pen) { before.is_in_use(pen) }
  }
}

// Each held animal of the family is listed to move to a keep pen, if it stands in a pen whose name
// any goal or any animal has as a sale pen's.
spec fn State.calls_held_out_of_sale(self, family: Family) -> Bool {
  every animal in family.members {
    if animal.holds.size > 0 and animal.trip is some(trip) and @names_sale_pen(trip.pen.name) {
      family.moves().has(Move { tag: animal.tag, from: trip.pen, to: family.pen() })
        and not @names_sale_pen(family.pen().name)
    }
  }
}

// That's so after any change, and not only an UNDO.
pub proof fn no_held_animal_is_left_in_a_sale_pen(state: State, key: Tag) {
  require state.has_one_pen_per_name()

  claim if state.families.row(key) is some(family) { state.calls_held_out_of_sale(family) }
}

// A calf that the chute weaned never belongs behind the same gate as a cow, such as its mother.
pub proof fn no_weaned_calf_is_with_a_cow(state: State, one: Tag, other: Tag) {
  require state.has_one_pen_per_name()

  claim if state.families.row(one) is some(its)
      and state.families.row(other) is some(hers)
      and (any calf in its.members { calf.trip?.weaned_from is not none })
      and (any cow in hers.members { cow.kind is :cow and cow.trip is not none }) {
    its.pen().name != hers.pen().name
  }
}

pub spec fn State.has_animal(self, tag: Tag) -> Bool {
  any key: Tag { @families.row(key) is some(family) and family.has(tag) }
}

pub spec fn State.has_hold(self, tag: Tag, reason: Label) -> Bool {
  any key: Tag {
    @families.row(key) is some(family) and family.has_hold(tag, reason)
  }
}

pub spec fn State.nurses(self, mother: Tag, calf: Tag) -> Bool {
  calf != mother and @families.row(mother) is some(family) and family.has(calf)
}

// The animal stands in the pen of this name, and its family belongs there.
pub spec fn State.has_in_pen(self, tag: Tag, name: Label) -> Bool {
  any key: Tag {
    @families.row(key) is some(family)
      and family.pen().name == name
      and family.stands_in(tag, family.pen())
  }
}

// It has the same families as `before`, with the same animals through and all the same weights.
pub spec fn State.has_weights_of(self, before: State) -> Bool {
  every key: Tag {
    if before.families.row(key) is some(was) {
      @families.row(key) is some(now) and now.has_weights_of(was)
    } else {
      @families.row(key) is none
    }
  }
}

pub spec fn State.keeps_pairs_of(self, before: State) -> Bool {
  every mother: Tag {
    every calf: Tag {
      if before.nurses(mother, calf) { @nurses(mother, calf) }
    }
  }
}

// The only calf that has left its mother is one that a weaning goal fits at this weight, and whose
// trip at that weight is now on record.
pub spec fn State.weans_only_at(self, before: State, pounds: Pounds?) -> Bool {
  every mother: Tag {
    every calf: Tag {
      if before.nurses(mother, calf) and not @nurses(mother, calf) {
        pounds is some(weight)
          and before.session is some(day)
          and before.families.row(mother) is some(family)
          and (any animal in family.members {
            animal.tag == calf and day.has_goal_for(animal, weight)
          })
          and @families.row(calf) is some(weaned)
          and weaned.head().trip?.pounds == weight
          and weaned.head().trip?.weaned_from == mother
      }
    }
  }
}

pub spec fn State.keeps_held_animals_of(self, before: State) -> Bool {
  every key: Tag {
    if before.families.row(key) is some(family) {
      every animal in family.members { animal.holds.size == 0 or @has_animal(animal.tag) }
    }
  }
}

// It's enough that each hold's animal is still in the herd.
pub proof fn holds_keep_their_animals(before: State, after: State) {
  claim if every tag: Tag {
    every reason: Label {
      if before.has_hold(tag, reason) { after.has_animal(tag) }
    }
  } {
    after.keeps_held_animals_of(before)
  }

  prove every key: Tag {
    if before.families.row(key) is some(family) {
      every animal in family.members {
        animal.holds.size == 0 or before.has_hold(animal.tag, animal.holds[0])
      }
    }
  }
}

// The herd has the same animals as `before`, and all of their holds.
pub spec fn State.keeps_herd_of(self, before: State) -> Bool {
  (every tag: Tag { @has_animal(tag) == before.has_animal(tag) }) and every tag: Tag {
    every reason: Label {
      if before.has_hold(tag, reason) { @has_hold(tag, reason) }
    }
  }
}

// No animal, hold or pair has been lost, and no pen has come into use. Most edits claim this.
spec fn State.keeps_all_of(self, before: State) -> Bool {
  @uses_only_pens_of(before)
    and if before.is_keyed() {
      @is_keyed() and @keeps_herd_of(before) and @keeps_pairs_of(before)
    } else {
      true
    }
}

// No move was still owed in `before`, and each of its families now has its weights filed.
spec fn State.has_filed(self, before: State, date: time.Date) -> Bool {
  every key: Tag {
    if before.families.row(key) is some(was) {
      was.moves().is_empty() and @families.row(key) is some(now) and now.has_filed(was, date)
    }
  }
}
