// PUT overrules the goals.
part of family

// The operator has put the animal in `pen`, so its whole family belongs there.
pub fn Family.put_in(edit self, tag: Tag, pen: Pen, session: Session) {
  // It's refused only for an animal that isn't through, or a pen that its family is barred from.
  claim succeeds
    == (is_allowed(old @members, pen)
      and any animal in old @members { animal.tag == tag and animal.trip is not none })

  claim if fails { self == old self } else { @pen() == pen and @stands_in(tag, pen) }
  claim every other: Pen {
    if @occupies(other) { other == pen or (old self).occupies(other) }
  }

  // It pins a cow that's put in a keep pen. A PUT of her calf in that pen leaves her pinned.
  claim if succeeds {
    @is_pinned()
      == if tag == @members[0].tag {
        @members[0].kind is :cow and pen.use is :keep
      } else {
        (old self).is_pinned() and pen == old @pen()
      }
  }

  claim if succeeds { @sorting.chosen_by is :put | :pin }
  claim if succeeds {
    every animal in @members { animal.trip?.resorted_pair != true }
  }

  // No UNDO goes back to how things stood before it.
  claim if succeeds {
    @sorting.as_single == session.has_all_due(@members) and every animal in @members {
      animal.trip?.chose_pen != true and every earlier in animal.earlier_trips {
        earlier.sorting is none
          and earlier.overruled_put is none
          and (animal.tag != tag or earlier.trip.pen == pen)
      }
    }
  }

  // Every trip keeps its weight, and nobody else is taken to have moved.
  claim @has_weights_of(old self)
  claim every at, other in old @members { other.tag == tag or has_same_trips(@members[at], other) }

  at = @position(tag)
  if not @members[at].is_through() { fail Refusal.not_through(tag) }
  if pen.use is :sale and @members.first_where(animal => animal.is_held()) is some(held) {
    fail Refusal.held(held.tag)
  }

  if not is_right_kind(@members, pen) { fail Refusal.other_weaning_use(pen) }
  is_pin = if at == 0 { pen.use is :keep } else { @is_pinned() and pen == @pen() }
  forget_marks(edit @members, :put)
  stand_in(edit @members[at], pen)
  @sorting = sort_by_put(edit @members, at, pen, is_pin, session)
}
