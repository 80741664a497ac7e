// A calf joins a family, or leaves it.
part of family

const max_calves = 8          // Twins, and the calves that are grafted onto a nurse cow.
const min_mother_months = 12  // Her age at the calf's birth.

pub fn Family.check_is_alone(self, tag: Tag) {
  if @head().tag != tag { fail Refusal.unweaned(tag) }
  if @members.size > 1 { fail Refusal.has_calves(tag) }
}

fn Family.check_can_nurse(self, calf: Animal) {
  mother = @head().tag
  if @head().kind is :bull | :steer or @head().born.months_until(calf.born) < min_mother_months {
    fail Refusal.not_a_mother(mother, calf.tag)
  }

  if @calves().size >= max_calves { fail Refusal.too_many_calves(mother) }
}

// Makes `calf` one of the head's calves. A heifer becomes a cow with her first, and neither of the
// two counts as weaned by the chute any longer.
fn add_calf(edit members: List<Animal>, take calf: Animal) {
  require members.size >= 1

  members[0].kind = :cow
  members[0].end_weaning()
  calf.end_weaning()
  members.push(calf)
}

// Pairs a calf for PAIR. The family is sorted afresh, since it isn't the one that the goals were
// tried on.
pub fn Family.adopt(edit self, take calf: Animal, session: Session?) {
  proved require not @has(calf.tag)

  claim if fails { self == old self }
  claim succeeds == (old self).can_nurse(old calf)

  // The goals choose the pen of the whole family.
  claim if succeeds and session is some(day) { @pen() == chosen_pen(@members, day) }

  claim if succeeds and session is none { @pen() == rest }
  claim every pen: Pen {
    if @occupies(pen) {
      (old self).occupies(pen)
        or (old calf).trip?.pen == pen
        or pen == rest
        or (session is some(day) and day.can_choose(pen))
    }
  }

  claim if succeeds {
    @has_taken_in(old self, old calf) and @has_as_last_calf(old self, old calf)
  }

  // The others keep their places.
  claim every at, animal in old @members { @members[at].tag == animal.tag }

  @check_can_nurse(calf)
  add_calf(edit @members, calf)
  forget_marks(edit @members, :pair)
  @sorting = sort_by_goals(edit @members, session)
}

// Pairs a calf again for an UNDO of the trip that weaned it. That UNDO has left it in `calf_pen`.
pub fn Family.reunite(edit self, take calf: Animal, calf_pen: Pen, session: Session) {
  proved require not @has(calf.tag)

  claim if fails { self == old self }
  claim succeeds == (old self).can_nurse(old calf)
  claim if succeeds {
    @has_taken_in(old self, old calf) and @has_as_last_calf(old self, old calf)
  }

  // An UNDO of the mother's own trip can still bring back a pin that it overruled.
  claim keeps_overruled_pin(@members[0], (old @members)[0])

  claim if succeeds {
    is_resorted = (old calf).holds.size > 0
      or (old calf).trip is not none
      or (old self).head().kind is not :cow
      or (old self).has_inherited_sale_pen()
      or @is_recounted(old self, (old calf).tag, session)
    @pen()
      == if (old self).is_pinned() {
        old @pen()
      } else if (old calf).is_put and is_allowed(@members, calf_pen) {
        calf_pen
      } else if is_resorted {
        chosen_pen(@members, session)
      } else {
        old @pen()
      }
  }

  claim every pen: Pen {
    if @occupies(pen) {
      (old self).occupies(pen)
        or (old calf).trip?.pen == pen
        or session.can_choose(pen)
        or ((old calf).is_put and pen == calf_pen)
    }
  }

  @check_can_nurse(calf)
  joins_her_pen = @is_pinned() or not @needs_sorting_with(calf)
  was_put = calf.is_put
  at = @members.size
  add_calf(edit @members, calf)
  if joins_her_pen {
    forget_marks(edit @members[at..], :pair)  // Only the calf's are out of date.
    @recount(session)
  } else if was_put and can_go_back(@members, calf_pen, calf_pen) {
    forget_marks(edit @members, :pair_by_undo)
    @sorting = sort_by_put(edit @members, at, calf_pen, is_pin: false, session)
  } else {
    forget_marks(edit @members, :pair_by_undo)
    @sorting = sort_by_goals(edit @members, session)
  }
}

// The family's pen won't do for it with this calf back, even if the mother counts as she did.
fn Family.needs_sorting_with(self, calf: Animal) -> Bool {
  // She's a heifer only if she was given the mother's tag before animals had serial numbers.
  calf.is_held() or calf.is_through() or @head().kind is not :cow or @has_inherited_sale_pen()
}

// The head is in a sale pen that another cow's weight chose, or an UNDO could put her back in one.
// That happens if she was paired as that cow's calf, and then weaned.
fn Family.has_inherited_sale_pen(self) -> Bool {
  (@is_sold_by_goals() and @head().trip?.chose_pen == false) or @head().earlier_trips.any(kept => {
    kept.sorting is some(was)
      and was.pen.use is :sale
      and was.chosen_by is :goals
      and not kept.trip.chose_pen
  })
}

// Takes a calf out, and returns it as a family of its own. Neither changes pens.
pub fn Family.wean(edit self, calf: Tag) -> Family {
  claim if fails { self == old self }
  claim succeeds == (@head().tag != calf and (old @members).any(animal => animal.tag == calf))

  // Every animal ends up in one of the two families just as it was, and the mother stays.
  claim if succeeds {
    result.members.size == 1
      and result.head().tag == calf
      and result.pen() == old @pen()
      and @pen() == old @pen()
      and @head() == (old self).head()
      and any at in 0..(old @members).size {
        result.head() == (old @members)[at] and @members == (old @members).without(at)
      }
  }

  at = @position(calf)
  if at == 0 { fail Refusal.not_nursing(calf) }
  Family { members: [@members.remove(at)], sorting: @sorting }
}
