// How a family is saved, and how one that was saved before there was a Sorting is read.
part of family

pub Family is store.Row {
  version = 2

  fn upgrade(take old: FamilyV1) -> Family {
    sorting = Sorting { pen: old.pen, as_single: old.sorted_as_single, chosen_by: old.chosen_by }
    Family { members: old.members, sorting }
  }
}

// Keep this as it is while any backup may have one. Its claims are Family's, for `upgrade`'s sake.
type FamilyV1 {
  members: List<Animal>,
  pen: Pen = rest,
  sorted_as_single: Bool = false,
  chosen_by: Chooser = :unnoted,
} where members.size >= 1
  claim every animal in @members { animal.holds.size == 0 or @pen.use is not :sale }
  claim @members.size == 1 or @members[0].kind is :cow
  claim every animal in @members {
    if @pen.is_weaning { animal.kind is not :cow } else { animal.trip?.weaned_from is none }
  }
  // allow(slow-guard): a family has at most nine members.
  claim every at, animal in @members {
    every other in @members[..at] { other.tag != animal.tag }
  }

pub FamilyV1 is store.Row
