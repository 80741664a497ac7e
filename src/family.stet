// A family is what gets sorted as one: a cow with her unweaned calves, or an animal by itself.
import time
import server/store
import ./animal { Animal, Trip, Weighing }
import ./refusal { Refusal }
import ./session { Session }
import ./terms { Pen, Pounds, Tag, rest }

const max_calves = 8  // Twins, and the calves that are grafted onto a nurse cow.

pub type Family {
  pub readonly members: List<Animal>,  // The head comes first, and then her calves.
  pub readonly pen: Pen = rest,        // Where all of them belong, once any of them is through.
} where members.size >= 1

pub Family is store.Row

pub fn Family.new(take head: Animal) -> Family { Family { members: [head] } }

// The mother, or the only animal.
pub fn Family.head(self) -> read Animal { @members[0] }

pub fn Family.calves(self) -> [Animal] { @members[1..] }

pub fn Family.member(self, tag: Tag) -> read Animal fails Refusal { @members[@position(tag)] }

fn Family.position(self, tag: Tag) -> Size fails Refusal {
  @members.find_where(animal => animal.tag == tag) else fail Refusal.no_such_tag(tag)
}

// ## The chute

pub fn Family.record_trip(edit self, tag: Tag, pounds: Pounds, session: Session) {
  // The animal goes to the family's pen, and its trip replaces any earlier one.
  claim succeeds == (old @members).any(animal => animal.tag == tag)
  claim @members.size == (old @members).size
  claim if succeeds {
    any animal in @members {
      animal.tag == tag and animal.trip == Trip { pounds, pen: @pen }
    }
  }

  // Nothing changes for the others, and if one of them is already in a pen, that's the pen.
  claim every at, other in old @members {
    if other.tag != tag {
      @members[at] == other and (not other.is_through() or @pen == old @pen)
    }
  }

  at = @position(tag)
  if not @members.any(other => other.tag != tag and other.is_through()) {
    @pen = session.choose_pen(@members, if at == 0 { pounds } else { @head().latest_pounds() })
  }

  @members[at].trip = Trip { pounds, pen: @pen }
}

pub fn Family.undo_trip(edit self, tag: Tag) { @members[@position(tag)].trip = none }

// Files the weights of the session on `date`, so that nobody is through in the next one.
pub fn Family.end_session(edit self, date: time.Date) {
  for edit animal in @members {
    if animal.trip.take() is some(trip) {
      animal.last_weighing = Weighing { pounds: trip.pounds, date }
    }
  }
}

// ## Pairing and weaning

pub fn Family.check_is_alone(self, tag: Tag) {
  if @head().tag != tag { fail Refusal.unweaned(tag) }
  if @members.size > 1 { fail Refusal.has_calves(tag) }
}

// Makes `calf` one of the head's calves. A heifer becomes a cow with her first. The family is
// sorted afresh, since it isn't the one that the goals were tried on.
pub fn Family.adopt(edit self, take calf: Animal, session: Session?) {
  mother = @head().tag
  if @head().kind is :bull | :steer or calf.born <= @head().born {
    fail Refusal.not_a_mother(mother, calf.tag)
  }

  if @calves().size >= max_calves { fail Refusal.too_many_calves(mother) }
  @members[0].kind = :cow
  @members.push(calf)
  @pen = session?.choose_pen(@members, @head().latest_pounds()) else rest
}

// Takes a calf out, and returns it as a family of its own. Neither changes pens.
pub fn Family.wean(edit self, calf: Tag) -> Family {
  at = @position(calf)
  if at == 0 { fail Refusal.not_nursing(calf) }
  Family { members: [@members.remove(at)], pen: @pen }
}
