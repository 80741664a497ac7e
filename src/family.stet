// A family is what gets sorted as one: a cow with her unweaned calves, or an animal by itself.
import server/store
import ./animal { Animal }
import ./refusal { Refusal }
import ./terms { Tag }

const max_calves = 8  // Twins, and the calves that are grafted onto a nurse cow.

pub type Family {
  pub readonly members: List<Animal>,  // The head comes first, and then her calves.
} where members.size >= 1

pub Family is store.Row

pub fn Family.new(take head: Animal) -> Family { Family { members: [head] } }

// The mother, or the only animal.
pub fn Family.head(self) -> read Animal { @members[0] }

pub fn Family.calves(self) -> [Animal] { @members[1..] }

pub fn Family.member(self, tag: Tag) -> read Animal fails Refusal { @members[@position(tag)] }

fn Family.position(self, tag: Tag) -> Size fails Refusal {
  @members.find_where(animal => animal.tag == tag) else fail Refusal.no_such_tag(tag)
}

// ## Pairing and weaning

pub fn Family.check_is_alone(self, tag: Tag) {
  if @head().tag != tag { fail Refusal.unweaned(tag) }
  if @members.size > 1 { fail Refusal.has_calves(tag) }
}

// Makes `calf` one of the head's calves. A heifer becomes a cow with her first.
pub fn Family.adopt(edit self, take calf: Animal) {
  mother = @head().tag
  if @head().kind is :bull | :steer or calf.born <= @head().born {
    fail Refusal.not_a_mother(mother, calf.tag)
  }

  if @calves().size >= max_calves { fail Refusal.too_many_calves(mother) }
  @members[0].kind = :cow
  @members.push(calf)
}

// Takes a calf out, and returns it as a family of its own.
pub fn Family.wean(edit self, calf: Tag) -> Family {
  at = @position(calf)
  if at == 0 { fail Refusal.not_nursing(calf) }
  Family { members: [@members.remove(at)] }
}
