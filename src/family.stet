// A family is what gets sorted as one: a cow with her unweaned calves, or an animal by itself.
import server/store
import ./animal { Animal }

pub type Family {
  pub readonly members: List<Animal>,  // The head comes first, and then her calves.
} where members.size >= 1

pub Family is store.Row

pub fn Family.new(take head: Animal) -> Family { Family { members: [head] } }

// The mother, or the only animal.
pub fn Family.head(self) -> read Animal { @members[0] }
