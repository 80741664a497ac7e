import server/scenarios
import ./operator { play, send, set_up, with_server }

with scenarios

// An old cow with a calf, and a yearling steer. The goals would sell all three.
fn with_all_for_sale(scene: fn()) {
  with_server(() => {
    set_up(["ADD 10 cow 2014-03-01", "ADD 11 steer 2026-03-15", "PAIR 11 10"])
    set_up(["ADD 21 steer 2025-09-01", "OPEN 2026-10-15"])
    set_up(["GOAL culls SALE cow months=120..", "GOAL steers SALE steer", "GOAL north KEEP cow"])
    scene()
  })
}

test "a held animal passes over sale goals until its last hold is released" {
  with_all_for_sale(() => play("""
    > HOLD 21 antibiotic
    OK 21 is held for antibiotic
    > HOLD 21 lien
    OK 21 is held for antibiotic and lien
    > RELEASE 21 antibiotic
    OK 21 is held for lien
    > RELEASE 21 lein
    ERR 21 isn't held for lein
    > REMOVE 21
    ERR 21 is under a sale hold; RELEASE it first
    > CHUTE 21 800
    PEN rest: 21 steer, 800 lb, hold on 21
    > RELEASE 21 lien
    OK 21 is not held
    > CHUTE 21 800
    PEN steers: 21 steer, 800 lb, again (was 800 lb)
    """))
}

test "a hold on either of a pair keeps both from the sale, whichever comes first" {
  held = each("10", "11")
  order = each(["10 1200", "11 500"], ["11 500", "10 1200"])
  with_all_for_sale(() => {
    set_up(["HOLD {held} antibiotic"])
    for trip in order {
      expect send("chute", "CHUTE {trip}").starts_with("PEN north:")
    }
  })
}

test "a late hold calls a pair back out of the sale pen, and says so until that's done" {
  with_all_for_sale(() => {
    set_up(["CHUTE 10 1200"])
    play("""
      > HOLD 11 antibiotic
        MOVE 10 from culls to north
      OK 11 is held for antibiotic
      > HOLD 11 antibiotic
        MOVE 10 from culls to north
      OK 11 is held for antibiotic
      > MOVED 11 north
      ERR 11 isn't through
      > CHUTE 11 500
        MOVE 10 from culls to north
      PEN north: 11 steer, 500 lb, with 10, hold on 11
      > MOVED 10 culls
      ERR 10 belongs in north
      > MOVED 10 north
      OK 10 is in north
      > HOLD 11 antibiotic
      OK 11 is held for antibiotic
      """)
  })
}

test "a hold still works after the close, and the next session waits for its move" {
  with_all_for_sale(() => {
    set_up(["CHUTE 21 800", "CLOSE"])
    play("""
      > HOLD 21 lien
        MOVE 21 from steers to rest
      OK 21 is held for lien
      > OPEN 2026-10-16
      ERR 21 still has to be MOVED to rest
      > MOVED 21 rest
      OK 21 is in rest
      > OPEN 2026-10-16
      OK opened 2026-10-16
      """)
  })
}

test "a calf that's paired late is moved to its mother, and brings its hold" {
  with_all_for_sale(() => {
    set_up(["WEAN 11", "CHUTE 10 1200", "CHUTE 11 500", "HOLD 21 lien"])
    play("""
      > PAIR 11 10
        MOVE 11 from steers to culls
      OK 11 is the calf of 10
      > PAIR 21 10
        MOVE 10 from culls to north
        MOVE 11 from steers to north
      OK 21 is the calf of 10
      """)
  })
}

test "an animal has up to sixteen holds" {
  with_all_for_sale(() => {
    for reason in 1..=16 { set_up(["HOLD 21 {reason}"]) }

    expect send("chute", "HOLD 21 more").starts_with("ERR 21 is already held")
  })
}

// Returns the family as it's read from records with no serial numbers or note of what chose a pen.
pub fn without_serials_or_choosers(family: Family) -> Family {
  var members = family.members
  for edit animal in members {
    animal.serial = 0
    if edit animal.trip is some(trip) { trip.mother_serial = 0 }
    for edit earlier in animal.earlier_trips {
      if edit earlier.sorting is some(was) { was.chosen_by = :unnoted }
      if edit earlier.overruled_put is some(put) { put.chosen_by = :unnoted }
      earlier.trip.mother_serial = 0
    }
  }

  Family { members, sorting: Sorting { ..family.sorting, chosen_by: :unnoted } }
}

// Returns a pair that has had none of PAIR's checks.
pub fn unchecked_pair(mother: Animal, calf: Animal) -> Family { Family { members: [mother, calf] } }
