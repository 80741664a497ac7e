// A cow with twins, where whatever sorts her calls back two calves.
import server/scenarios
import ./operator { play, set_up, with_server }

with scenarios

// The cow has never been weighed. They're for sale if she's fat or thin, and otherwise kept.
fn with_twins(scene: fn()) {
  with_server(() => {
    set_up(["ADD 10 cow 2013-03-01", "ADD 11 steer 2026-03-15", "ADD 12 heifer 2026-03-15"])
    set_up(["PAIR 11 10", "PAIR 12 10", "OPEN 2026-10-15"])
    set_up(["GOAL fat SALE cow lb=1200..", "GOAL thin SALE cow lb=..999", "GOAL north KEEP cow"])
    scene()
  })
}

test "a mother's corrected weight calls both twins to another sale pen, until it's taken back" {
  with_twins(() => {
    set_up(["CHUTE 10 990", "CHUTE 11 500", "CHUTE 12 480", "CHUTE 1? 1250", "PICK 10"])
    play("""
      > YES
        MOVE 11 from thin to fat
        MOVE 12 from thin to fat
      PEN fat: 10 cow, 1250 lb, again (was 990 lb), with 11 and 12
      > UNDO 10
      OK 10 is through at 990 lb to thin
      """)
  })
}

test "FIND of one twin shows the move that the other's hold asked of their mother" {
  with_twins(() => {
    set_up(["CHUTE 10 990", "HOLD 12 pinkeye", "CLOSE"])
    play("""
      > FIND 11
        11 steer, born 2026-03-15, calf of 10
        MOVE 10 from thin to north
      OK 1 found
      """)
  })
}

test "a mother follows a twin that was PUT in a sale pen, until the other twin is held" {
  with_twins(() => {
    set_up(["CHUTE 11 500", "PUT 11 thin"])
    play("""
      > CHUTE 10 1100
      PEN thin: 10 cow, 1100 lb, with 11, 12 to follow
      > HOLD 12 x
        MOVE 10 from thin to north
        MOVE 11 from thin to north
      OK 12 is held for x
      """)
  })
}

test "a cow whose only trip was taken back rejoins a twin in her old pen, but isn't pinned" {
  with_twins(() => {
    set_up(["GOAL young KEEP wean lb=450..", "CHUTE 10 990", "PUT 10 sick", "CHUTE 11 449"])
    set_up(["UNDO 10"])
    play("""
      > CHUTE 10 990
      PEN sick: 10 cow, 990 lb, with 11, 12 to wean
      > CHUTE 11 450
      PEN young: 11 steer, 450 lb, again (was 449 lb), weaned from 10
      > CHUTE 12 449
        MOVE 10 from sick to thin
      PEN thin: 12 heifer, 449 lb, with 10
      """)
  })
}

test "a calf that's born after a session stops it from being resumed, until it's removed" {
  with_twins(() => {
    set_up(["CLOSE", "ADD 13 bull 2026-10-16"])
    play("""
      > OPEN 2026-10-15
      ERR 13 has a record dated 2026-10-16, which is after the session
      > REMOVE 13
      OK removed 13
      > OPEN 2026-10-15
      OK resumed 2026-10-15
      """)
  })
}
