import server/scenarios
import ./operator { play, set_up, with_server }

with scenarios

// A cow with a calf, and two yearling steers.
fn with_herd(scene: fn()) {
  with_server(() => {
    set_up(["ADD 10 cow 2019-03-01 1200 2026-04-15", "ADD 11 steer 2026-03-15", "PAIR 11 10"])
    set_up(["ADD 21 steer 2025-09-01", "ADD 22 steer 2025-09-01", "OPEN 2026-10-15"])
    set_up(["GOAL heavy SALE steer lb=800..", "GOAL light SALE steer"])
    set_up(["GOAL north KEEP cow lb=1200..", "GOAL thin KEEP cow"])
    scene()
  })
}

test "a calf follows its mother, though a goal would sell it" {
  with_herd(() => play("""
    > CHUTE 10 1150
    PEN thin: 10 cow, 1150 lb, 11 to follow
    > CHUTE 11 500
    PEN thin: 11 steer, 500 lb, with 10
    """))
}

test "a calf that comes first goes by its mother's last weight, and she follows it" {
  with_herd(() => play("""
    > CHUTE 11 500
    PEN north: 11 steer, 500 lb, 10 to follow
    > CHUTE 10 1150
    PEN north: 10 cow, 1150 lb, with 11
    """))
}

test "a weaned calf is sorted by itself" {
  with_herd(() => {
    set_up(["CHUTE 10 1200", "WEAN 11"])
    play("""
      > CHUTE 11 500
      PEN light: 11 steer, 500 lb
      """)
  })
}

test "a second trip replaces the first, and can't split a pair" {
  with_herd(() => {
    set_up(["CHUTE 21 790", "CHUTE 10 1200", "CHUTE 11 500"])
    play("""
      > CHUTE 21 805
      PEN heavy: 21 steer, 805 lb, again (was 790 lb)
      > CHUTE 10 1190
      PEN north: 10 cow, 1190 lb, again (was 1200 lb), with 11
      """)
  })
}

test "UNDO forgets a trip, and the pen that it settled" {
  with_herd(() => play("""
    > CHUTE 11 500
    PEN north: 11 steer, 500 lb, 10 to follow
    > UNDO 11
    OK 11 isn't through
    > CHUTE 10 1150
    PEN thin: 10 cow, 1150 lb, 11 to follow
    """))
}

test "a session's weights are the next one's last weights" {
  with_herd(() => {
    set_up(["CHUTE 21 790", "CLOSE"])
    play("""
      > CHUTE 22 800
      ERR no session is open
      > FIND 21
        21 steer, born 2025-09-01, through at 790 lb to light
      OK 1 found
      > OPEN 2026-10-14
      ERR 21 has a record dated 2026-10-15, which is after the session
      > OPEN 2026-10-16
      OK opened 2026-10-16
      > FIND 21
        21 steer, born 2025-09-01, 790 lb on 2026-10-15
      OK 1 found
      """)
  })
}

test "a pen with animals in it keeps its use after its goal is dropped" {
  with_herd(() => {
    set_up(["CHUTE 10 1200", "DROP 4", "DROP 3"])
    play("""
      > GOAL north SALE
      ERR north is a KEEP pen
      > GOAL thin SALE
      OK goal 3
      """)
  })
}
