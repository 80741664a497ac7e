import server/scenarios
import ./operator { play, set_up, with_server }

with scenarios

// A pair that's for sale, three steers and a bull.
fn with_sale_groups(scene: fn()) {
  with_server(() => {
    set_up(["ADD 10 cow 2014-03-01", "ADD 11 steer 2026-03-15", "PAIR 11 10"])
    for tag in 21..=23 { set_up(["ADD {tag} steer 2025-09-01"]) }

    set_up(["ADD 30 bull 2022-02-01", "OPEN 2026-10-15"])
    set_up(["GOAL steers SALE steer", "GOAL culls SALE cow"])
    scene()
  })
}

test "closing lists the sale groups and the missing, and counts a second trip once" {
  with_sale_groups(() => {
    set_up(["CHUTE 21 790", "CHUTE 30 1900", "CHUTE 11 500", "CHUTE 22 751", "CHUTE 21 800"])
    play("""
      > CLOSE
        KEEP rest: 1 head, 1900 lb, average 1900 lb
        SALE culls: 1 head, 500 lb, average 500 lb
          11 500 lb
        SALE steers: 2 head, 1551 lb, average 776 lb
          21 800 lb
          22 751 lb
        MISSING 10 cow, born 2014-03-01, nursing 11; join 11 in culls
        MISSING 23 steer, born 2025-09-01
      OK 2026-10-15 closed: 4 through, 2 missing, 0 to move
      """)
  })
}

test "the report can be had again, and a late hold comes out of its sale group" {
  with_sale_groups(() => {
    set_up(["CHUTE 10 1200", "CHUTE 11 500", "CHUTE 21 800", "REMOVE 22", "REMOVE 23", "REMOVE 30"])
    set_up(["CLOSE", "HOLD 11 antibiotic", "CLOSE"])
    play("""
      > REPORT
        KEEP rest: 2 head, 1700 lb, average 850 lb
        SALE steers: 1 head, 800 lb, average 800 lb
          21 800 lb
        MOVE 10 from culls to rest
        MOVE 11 from culls to rest
      OK 2026-10-15 closed: 3 through, 0 missing, 2 to move
      """)
  })
}

test "there's no report before the first session, and an empty one has no lines" {
  with_server(() => play("""
    > REPORT
    ERR no session is open
    > CLOSE
    ERR no session is open
    > OPEN 2026-10-15
    OK opened 2026-10-15
    > REPORT
    OK 2026-10-15 open: 0 through, 0 missing, 0 to move
    """))
}

test "a shipped group leaves the herd, so it isn't missing next time" {
  with_sale_groups(() => {
    set_up(["CHUTE 21 800", "CHUTE 22 750", "CHUTE 10 1200", "CHUTE 11 500", "CHUTE 30 1900"])
    play("""
      > SHIP steers
      ERR the session of 2026-10-15 is still open; CLOSE it first
      """)
    set_up(["CLOSE"])
    play("""
      > SHIP rest
      ERR no sale group is in rest
      > SHIP steers
      OK shipped steers: 2 head, 1550 lb
      > SHIP steers
      ERR no sale group is in steers
      > SHIP culls
      OK shipped culls: 2 head, 1700 lb
      > OPEN 2026-10-16
      OK opened 2026-10-16
      > REPORT
        MISSING 23 steer, born 2025-09-01
        MISSING 30 bull, born 2022-02-01, 1900 lb on 2026-10-15
      OK 2026-10-16 open: 0 through, 2 missing, 0 to move
      """)
  })
}

test "a pen isn't shipped with half of a pair, or with a held animal still standing in it" {
  with_sale_groups(() => {
    set_up(["CHUTE 21 800", "CHUTE 22 750", "CHUTE 10 1200", "CLOSE", "HOLD 22 lien"])
    play("""
      > SHIP culls
      ERR 11 is missing, and its pair can't be sold without it
      > SHIP steers
      ERR 22 still has to be MOVED to rest
      > MOVED 22 rest
      OK 22 is in rest
      > SHIP steers
      OK shipped steers: 1 head, 800 lb
      """)
  })
}
