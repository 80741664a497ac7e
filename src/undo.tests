// UNDO, for an animal that was entered more than once.
import server/scenarios
import ./operator { play, restart, send, set_up, with_sale_day, with_sorting_day }

with scenarios

test "UNDO of a mistyped tag leaves that animal's real trip, so a hold still finds it" {
  with_sorting_day(() => {
    set_up(["CHUTE 21 800", "CHUTE 21 790"])
    play("""
      > UNDO 21
      OK 21 is through at 800 lb to heavy
      > CHUTE 22 790
      PEN light: 22 steer, 790 lb
      > CLOSE
        SALE heavy: 1 head, 800 lb, average 800 lb
          21 800 lb
        SALE light: 1 head, 790 lb, average 790 lb
          22 790 lb
        MISSING 10 cow, born 2019-03-01, 1200 lb on 2026-04-15, nursing 11
        MISSING 11 steer, born 2026-03-15, calf of 10
      OK 2026-10-15 closed: 2 through, 2 missing, 0 to move
      > HOLD 21 antibiotic
        MOVE 21 from heavy to rest
      OK 21 is held for antibiotic
      > SHIP heavy
      ERR 21 still has to be MOVED to rest
      """)
  })
}

test "after a hold, UNDO calls the animal back from the pen that it really stands in" {
  lines = each(["CHUTE 21 790", "HOLD 21 antibiotic"], ["HOLD 21 antibiotic", "CHUTE 21 790"])
  with_sorting_day(() => {
    set_up(["CHUTE 21 800"])
    set_up(lines)
    play("""
      > UNDO 21
        MOVE 21 from heavy to rest
      OK 21 is through at 800 lb to heavy
      """)
  })
}

test "UNDO leaves an animal where a MOVED has since placed it" {
  with_sorting_day(() => {
    set_up(["CHUTE 21 800", "CHUTE 21 790", "HOLD 21 antibiotic", "MOVED 21 rest"])
    expect send("chute", "UNDO 21") == "OK 21 is through at 800 lb to rest"
  })
}

test "UNDO gives a family its pen back, and a calf that's still to come follows" {
  with_sorting_day(() => {
    set_up(["CHUTE 10 1200", "CHUTE 10 1190"])
    play("""
      > UNDO 10
      OK 10 is through at 1200 lb to north
      > CHUTE 11 500
      PEN north: 11 steer, 500 lb, with 10
      """)
  })
}

test "after UNDO, a mother is moved to the calf that followed the mistaken entry" {
  with_sorting_day(() => {
    set_up(["CHUTE 10 1200", "CHUTE 10 1190"])
    play("""
      > CHUTE 11 500
      PEN thin: 11 steer, 500 lb, with 10
      > UNDO 10
        MOVE 10 from north to thin
      OK 10 is through at 1200 lb to north
      > UNDO 11
        MOVE 10 from north to thin
      OK 11 isn't through
      """)
  })
}

test "each UNDO takes back one more trip, after a restart or in a resumed session" {
  is_resumed = each(false, true)
  with_sorting_day(() => {
    set_up(["CHUTE 21 800", "CHUTE 21 790", "CHUTE 21 805"])
    if is_resumed { set_up(["CLOSE", "OPEN 2026-10-15"]) } else { restart() }

    play("""
      > UNDO 21
      OK 21 is through at 790 lb to light
      > UNDO 21
      OK 21 is through at 800 lb to heavy
      > UNDO 21
      OK 21 isn't through
      > UNDO 21
      OK 21 isn't through
      """)
  })
}

test "UNDO gives back a pen whose goal has been dropped" {
  with_sorting_day(() => {
    set_up(["CHUTE 21 800", "DROP 1"])
    play("""
      > CHUTE 21 805
      PEN light: 21 steer, 805 lb, again (was 800 lb)
      > UNDO 21
      OK 21 is through at 800 lb to heavy
      """)
  })
}

test "UNDO keeps the pen that a pairing has since chosen" {
  with_sorting_day(() => {
    set_up(["WEAN 11", "CHUTE 11 500", "CHUTE 11 510", "PAIR 11 10"])
    play("""
      > UNDO 11
        MOVE 11 from light to north
      OK 11 is through at 500 lb to light
      > CHUTE 10 1200
        MOVE 11 from light to north
      PEN north: 10 cow, 1200 lb, gain 0.0 lb/day, with 11
      """)
  })
}

test "UNDO doesn't give a sale pen back to a family that's now held" {
  held = each("10", "11")
  with_sorting_day(() => {
    set_up(["DROP 4", "GOAL culls SALE cow", "CHUTE 10 1190", "CHUTE 10 1200", "HOLD {held} lien"])
    play("""
      > UNDO 10
        MOVE 10 from culls to rest
      OK 10 is through at 1190 lb to culls
      """)
  })
}

test "a new session keeps only the latest weight" {
  with_sorting_day(() => {
    set_up(["CHUTE 21 800", "CHUTE 21 790", "CLOSE", "OPEN 2026-10-16 UNSOLD"])
    play("""
      > UNDO 21
      OK 21 isn't through
      > FIND 21
        21 steer, born 2025-09-01, 790 lb on 2026-10-15
      OK 1 found
      > CHUTE 21 795
      PEN rest: 21 steer, 795 lb, gain 5.0 lb/day
      > UNDO 21
      OK 21 isn't through
      """)
  })
}

// The cow really stands in north, which seemed empty when it was made a sale pen. Its goal may be
// gone again, leaving just the steer to say so.
test "UNDO calls an animal out of a pen that has since become a sale pen" {
  is_held = each(false, true)
  is_dropped = each(false, true)
  with_sorting_day(() => {
    set_up(["CHUTE 10 1200", "CHUTE 10 1190", "DROP 3", "DROP 2", "GOAL north SALE steer"])
    set_up(["CHUTE 22 700"])
    if is_held { set_up(["HOLD 10 lien"]) }
    if is_dropped { set_up(["DROP 3"]) }
    play("""
      > UNDO 10
        MOVE 10 from north to thin
      OK 10 is through at 1200 lb to north
      """)
    set_up(["CLOSE"])
    play("""
      > SHIP north
      ERR 10 still has to be MOVED to thin
      > MOVED 10 thin
      OK 10 is in thin
      > SHIP north
      OK shipped north: 1 head, 700 lb
      """)
  })
}

test "UNDO doesn't make a sale group in a pen that has since become a keep pen" {
  with_sorting_day(() => {
    set_up(["CHUTE 21 800", "CHUTE 21 790", "DROP 3", "DROP 1"])
    set_up(["DROP 2", "GOAL heavy KEEP cow", "CHUTE 10 1200"])
    expect send("chute", "UNDO 21") == "OK 21 is through at 800 lb to heavy"
    expect send("chute", "CLOSE").starts_with("  KEEP heavy: 2 head, 2000 lb,")
    expect send("chute", "SHIP heavy") == "ERR no sale group is in heavy"
  })
}

test "twenty trips are kept, and an UNDO that needs an older one is refused" {
  trips = each(20, 21, 23)
  with_sorting_day(() => {
    for trip in 1..=trips { set_up(["CHUTE 21 {800 + trip}"]) }

    for back in 1..20 {
      expect send("chute", "UNDO 21") == "OK 21 is through at {800 + trips - back} lb to heavy"
    }

    if trips > 20 {
      expect send("chute", "UNDO 21")
        == "ERR 21's trip before this one is no longer kept; enter it again"
      expect send("chute", "FIND 21").contains("through at {800 + trips - 19} lb to heavy")
      set_up(["CLOSE", "OPEN 2026-10-16 UNSOLD", "CHUTE 21 800"])
    }

    expect send("chute", "UNDO 21") == "OK 21 isn't through"
  })
}

// ## A sale pen that the mistaken weight chose

test "UNDO of the weight that chose a sale pen calls back the calf that followed" {
  with_sale_day(() => {
    set_up(["CHUTE 10 1100", "CHUTE 10 850", "YES", "CHUTE 11 500"])
    restart()
    play("""
      > UNDO 10
        MOVE 11 from culls to north
      OK 10 is through at 1100 lb to north
      > CLOSE
        KEEP north: 2 head, 1600 lb, average 800 lb
        MISSING 21 steer, born 2025-09-01
        MOVE 11 from culls to north
      OK 2026-10-15 closed: 2 through, 1 missing, 1 to move
      """)
  })
}

test "with no trip left, the mother's last weighing sorts the pair, and that outlasts an UNDO" {
  with_sale_day(() => {
    set_up(["CHUTE 10 850", "CHUTE 11 500", "CHUTE 11 505"])
    play("""
      > UNDO 10
        MOVE 11 from culls to north
      OK 10 isn't through
      > UNDO 11
        MOVE 11 from culls to north
      OK 11 is through at 500 lb to culls
      """)
    expect send("chute", "CHUTE 10 1100").contains("PEN north:")
  })
}

test "UNDO gives up a sale pen that a pairing chose by the mistaken weight" {
  with_sale_day(() => {
    set_up(["WEAN 11", "CHUTE 10 1100", "CHUTE 10 850", "YES", "PAIR 11 10"])
    play("""
      > UNDO 10
      OK 10 is through at 1100 lb to north
      > CHUTE 11 500
      PEN north: 11 steer, 500 lb, with 10
      """)
  })
}

test "a second trip and its UNDO sort a pair that's for sale by the goals as they now are" {
  with_sale_day(() => {
    set_up(["CHUTE 10 850", "CHUTE 11 500", "DROP 2"])
    play("""
      > CHUTE 10 860
        MOVE 11 from culls to north
      PEN north: 10 cow, 860 lb, gain -1.0 lb/day, again (was 850 lb), with 11
      > UNDO 10
        MOVE 10 from culls to north
        MOVE 11 from culls to north
      OK 10 is through at 850 lb to culls
      > UNDO 10
        MOVE 11 from culls to north
      OK 10 isn't through
      """)
  })
}

test "a sale pen that one UNDO chose is given up when that weight is taken back too" {
  with_sale_day(() => {
    set_up(["DROP 3", "GOAL fat SALE cow lb=1080..", "CHUTE 10 1100", "CHUTE 10 850", "YES"])
    set_up(["CHUTE 11 500"])
    play("""
      > UNDO 10
        MOVE 11 from culls to fat
      OK 10 is through at 1100 lb to fat
      > UNDO 10
        MOVE 11 from culls to rest
      OK 10 isn't through
      """)
  })
}

// The 850 chooses nothing until the first UNDO 10 finds that north has become a sale pen.
test "a sale pen that an UNDO chose in place of a lost keep pen is given up with its weight" {
  with_sale_day(() => {
    set_up(["CHUTE 11 500", "CHUTE 10 850", "UNDO 11", "CHUTE 10 860"])
    set_up(["DROP 3", "GOAL north SALE bull", "UNDO 10", "CHUTE 11 500"])
    play("""
      > UNDO 10
        MOVE 11 from culls to rest
      OK 10 isn't through
      """)
  })
}

test "a weaned calf keeps its mother's sale pen, whichever of its own weights is taken back" {
  with_sale_day(() => {
    set_up(["WEAN 11", "CHUTE 11 500", "CHUTE 11 505", "CHUTE 11 510", "CHUTE 10 850"])
    set_up(["PAIR 11 10", "MOVED 11 culls", "WEAN 11"])
    play("""
      > UNDO 11
      OK 11 is through at 505 lb to culls
      > UNDO 11
      OK 11 is through at 500 lb to culls
      """)
  })
}
