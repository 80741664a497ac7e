// The trip of a mother whose calf is already through, when they belong in a sale pen.
import server/scenarios
import ./operator { play, restart, send, set_up, with_culling_day, with_sale_day }

with scenarios

test "a heavy cow calls back the calf that came first, until her trip is taken back" {
  with_culling_day(() => {
    expect send("chute", "CHUTE 11 500").starts_with("PEN culls:")
    sorted = "  MOVE 11 from culls to north\nPEN north: 10 cow, 1200 lb, with 11"
    expect send("chute", "CHUTE 10 1200") == sorted
    restart()
    play("""
      > UNDO 10
      OK 10 isn't through
      > CHUTE 10 1200
      {sorted}
      > CLOSE
        KEEP north: 2 head, 1700 lb, average 850 lb
        MOVE 11 from culls to north
      OK 2026-10-15 closed: 2 through, 0 missing, 1 to move
      > SHIP culls
      ERR 11 still has to be MOVED to north
      """)
  })
}

test "a pair that was for sale on last spring's weight is sorted afresh by today's" {
  with_sale_day(() => {
    set_up(["ADD 30 cow 2019-03-01 850 2026-04-15", "ADD 31 steer 2026-03-15", "PAIR 31 30"])
    play("""
      > CHUTE 31 500
      PEN culls: 31 steer, 500 lb, 30 to follow
      > CHUTE 30 1033
        MOVE 31 from culls to north
      PEN north: 30 cow, 1033 lb, gain 1.0 lb/day, with 31
      """)
  })
}

test "a trip that corrects a mother's weight sorts a pair for sale afresh, and so does its UNDO" {
  with_culling_day(() => {
    set_up(["CHUTE 10 920", "CHUTE 11 500"])
    expect send("chute", "CHUTE 10 930") == "PEN culls: 10 cow, 930 lb, again (was 920 lb), with 11"
    expect send("chute", "CHUTE 10 1290").starts_with("ASK")
    play("""
      > YES
        MOVE 11 from culls to north
      PEN north: 10 cow, 1290 lb, again (was 930 lb), with 11
      > MOVED 11 north
      OK 11 is in north
      > UNDO 10
        MOVE 11 from north to culls
      OK 10 is through at 930 lb to culls
      """)
  })
}

test "a cow that was taken for another's calf doesn't bring that one's sale pen to her own" {
  lines = each(["UNDO 11"], ["CHUTE 10 1205", "UNDO 11", "UNDO 10"])
  with_culling_day(() => {
    set_up(["GOAL young KEEP wean", "CHUTE 11 500", "ADD 30 cow 2012-03-01", "PAIR 10 30"])
    set_up(["CHUTE 30 900", "CHUTE 10 1200", "WEAN 10"])
    set_up(lines)
    expect send("chute", "REPORT").contains("MOVE 10 from culls to north")
  })
}

// ## Pens that stay

test "a mother's second trip leaves a pair in a keep pen, or in a sale pen that a PUT chose" {
  with_culling_day(() => {
    set_up(["CHUTE 10 1010", "CHUTE 11 500"])
    play("""
      > CHUTE 10 990
      PEN north: 10 cow, 990 lb, again (was 1010 lb), with 11
      > PUT 11 culls
        MOVE 10 from north to culls
      OK 11 is in culls, a SALE pen
      > CHUTE 10 1020
      PEN culls: 10 cow, 1020 lb, again (was 990 lb), with 11
      """)
  })
}

test "a PUT's pen stays even if the animal that was put there has left, or isn't through" {
  lines = each(
    ["PUT 10 culls", "UNDO 10"],
    ["ADD 12 bull 2026-03-15", "PAIR 12 10", "CHUTE 12 500", "PUT 12 culls", "WEAN 12"],
    ["PUT 11 culls", "UNDO 11", "CHUTE 10 1010", "UNDO 10", "CHUTE 11 500"],
  )
  with_culling_day(() => {
    set_up(["CHUTE 10 1010", "CHUTE 11 500"])
    set_up(lines)
    restart()
    expect send("chute", "CHUTE 10 1020").contains("PEN culls:")
  })
}

test "after a later PUT, taking back a trip that sorted a pair afresh leaves the pen alone" {
  pen = each("north", "sick")
  with_culling_day(() => {
    set_up(["CHUTE 11 500", "CHUTE 10 1200", "CHUTE 10 1205", "PUT 11 {pen}", "UNDO 10"])
    expect send("chute", "UNDO 10") == "OK 10 isn't through"
    expect send("chute", "REPORT").starts_with("  KEEP {pen}: 1 head, 500 lb,")
  })
}

test "taking back a trip that sorted a pair afresh sorts it again, even after a later pairing" {
  with_culling_day(() => {
    set_up(["CHUTE 11 500", "CHUTE 10 1200", "MOVED 11 north", "WEAN 11", "PAIR 11 10"])
    expect send("chute", "UNDO 10") == "  MOVE 11 from north to culls\nOK 10 isn't through"
  })
}
