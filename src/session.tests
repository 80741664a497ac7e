// OPEN, while a sale group is waiting for the truck.
import server/scenarios
import ./operator { play, restart, send, set_up, with_sale_day }

with scenarios

test "a new session waits until every sale group has been shipped" {
  with_sale_day(() => {
    set_up(["CHUTE 21 800", "CHUTE 10 850", "CHUTE 11 500"])
    report = send("chute", "CLOSE")
    play("""
      > OPEN 2026-10-16
      ERR culls hasn't been shipped; SHIP it, or OPEN 2026-10-16 UNSOLD
      """)
    expect send("chute", "REPORT") == report

    set_up(["SHIP culls"])
    restart()
    play("""
      > OPEN 2026-10-16
      ERR steers hasn't been shipped; SHIP it, or OPEN 2026-10-16 UNSOLD
      > OPEN 2026-10-15
      OK resumed 2026-10-15
      """)
    set_up(["CLOSE", "SHIP steers"])
    expect send("chute", "OPEN 2026-10-16") == "OK opened 2026-10-16"
  })
}

test "UNSOLD puts a sale group back in the herd, once no move is owed" {
  with_sale_day(() => {
    set_up(["CHUTE 21 800", "CHUTE 10 850", "CHUTE 11 500", "CLOSE", "HOLD 21 antibiotic"])
    play("""
      > OPEN 2026-10-16
      ERR 21 still has to be MOVED to rest
      > OPEN 2026-10-16 UNSOLD
      ERR 21 still has to be MOVED to rest
      > MOVED 21 rest
      OK 21 is in rest
      > open 2026-10-16 unsold
      OK opened 2026-10-16
      > FIND 10
        10 cow, born 2019-03-01, 850 lb on 2026-10-15, nursing 11
      OK 1 found
      """)
  })
}

test "every other refusal of OPEN comes first, and resuming keeps the groups" {
  word = each("", " UNSOLD")
  with_sale_day(() => {
    set_up(["CHUTE 21 800"])
    expect send("chute", "OPEN 2026-10-16{word}")
      == "ERR the session of 2026-10-15 is still open; CLOSE it first"
    report = send("chute", "CLOSE")
    play("""
      > OPEN 2026-10-17{word}
      ERR 2026-10-17 is in the future
      > OPEN 2026-10-14{word}
      ERR 21 has a record dated 2026-10-15, which is after the session
      > OPEN 2026-10-16 sold{word}
      ERR usage: OPEN date [UNSOLD]
      > OPEN 2026-10-15{word}
      OK resumed 2026-10-15
      """)
    expect send("chute", "CLOSE") == report
  })
}

test "a refused OPEN names the report's first sale group, even if it's half of a pair" {
  with_sale_day(() => {
    set_up(["DROP 3", "GOAL tops SALE cow", "CHUTE 11 500", "CLOSE"])
    expect send("chute", "OPEN 2026-10-16").starts_with("ERR tops hasn't been shipped;")
    set_up(["OPEN 2026-10-15", "CHUTE 21 800", "CLOSE"])
    expect send("chute", "OPEN 2026-10-16").starts_with("ERR steers hasn't been shipped;")
  })
}

test "a sale pen that has been emptied doesn't hold up a new session" {
  word = each("", " UNSOLD")
  with_sale_day(() => {
    set_up(["CHUTE 21 800", "UNDO 21", "CHUTE 10 1100", "CLOSE"])
    expect send("chute", "OPEN 2026-10-16{word}") == "OK opened 2026-10-16"
  })
}
