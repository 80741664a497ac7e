// OPEN, while a sale group is waiting for the truck.
import server/scenarios
import ./operator { play, restart, send, set_up, with_sale_day }

with scenarios

test "a new session waits until every sale group has been shipped" {
  with_sale_day(() => {
    set_up(["CHUTE 21 800", "CHUTE 10 850", "CHUTE 11 500"])
    report = send("chute", "CLOSE")
    play("""
      > OPEN 2026-10-16
      ERR culls hasn't been shipped; SHIP it, or OPEN 2026-10-16 UNSOLD
      """)
    expect send("chute", "REPORT") == report

    set_up(["SHIP culls"])
    restart()
    play("""
      > OPEN 2026-10-16
      ERR steers hasn't been shipped; SHIP it, or OPEN 2026-10-16 UNSOLD
      > OPEN 2026-10-15
      OK resumed 2026-10-15
      """)
    set_up(["CLOSE", "SHIP steers"])
    expect send("chute", "OPEN 2026-10-16") == "OK opened 2026-10-16"
  })
}
