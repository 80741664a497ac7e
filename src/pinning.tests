// A cow that was PUT in a keep pen, whom no trip or UNDO of a calf takes out of it.
import server/scenarios
import ./operator { play, restart, send, set_up, with_old_cow }

with scenarios

test "a pinned cow stays as her calf follows her, is weaned and is paired with her again" {
  with_old_cow(() => {
    set_up(["CHUTE 20 1000", "PUT 20 sick"])
    restart()
    play("""
      > CHUTE 21 399
      PEN sick: 21 heifer, 399 lb, with 20
      > UNDO 21
      OK 21 isn't through
      > CHUTE 21 399
      PEN sick: 21 heifer, 399 lb, with 20
      > CHUTE 21 400
      PEN heifers: 21 heifer, 400 lb, again (was 399 lb), weaned from 20
      > UNDO 21
      OK 21 is through at 399 lb to sick
      """)
    set_up(["PUT 21 load", "MOVED 20 load", "CHUTE 21 400", "PUT 20 sick"])
    play("""
      > UNDO 21
        MOVE 21 from load to sick
      OK 21 is through at 399 lb to load
      """)
  })
}

test "a pinned cow stays if a calf that's paired with her again is held, or had an older PUT" {
  with_old_cow(() => {
    set_up(["CHUTE 21 390", "PUT 21 show", "CHUTE 21 399", "CHUTE 21 400", "HOLD 21 pinkeye"])
    set_up(["CHUTE 20 1000", "PUT 20 sick"])
    play("""
      > UNDO 21
        MOVE 21 from pairs to sick
      OK 21 is through at 399 lb to pairs
      > UNDO 21
        MOVE 21 from show to sick
      OK 21 is through at 390 lb to show
      > UNDO 21
      OK 21 isn't through
      """)
  })
}

test "a pin outlasts a trip that doesn't sort the cow, and a PUT of her calf in her pen" {
  line = each("CHUTE 20 1005", "PUT 21 sick")
  with_old_cow(() => {
    set_up(["CHUTE 20 1000", "CHUTE 21 399", "PUT 20 sick", line, "CHUTE 21 400"])
    expect send("chute", "REPORT").contains("KEEP sick: 1 head,")
  })
}

test "an UNDO of a cow's own trip brings her pin back, even if an UNDO has paired her calf since" {
  with_old_cow(() => {
    set_up(["CHUTE 20 1000", "PUT 20 sick"])
    expect send("chute", "CHUTE 20 1005").starts_with("PEN culls:")
    set_up(["CHUTE 21 399", "CHUTE 21 400", "UNDO 21", "UNDO 21"])
    play("""
      > UNDO 20
      OK 20 is through at 1000 lb to sick
      > CHUTE 21 399
      PEN sick: 21 heifer, 399 lb, with 20
      > UNDO 21
      OK 21 isn't through
      > PUT 20 load
      OK 20 is in load, a SALE pen
      > CHUTE 21 399
        MOVE 20 from load to pairs
      PEN pairs: 21 heifer, 399 lb, with 20
      """)
  })
}

// ## When a pin gives way

test "a pin ends with a PAIR, a PUT of the calf in another pen, or when the cow isn't through" {
  lines = each(
    ["WEAN 21", "PAIR 21 20"],
    ["PUT 21 show"],
    ["PUT 21 show", "PUT 21 sick"],
    ["UNDO 20", "CHUTE 20 1000"],
  )
  with_old_cow(() => {
    set_up(["CHUTE 20 1000", "CHUTE 21 399", "PUT 20 sick"])
    set_up(lines)
    expect send("chute", "CHUTE 21 400").starts_with("  MOVE 20 from sick to culls\n")
  })
}

test "a PUT of only the calf doesn't pin its mother" {
  with_old_cow(() => {
    set_up(["CHUTE 20 1000", "CHUTE 21 399", "PUT 21 sick", "MOVED 20 sick"])
    expect send("chute", "CHUTE 21 400").starts_with("  MOVE 20 from sick to culls\n")
  })
}

test "a sale pen that a cow was PUT in doesn't come back once an UNDO has paired her calf again" {
  with_old_cow(() => {
    set_up(["CHUTE 20 1000", "PUT 20 load", "CHUTE 20 1005"])
    set_up(["CHUTE 21 399", "CHUTE 21 400", "UNDO 21", "UNDO 21"])
    expect send("chute", "UNDO 20")
      == "  MOVE 20 from load to culls\nOK 20 is through at 1000 lb to load"
  })
}
