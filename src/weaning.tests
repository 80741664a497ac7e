// Weaning at the chute.
import server/scenarios
import ./operator { play, send, set_up, with_weaning_day }

with scenarios

// ## Weaning goals

test "a weaning goal is an ordinary one for an animal by itself, and its pen can be shipped" {
  with_weaning_day(() => {
    set_up(["ADD 30 steer 2026-03-01", "WEAN 11"])
    play("""
      > CHUTE 30 520
      PEN steers: 30 steer, 520 lb
      > CHUTE 11 449
      PEN rest: 11 steer, 449 lb
      """)
    set_up(["CLOSE"])
    play("""
      > OPEN 2026-10-16
      ERR steers hasn't been shipped; SHIP it, or OPEN 2026-10-16 UNSOLD
      > SHIP steers
      OK shipped steers: 1 head, 520 lb
      """)
  })
}

test "a cow passes over a weaning goal" {
  with_weaning_day(() => {
    set_up(["DROP 5", "GOAL young KEEP wean", "WEAN 11"])
    expect send("chute", "CHUTE 10 1100") == "PEN rest: 10 cow, 1100 lb"
  })
}

test "weaning goals never share a pen with other goals" {
  with_weaning_day(() => play("""
    > GOAL dry KEEP wean heifer
    ERR dry isn't a weaning pen
    > GOAL heifers KEEP bull
    ERR heifers is a weaning pen
    > GOAL heifers SALE bull
    ERR heifers is a KEEP pen
    > GOAL rest KEEP wean
    ERR rest isn't a weaning pen
    > GOAL rest-calves KEEP
    ERR rest-calves is a weaning pen
    > GOAL rest-calves SALE wean
    ERR rest-calves is a KEEP pen
    > GOAL rest-calves KEEP wean wean
    ERR expected each condition once, with kinds joined as in steer,bull
    > GOAL rest-calves KEEP bull WEAN
    OK goal 6
    > DROP 6
    OK dropped rest-calves KEEP bull wean
    """))
}

test "a weaning pen keeps its use until it has no goal and no animal" {
  with_weaning_day(() => {
    set_up(["WEAN 21", "CHUTE 21 450", "DROP 2"])
    expect send("chute", "GOAL heifers KEEP cow") == "ERR heifers is a weaning pen"
    set_up(["UNDO 21", "GOAL heifers KEEP cow"])
  })
}

test "HELP shows wean" {
  with_weaning_day(() => {
    expect send("chute", "HELP").contains(" [pair|single] [wean]\n")
  })
}

test "UNDO calls a cow out of a pen that has since become a weaning pen" {
  with_weaning_day(() => {
    set_up(["WEAN 11", "CHUTE 10 1100", "DROP 5", "CHUTE 10 1105", "GOAL dry KEEP wean"])
    play("""
      > UNDO 10
        MOVE 10 from dry to rest
      OK 10 is through at 1100 lb to dry
      """)
  })
}
