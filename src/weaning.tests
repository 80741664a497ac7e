// Weaning at the chute.
import server/scenarios
import ./operator { play, restart, send, set_up, with_old_cow, with_sale_day, with_weaning_day }

with scenarios

// ## Weaning goals

test "a weaning goal is an ordinary one for an animal by itself, and its pen can be shipped" {
  with_weaning_day(() => {
    set_up(["ADD 30 steer 2026-03-01", "WEAN 11"])
    play("""
      > CHUTE 30 520
      PEN steers: 30 steer, 520 lb
      > CHUTE 11 449
      PEN rest: 11 steer, 449 lb
      """)
    set_up(["CLOSE"])
    play("""
      > OPEN 2026-10-16
      ERR steers hasn't been shipped; SHIP it, or OPEN 2026-10-16 UNSOLD
      > SHIP steers
      OK shipped steers: 1 head, 520 lb
      """)
  })
}

test "a cow passes over a weaning goal" {
  with_weaning_day(() => {
    set_up(["DROP 5", "GOAL young KEEP wean", "WEAN 11"])
    expect send("chute", "CHUTE 10 1100") == "PEN rest: 10 cow, 1100 lb"
  })
}

test "weaning goals never share a pen with other goals" {
  with_weaning_day(() => play("""
    > GOAL dry KEEP wean heifer
    ERR dry isn't a weaning pen
    > GOAL heifers KEEP bull
    ERR heifers is a weaning pen
    > GOAL heifers SALE bull
    ERR heifers is a KEEP pen
    > GOAL rest KEEP wean
    ERR rest isn't a weaning pen
    > GOAL rest-calves KEEP
    ERR rest-calves is a weaning pen
    > GOAL rest-calves SALE wean
    ERR rest-calves is a KEEP pen
    > GOAL rest-calves KEEP wean wean
    ERR expected each condition once, with kinds joined as in steer,bull
    > GOAL rest-calves KEEP bull WEAN
    OK goal 6
    > DROP 6
    OK dropped rest-calves KEEP bull wean
    """))
}

test "a weaning pen keeps its use until it has no goal and no animal" {
  with_weaning_day(() => {
    set_up(["WEAN 21", "CHUTE 21 450", "DROP 2"])
    expect send("chute", "GOAL heifers KEEP cow") == "ERR heifers is a weaning pen"
    set_up(["UNDO 21", "GOAL heifers KEEP cow"])
  })
}

test "HELP shows wean" {
  with_weaning_day(() => {
    expect send("chute", "HELP").contains(" [pair|single] [wean]\n")
  })
}

test "UNDO calls a cow out of a pen that has since become a weaning pen" {
  with_weaning_day(() => {
    set_up(["WEAN 11", "CHUTE 10 1100", "DROP 5", "CHUTE 10 1105", "GOAL dry KEEP wean"])
    play("""
      > UNDO 10
        MOVE 10 from dry to rest
      OK 10 is through at 1100 lb to dry
      """)
  })
}

// ## The calf

test "a calf that's too light goes with its mother, and a question weans nobody" {
  with_weaning_day(() => {
    expect send("chute", "CHUTE 11 449") == "PEN pairs: 11 steer, 449 lb, 10 to follow"
    expect send("chute", "CHUTE 10 1100") == "PEN pairs: 10 cow, 1100 lb, with 11"
    expect send("chute", "CHUTE 21 4500").starts_with("ASK")
    set_up(["NO"])
    expect send("chute", "FIND 21") == "  21 heifer, born 2026-04-01, calf of 20\nOK 1 found"
  })
}

test "a calf is weaned by its own age, tag and holds, and as a single" {
  with_weaning_day(() => {
    set_up(["HOLD 10 lien", "GOAL early SALE wean single months=7..7 tag=11"])
    expect send("chute", "CHUTE 11 300") == "PEN early: 11 steer, 300 lb, weaned from 10"
  })
}

test "a calf that the chute weaned goes on trying only the weaning goals" {
  has_catch_all = each(false, true)
  with_weaning_day(() => {
    if has_catch_all { set_up(["GOAL dry KEEP"]) }
    set_up(["CHUTE 10 1100", "CHUTE 11 500", "CHUTE 11 440"])
    play("""
      > YES
      PEN rest-calves: 11 steer, 440 lb, again (was 500 lb), weaned from 10
      > UNDO 11
      OK 11 is through at 500 lb to steers
      """)
    set_up(["CLOSE"])
    play("""
      > HOLD 11 pinkeye
        MOVE 11 from steers to rest-calves
      OK 11 is held for pinkeye
      > SHIP steers
      ERR 11 still has to be MOVED to rest-calves
      """)
  })
}

test "the report lists the weaned calves by tag, with their latest weights" {
  with_weaning_day(() => {
    set_up(["CHUTE 21 450", "CHUTE 11 500", "CHUTE 11 505"])
    play("""
      > REPORT
        KEEP heifers: 1 head, 450 lb, average 450 lb
        SALE steers: 1 head, 505 lb, average 505 lb
          11 505 lb
        WEANED 11 from 10: 505 lb at 214 days
        WEANED 21 from 20: 450 lb at 197 days
        MISSING 10 cow, born 2019-03-01
        MISSING 20 cow, born 2013-03-01
      OK 2026-10-15 open: 2 through, 2 missing, 0 to move
      """)
  })
}

test "PAIR puts a weaned calf back with its mother" {
  with_weaning_day(() => {
    set_up(["DROP 5", "GOAL young KEEP wean", "CHUTE 11 500"])
    play("""
      > CHUTE 10 1100
      PEN rest: 10 cow, 1100 lb
      > PAIR 11 10
        MOVE 10 from rest to pairs
        MOVE 11 from steers to pairs
      OK 11 is the calf of 10
      > WEAN 11
      OK weaned 11
      > FIND 11
        11 steer, born 2026-03-15, through at 500 lb to steers
        MOVE 11 from steers to pairs
      OK 1 found
      """)
  })
}

test "a weaned heifer that's given a calf is a cow like any other, even after an UNDO" {
  with_weaning_day(() => {
    set_up(["ADD 22 heifer 2025-10-01", "PAIR 22 20", "ADD 23 bull 2026-10-01"])
    set_up(["CHUTE 22 650", "CHUTE 22 655", "PAIR 23 22"])
    play("""
      > UNDO 22
        MOVE 22 from heifers to pairs
      OK 22 is through at 650 lb to heifers
      """)
    expect not send("chute", "REPORT").contains("WEANED")
  })
}

test "UNDO calls a weaned calf out of a pen that has since been given to the cows" {
  with_weaning_day(() => {
    set_up(["CHUTE 21 450", "DROP 2", "CHUTE 21 455", "GOAL heifers KEEP cow"])
    play("""
      > UNDO 21
        MOVE 21 from heifers to rest-calves
      OK 21 is through at 450 lb to heifers
      """)
  })
}

// ## The mother

test "a mother is sorted as a single, whether her calf is weaned before her or after" {
  with_weaning_day(() => {
    play("""
      > CHUTE 11 500
      PEN steers: 11 steer, 500 lb, weaned from 10
      > CHUTE 10 1100
      PEN dry: 10 cow, 1100 lb
      > CHUTE 20 1000
      PEN culls: 20 cow, 1000 lb, 21 to wean
      > CHUTE 21 450
      PEN heifers: 21 heifer, 450 lb, weaned from 20
      """)
    restart()
    play("""
      > FIND 11
        11 steer, born 2026-03-15, weaned from 10, through at 500 lb to steers
      OK 1 found
      > CLOSE
        KEEP dry: 1 head, 1100 lb, average 1100 lb
        KEEP heifers: 1 head, 450 lb, average 450 lb
        SALE culls: 1 head, 1000 lb, average 1000 lb
          20 1000 lb
        SALE steers: 1 head, 500 lb, average 500 lb
          11 500 lb
        WEANED 11 from 10: 500 lb at 214 days
        WEANED 21 from 20: 450 lb at 197 days
      OK 2026-10-15 closed: 4 through, 0 missing, 0 to move
      """)
    set_up(["SHIP steers", "SHIP culls", "OPEN 2026-10-16"])
    play("""
      > FIND 21
        21 heifer, born 2026-04-01, 450 lb on 2026-10-15
      OK 1 found
      > CHUTE 21 450
      PEN rest: 21 heifer, 450 lb, gain 0.0 lb/day
      """)
  })
}

test "a due calf that proves too light calls its mother back, until that's taken back" {
  with_weaning_day(() => {
    set_up(["CHUTE 20 1000"])
    restart()
    play("""
      > CHUTE 21 399
        MOVE 20 from culls to pairs
      PEN pairs: 21 heifer, 399 lb, with 20
      > UNDO 21
      OK 21 isn't through
      > CHUTE 21 399
        MOVE 20 from culls to pairs
      PEN pairs: 21 heifer, 399 lb, with 20
      > CHUTE 21 400
      PEN heifers: 21 heifer, 400 lb, again (was 399 lb), weaned from 20
      > UNDO 21
        MOVE 20 from culls to pairs
      OK 21 is through at 399 lb to pairs
      """)
  })
}

test "a held calf is due only for a keep goal, and still keeps its mother from the sale" {
  with_weaning_day(() => {
    set_up(["HOLD 11 pinkeye", "HOLD 21 pinkeye"])
    play("""
      > CHUTE 10 1100
      PEN pairs: 10 cow, 1100 lb, 11 to follow, hold on 11
      > CHUTE 11 500
      PEN pairs: 11 steer, 500 lb, with 10, hold on 11
      > CHUTE 20 1000
      PEN dry: 20 cow, 1000 lb, 21 to wean, hold on 21
      > CHUTE 21 450
      PEN heifers: 21 heifer, 450 lb, weaned from 20, hold on 21
      > CHUTE 20 1000
      PEN culls: 20 cow, 1000 lb, again (was 1000 lb)
      """)
  })
}

test "one twin is weaned, and the other stays on the cow" {
  with_weaning_day(() => {
    set_up(["ADD 12 heifer 2026-03-15", "PAIR 12 10"])
    play("""
      > CHUTE 10 1100
      PEN dry: 10 cow, 1100 lb, 11 and 12 to wean
      > CHUTE 11 500
      PEN steers: 11 steer, 500 lb, weaned from 10
      > CHUTE 12 380
        MOVE 10 from dry to pairs
      PEN pairs: 12 heifer, 380 lb, with 10
      """)
  })
}

test "due calves are listed after those that are to follow" {
  with_weaning_day(() => {
    set_up(["ADD 12 bull 2026-03-15", "PAIR 12 10"])
    expect send("chute", "CHUTE 10 1100") == "PEN pairs: 10 cow, 1100 lb, 12 to follow, 11 to wean"
  })
}

test "weaning moves a mother that was sorted as a pair, and no other" {
  with_weaning_day(() => {
    set_up(["HOLD 11 pinkeye", "CHUTE 10 1100", "RELEASE 11 pinkeye", "CHUTE 20 1000", "DROP 3"])
    play("""
      > CHUTE 11 500
        MOVE 10 from pairs to dry
      PEN steers: 11 steer, 500 lb, weaned from 10
      > CHUTE 21 450
      PEN heifers: 21 heifer, 450 lb, weaned from 20
      """)
  })
}

test "a pen that UNDO gives back to a mother still counts as it was chosen" {
  with_weaning_day(() => {
    set_up(["CHUTE 20 1000", "DROP 2", "CHUTE 20 1005", "UNDO 20"])
    play("""
      > CHUTE 21 450
        MOVE 20 from culls to pairs
      PEN pairs: 21 heifer, 450 lb, with 20
      """)
  })
}

// ## UNDO

test "taking back the trip that weaned a calf makes them a pair again" {
  with_weaning_day(() => {
    set_up(["CHUTE 21 450", "CHUTE 20 1000"])
    restart()
    play("""
      > UNDO 21
      OK 21 isn't through
      > CLOSE
        SALE culls: 1 head, 1000 lb, average 1000 lb
          20 1000 lb
        MISSING 10 cow, born 2019-03-01, nursing 11
        MISSING 11 steer, born 2026-03-15, calf of 10
        MISSING 21 heifer, born 2026-04-01, calf of 20; join 20 in culls
      OK 2026-10-15 closed: 1 through, 3 missing, 0 to move
      > SHIP culls
      ERR 21 is missing, and its pair can't be sold without it
      """)
    set_up(["OPEN 2026-10-15", "CHUTE 21 450", "HOLD 21 pinkeye"])
    play("""
      > UNDO 21
        MOVE 20 from culls to dry
      OK 21 isn't through
      """)
  })
}

test "a mother that gets her calf back keeps her pen only if it's still due" {
  (dropped, moves) = each((3, ""), (2, "  MOVE 20 from culls to pairs\n"))
  with_weaning_day(() => {
    set_up(["CHUTE 21 450", "CHUTE 20 1000", "DROP {dropped}"])
    expect send("chute", "UNDO 21") == "{moves}OK 21 isn't through"
  })
}

test "a calf whose mother has been removed stays weaned, as if by hand" {
  with_weaning_day(() => {
    set_up(["CHUTE 21 450", "REMOVE 20"])
    play("""
      > UNDO 21
      OK 21 isn't through
      > FIND 21
        21 heifer, born 2026-04-01
      OK 1 found
      """)
  })
}

test "UNDO doesn't pair a calf with an animal that was given its removed mother's tag" {
  with_old_cow(() => {
    set_up(["CHUTE 21 450", "REMOVE 20", "ADD 20 cow 2020-04-01"])
    restart()
    play("""
      > UNDO 21
      OK 21 isn't through
      > FIND 2?
        20 cow, born 2020-04-01
        21 heifer, born 2026-04-01
      OK 2 found
      """)
  })
}

test "UNDO doesn't pair a calf with its shipped mother's successor, even one with her record" {
  record = each("heifer 2025-04-01", "cow 2013-03-01")
  with_old_cow(() => {
    set_up(["CHUTE 21 450", "CHUTE 20 1000", "CLOSE", "SHIP culls", "ADD 20 {record}"])
    set_up(["OPEN 2026-10-15", "UNDO 21"])
    expect send("chute", "FIND 20") == "  20 {record.replace(" ", ", born ")}\nOK 1 found"
  })
}

test "UNDO leaves a calf weaned, in its earlier pen, if its mother has no room or is unweaned" {
  is_full = each(false, true)
  with_weaning_day(() => {
    set_up(["CHUTE 11 449", "CHUTE 11 450"])
    if is_full {
      for calf in 1..=8 { set_up(["ADD {calf} bull 2026-03-01", "PAIR {calf} 10"]) }
    } else {
      set_up(["PAIR 10 20"])
    }

    play("""
      > UNDO 11
      OK 11 is through at 449 lb to pairs
      > FIND 11
        11 steer, born 2026-03-15, through at 449 lb to pairs
      OK 1 found
      """)
  })
}

test "a heifer that has been given the mother's tag stays in her weaning pen" {
  with_weaning_day(() => {
    set_up(["CHUTE 11 500", "REMOVE 10", "ADD 10 heifer 2024-03-01", "CHUTE 10 1000"])
    expect send("chute", "UNDO 11") == "OK 11 isn't through"
  })
}

test "UNDO doesn't reverse a later PAIR and WEAN" {
  with_weaning_day(() => {
    set_up(["CHUTE 11 500", "CHUTE 11 505", "PAIR 11 10", "WEAN 11", "UNDO 11", "UNDO 11"])
    expect send("chute", "FIND 11") == "  11 steer, born 2026-03-15\nOK 1 found"
  })
}

test "a mother's UNDO doesn't call back a calf that was weaned by hand after it followed her" {
  with_sale_day(() => {
    set_up(["CHUTE 10 850", "CHUTE 11 500", "WEAN 11"])
    expect send("chute", "UNDO 10") == "OK 10 isn't through"
    expect send("chute", "REPORT").starts_with("  SALE culls: 1 head, 500 lb,")
  })
}
