// PUT, which overrules the goals for an animal that's through.
import server/scenarios
import ./operator { play, restart, send, set_up, with_sale_day, with_server, with_weaning_day }

with scenarios

// A cow that's still to come, and two steers. 51 is in steers, and 52 is in rest.
fn with_steers(scene: fn()) {
  with_server(() => {
    set_up(["ADD 40 cow 2018-03-01", "ADD 51 steer 2025-09-01", "ADD 52 steer 2025-09-01"])
    set_up(["OPEN 2026-10-15", "GOAL steers SALE steer lb=800..", "GOAL dry KEEP cow"])
    set_up(["CHUTE 51 850", "CHUTE 52 780"])
    scene()
  })
}

// ## An animal by itself

test "a new name makes a keep pen, and the animal is still there after a restart" {
  with_steers(() => {
    set_up(["CHUTE 40 1100"])
    for line in ["PUT 40 sick", "put 40 SICK"] {
      expect send("chute", line) == "OK 40 is in sick, a KEEP pen"
    }

    restart()
    play("""
      > FIND 40
        40 cow, born 2018-03-01, through at 1100 lb to sick
      OK 1 found
      > REPORT
        KEEP rest: 1 head, 780 lb, average 780 lb
        KEEP sick: 1 head, 1100 lb, average 1100 lb
        SALE steers: 1 head, 850 lb, average 850 lb
          51 850 lb
      OK 2026-10-15 open: 3 through, 0 missing, 0 to move
      > GOAL sick SALE bull
      ERR sick is a KEEP pen
      """)
  })
}

test "a light steer fills out the load" {
  with_steers(() => play("""
    > PUT 52 steers
    OK 52 is in steers, a SALE pen
    > CLOSE
      SALE steers: 2 head, 1630 lb, average 815 lb
        51 850 lb
        52 780 lb
      MISSING 40 cow, born 2018-03-01
    OK 2026-10-15 closed: 2 through, 1 missing, 0 to move
    > SHIP steers
    OK shipped steers: 2 head, 1630 lb
    """))
}

test "PUT works after the close, until a new session opens" {
  with_steers(() => {
    set_up(["CLOSE"])
    play("""
      > PUT 51 rest
      OK 51 is in rest, a KEEP pen
      > SHIP steers
      ERR no sale group is in steers
      > OPEN 2026-10-16
      OK opened 2026-10-16
      > PUT 51 rest
      ERR 51 isn't through
      """)
  })
}

test "a name keeps its use only while a goal or an animal has it" {
  with_steers(() => {
    set_up(["DROP 1"])
    expect send("chute", "PUT 52 steers") == "OK 52 is in steers, a SALE pen"
    set_up(["PUT 51 rest"])
    expect send("chute", "PUT 52 steers") == "OK 52 is in steers, a SALE pen"
    set_up(["PUT 52 rest"])
    expect send("chute", "PUT 51 steers") == "OK 51 is in steers, a KEEP pen"
  })
}

test "a PUT that's refused changes nothing, and takes no name" {
  with_steers(() => {
    report = send("chute", "REPORT")
    play("""
      > PUT 40 sick
      ERR 40 isn't through
      > PUT 41 sick
      ERR no animal has tag 41
      > PUT 51
      ERR usage: PUT tag pen
      > PUT 5? sick
      ERR expected a whole tag, of up to 20 letters, digits and hyphens
      > PUT 51 s?ck
      ERR expected a name of up to 20 letters, digits and hyphens
      > REPORT
      {report}
      > GOAL sick SALE bull
      OK goal 3
      """)
  })
}

test "PUT is refused before the first session, since nobody is through" {
  with_server(() => {
    set_up(["ADD 40 cow 2018-03-01"])
    expect send("chute", "PUT 40 sick") == "ERR 40 isn't through"
    expect send("chute", "PUT 41 sick") == "ERR no animal has tag 41"
  })
}

test "HELP shows PUT" {
  with_server(() => { expect send("chute", "HELP").contains("\n  PUT tag pen\n") })
}

// ## Holds

test "a held animal is put in no sale pen, and a keep pen settles its move" {
  with_steers(() => play("""
    > PUT 52 steers
    OK 52 is in steers, a SALE pen
    > HOLD 52 lien
      MOVE 52 from steers to rest
    OK 52 is held for lien
    > PUT 52 steers
    ERR 52 is under a sale hold; RELEASE it first
    > PUT 52 sick
    OK 52 is in sick, a KEEP pen
    > REPORT
      KEEP sick: 1 head, 780 lb, average 780 lb
      SALE steers: 1 head, 850 lb, average 850 lb
        51 850 lb
      MISSING 40 cow, born 2018-03-01
    OK 2026-10-15 open: 2 through, 1 missing, 0 to move
    """))
}

test "a hold on either of a pair keeps the other from a sale pen, even if it's still to come" {
  (held, other, pounds) = each(("10", "11", 500), ("11", "10", 1100))
  with_sale_day(() => {
    set_up(["HOLD {held} lien", "CHUTE {other} {pounds}"])
    expect send("chute", "PUT {other} culls") == "ERR {held} is under a sale hold; RELEASE it first"
  })
}

// ## Pairs

test "a PUT of either of a pair calls the other to that pen" {
  (put, other) = each(("10", "11"), ("11", "10"))
  with_sale_day(() => {
    set_up(["CHUTE 10 1100", "CHUTE 11 500"])
    play("""
      > PUT {put} culls
        MOVE {other} from north to culls
      OK {put} is in culls, a SALE pen
      > CLOSE
        SALE culls: 2 head, 1600 lb, average 800 lb
          10 1100 lb
          11 500 lb
        MISSING 21 steer, born 2025-09-01
        MOVE {other} from north to culls
      OK 2026-10-15 closed: 2 through, 1 missing, 1 to move
      > SHIP culls
      ERR {other} still has to be MOVED to culls
      > PUT {other} culls
      OK {other} is in culls, a SALE pen
      > SHIP culls
      OK shipped culls: 2 head, 1600 lb
      """)
  })
}

test "the one of a pair that's still to come follows the one that was PUT" {
  (first, second) = each(("10 1100", "11 500"), ("11 500", "10 1100"))
  with_sale_day(() => {
    set_up(["CHUTE {first}", "PUT {first[..2]} sick"])
    expect send("chute", "CHUTE {second}").starts_with("PEN sick:")
  })
}

// ## Weaning

test "a calf that the chute weaned and its mother are never put together" {
  with_weaning_day(() => {
    set_up(["CHUTE 11 500", "CHUTE 10 1100"])
    play("""
      > PUT 11 dry
      ERR dry isn't a weaning pen
      > PUT 10 steers
      ERR steers is a weaning pen
      > PUT 11 sick
      OK 11 is in sick, a KEEP pen
      > PUT 10 sick
      ERR sick is a weaning pen
      > GOAL sick KEEP cow
      ERR sick is a weaning pen
      > PUT 11 heifers
      OK 11 is in heifers, a KEEP pen
      > FIND 11
        11 steer, born 2026-03-15, weaned from 10, through at 500 lb to heifers
      OK 1 found
      """)
  })
}

test "PUT weans nobody, so a calf can go in a weaning pen only once it's by itself" {
  with_weaning_day(() => {
    set_up(["CHUTE 11 449"])
    play("""
      > PUT 11 steers
      ERR steers is a weaning pen
      > PUT 11 rest-calves
      ERR rest-calves is a weaning pen
      > WEAN 11
      OK weaned 11
      > PUT 11 steers
      OK 11 is in steers, a SALE pen
      """)
  })
}

test "a calf's trip sorts its mother out of a sale pen only if she counts differently than at the PUT" {
  with_weaning_day(() => {
    set_up(["HOLD 11 pinkeye", "CHUTE 10 1100", "RELEASE 11 pinkeye", "PUT 10 culls"])
    set_up(["CHUTE 20 1000", "PUT 20 culls"])
    play("""
      > CHUTE 11 500
      PEN steers: 11 steer, 500 lb, weaned from 10
      > CHUTE 21 399
        MOVE 20 from culls to pairs
      PEN pairs: 21 heifer, 399 lb, with 20
      """)
  })
}

// ## UNDO

test "an UNDO of a trip from before the PUT leaves the animal there, while it's through" {
  with_steers(() => {
    set_up(["CHUTE 51 860", "PUT 51 show"])
    play("""
      > UNDO 51
      OK 51 is through at 850 lb to show
      > UNDO 51
      OK 51 isn't through
      > CHUTE 51 850
      PEN steers: 51 steer, 850 lb
      """)
  })
}

test "a pair that was put in the sale by eye stays there, whichever weight is taken back" {
  with_sale_day(() => {
    set_up(["CHUTE 10 1100", "CHUTE 10 850", "YES", "CHUTE 11 500", "PUT 10 culls"])
    expect send("chute", "UNDO 10") == "OK 10 is through at 1100 lb to culls"
  })
}

test "a second trip sorts the animal by the goals, and its UNDO brings back the PUT's pen" {
  with_steers(() => {
    set_up(["PUT 52 steers"])
    play("""
      > CHUTE 52 790
      PEN rest: 52 steer, 790 lb, again (was 780 lb)
      > UNDO 52
      OK 52 is through at 780 lb to steers
      """)
  })
}

test "UNDO brings back a PUT's pen even if a calf has followed the trip, and after a restart" {
  with_sale_day(() => {
    set_up(["CHUTE 10 880", "PUT 10 sick", "CHUTE 10 885", "CHUTE 11 500"])
    restart()
    play("""
      > UNDO 10
        MOVE 11 from culls to sick
      OK 10 is through at 880 lb to sick
      """)
  })
}

test "UNDO brings back a PUT's pen after a hold has sorted the animal, unless it's a sale pen" {
  (pen, moves) = each(("show", ""), ("culls", "  MOVE 21 from culls to rest\n"))
  with_sale_day(() => {
    set_up(["CHUTE 21 800", "PUT 21 {pen}", "CHUTE 21 805", "HOLD 21 lien"])
    expect send("chute", "UNDO 21") == "{moves}OK 21 is through at 800 lb to {pen}"
  })
}

test "UNDO of a weaning brings back the calf's PUT, unless that would sell a mother who's held" {
  (lines, moves) = each(
    (["MOVED 10 dry"], "  MOVE 10 from dry to culls\n"),
    (["HOLD 10 lien"], "  MOVE 11 from culls to pairs\n"),
  )
  with_weaning_day(() => {
    set_up(["CHUTE 10 1100", "CHUTE 11 449", "MOVED 10 pairs", "PUT 11 culls", "CHUTE 11 450"])
    set_up(lines)
    expect send("chute", "UNDO 11") == "{moves}OK 11 is through at 449 lb to culls"
    expect send("chute", "FIND 11").contains("calf of 10")
  })
}

test "UNDO doesn't bring back a PUT's pen after a pairing, or a PUT of another of the family" {
  (lines, pen) = each((["WEAN 11", "PAIR 11 10"], "north"), (["PUT 10 sick"], "sick"))
  with_sale_day(() => {
    set_up(["CHUTE 11 500", "PUT 11 steers", "CHUTE 11 505", "CHUTE 10 1100"])
    set_up(lines)
    expect send("chute", "UNDO 11")
      == "  MOVE 11 from steers to {pen}\nOK 11 is through at 500 lb to steers"
  })
}

test "UNDO doesn't bring back a PUT's keep pen that has become a sale pen" {
  with_sale_day(() => {
    set_up(["CHUTE 10 1100", "PUT 10 sick", "CHUTE 10 1105", "CHUTE 11 500", "GOAL sick SALE bull"])
    expect send("chute", "UNDO 10")
      == "  MOVE 10 from sick to north\nOK 10 is through at 1100 lb to sick"
  })
}

test "no UNDO goes back to a PUT that a hold overruled" {
  with_sale_day(() => {
    set_up(["CHUTE 10 1100", "CHUTE 10 1105", "CHUTE 11 500", "PUT 10 culls", "CHUTE 10 1110"])
    set_up(["HOLD 10 lien", "RELEASE 10 lien"])
    for pounds in [1105, 1100] {
      expect send("chute", "UNDO 10")
        == "  MOVE 10 from culls to north\nOK 10 is through at {pounds} lb to culls"
    }
  })
}

test "a calf that UNDO pairs again doesn't take its mother into a weaning pen" {
  with_weaning_day(() => {
    set_up(["CHUTE 11 449", "CHUTE 11 450", "PUT 11 heifers"])
    expect send("chute", "UNDO 11")
      == "  MOVE 11 from heifers to pairs\nOK 11 is through at 449 lb to heifers"
  })
}

test "a PUT is forgotten once the animal isn't through, so a later pen isn't taken for it" {
  with_sale_day(() => {
    set_up(["CHUTE 10 1100", "PUT 10 sick", "UNDO 10", "CHUTE 11 500", "CHUTE 10 1100", "UNDO 11"])
    set_up(["DROP 3", "CHUTE 10 1105", "CHUTE 11 500"])
    expect send("chute", "UNDO 10")
      == "  MOVE 10 from north to rest\nOK 10 is through at 1100 lb to north"
  })
}
