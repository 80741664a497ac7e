import server/scenarios
import ./operator { play, send, set_up, with_server, with_sorting_day }

with scenarios

test "a calf follows its mother, though a goal would sell it" {
  with_sorting_day(() => play("""
    > CHUTE 10 1150
    PEN thin: 10 cow, 1150 lb, gain -0.3 lb/day, 11 to follow
    > CHUTE 11 500
    PEN thin: 11 steer, 500 lb, with 10
    """))
}

test "a calf that comes first goes by its mother's last weight, and she follows it" {
  with_sorting_day(() => play("""
    > CHUTE 11 500
    PEN north: 11 steer, 500 lb, 10 to follow
    > CHUTE 10 1150
    PEN north: 10 cow, 1150 lb, gain -0.3 lb/day, with 11
    """))
}

test "a weaned calf is sorted by itself" {
  with_sorting_day(() => {
    set_up(["CHUTE 10 1200", "WEAN 11"])
    play("""
      > CHUTE 11 500
      PEN light: 11 steer, 500 lb
      """)
  })
}

test "a second trip replaces the first, and can't split a pair" {
  with_sorting_day(() => {
    set_up(["CHUTE 21 790", "CHUTE 10 1200", "CHUTE 11 500"])
    play("""
      > CHUTE 21 805
      PEN heavy: 21 steer, 805 lb, again (was 790 lb)
      > CHUTE 10 1190
      PEN north: 10 cow, 1190 lb, gain -0.1 lb/day, again (was 1200 lb), with 11
      """)
  })
}

test "UNDO forgets a trip, and the pen that it settled" {
  with_sorting_day(() => play("""
    > CHUTE 11 500
    PEN north: 11 steer, 500 lb, 10 to follow
    > UNDO 11
    OK 11 isn't through
    > CHUTE 10 1150
    PEN thin: 10 cow, 1150 lb, gain -0.3 lb/day, 11 to follow
    """))
}

test "a session's weights are the next one's last weights" {
  with_sorting_day(() => {
    set_up(["CHUTE 21 790", "CLOSE"])
    play("""
      > CHUTE 22 800
      ERR no session is open
      > FIND 21
        21 steer, born 2025-09-01, through at 790 lb to light
      OK 1 found
      > OPEN 2026-10-14
      ERR 21 has a record dated 2026-10-15, which is after the session
      > OPEN 2026-10-16 UNSOLD
      OK opened 2026-10-16
      > FIND 21
        21 steer, born 2025-09-01, 790 lb on 2026-10-15
      OK 1 found
      """)
  })
}

test "a pen with animals in it keeps its use after its goal is dropped" {
  with_sorting_day(() => {
    set_up(["CHUTE 10 1200", "DROP 4", "DROP 3"])
    play("""
      > GOAL north SALE
      ERR north is a KEEP pen
      > GOAL thin SALE
      OK goal 3
      """)
  })
}

test "an unlikely weight is recorded only if the operator confirms it" {
  with_sorting_day(() => play("""
    > CHUTE 10 120
    ASK is 120 lb right for 10? After 1200 lb on 2026-04-15 it should be 900 to 1620. YES or NO
    > NO
    OK nothing was recorded; enter the animal again
    > YES
    ERR no question is open
    > CHUTE 11 1100
    ASK is 1100 lb right for 11? At 7 months old it should be 200 to 996. YES or NO
    > FIND 1?
      10 cow, born 2019-03-01, 1200 lb on 2026-04-15, nursing 11
      11 steer, born 2026-03-15, calf of 10
    OK 2 found
    > YES
    PEN north: 11 steer, 1100 lb, 10 to follow
    > YES
    ERR no question is open
    """))
}

test "a cow that was born small or large is still asked about a weight that no cow has" {
  birth_weight = each(35, 145)
  pounds = each(320, 2100, 9999)
  with_sorting_day(() => {
    set_up(["ADD 30 cow 2019-03-01 {birth_weight} 2019-03-01 SURE"])
    expect send("chute", "CHUTE 30 {pounds}").starts_with("ASK is {pounds} lb right for 30?")
    expect send("chute", "CHUTE 30 1200").starts_with("PEN north")
  })
}

test "a second trip at another weight is questioned, since it may be another animal" {
  with_sorting_day(() => {
    set_up(["CHUTE 21 800"])
    play("""
      > CHUTE 21 700
      ASK is 700 lb right for 21? It's already through at 800 lb, so it should be 760 to 840. YES or NO
      > CHUTE 22 700
      PEN light: 22 steer, 700 lb
      """)
  })
}

test "a new entry ends the open question, even if it's refused" {
  entry = each("CHUTE 22 800", "CHUTE 99 800", "CHUTE 22", "CHUTE 22 8oo")
  with_sorting_day(() => {
    set_up(["CHUTE 21 80"])
    _ = send("chute", entry)
    expect send("chute", "YES") == "ERR no question is open"
  })
}

test "a question belongs to its connection and its session" {
  with_sorting_day(() => {
    set_up(["CHUTE 21 80"])
    expect send("office", "YES") == "ERR no question is open"
    set_up(["CLOSE", "OPEN 2026-10-16"])
    expect send("chute", "YES") == "ERR no question is open"
  })
}

test "a question doesn't carry over to a new session on the same date" {
  (entry, answer) = each(("CHUTE 21 80", "YES"), ("CHUTE 2? 800", "PICK 21"))
  with_sorting_day(() => {
    set_up([entry, "CLOSE", "OPEN 2026-10-16", "CLOSE"])
    expect send("office", "OPEN 2026-10-15") == "OK opened 2026-10-15"
    expect send("chute", answer) == "ERR no question is open"
  })
}

type Day = yesterday | today | tomorrow

// The office's replies say when a new session has begun.
test "a question can be answered for just as long as its session can be resumed" (days: List<Day>) {
  (entry, answer) = each(("CHUTE 21 80", "YES"), ("CHUTE 2? 800", "PICK 21"), ("CHUTE 21 80", "NO"))
  with_sorting_day(() => {
    set_up([entry])
    var is_same_session = true
    for day in days {
      set_up(["CLOSE"])
      reply = send("office", "OPEN 2026-10-{14 + Int(day)}")
      expect reply.starts_with("OK")
      if not reply.starts_with("OK resumed") { is_same_session = false }
    }

    reply = send("chute", answer)
    if is_same_session {
      expect reply.starts_with(if answer == "NO" { "OK nothing was recorded" } else { "PEN" })
    } else {
      expect reply == "ERR no question is open"
    }
  })
}

test "an answer takes account of what happened while the question was open" {
  with_sorting_day(() => {
    set_up(["CHUTE 21 80"])
    expect send("office", "CHUTE 21 800") == "PEN heavy: 21 steer, 800 lb"
    expect send("chute", "YES").contains("already through at 800 lb")
    expect send("office", "HOLD 21 sick").ends_with("OK 21 is held for sick")
    expect send("chute", "YES") == "PEN rest: 21 steer, 80 lb, again (was 800 lb), hold on 21"
  })
}

test "a partial tag that fits one animal identifies it, unless that one is through" {
  with_sorting_day(() => play("""
    > CHUTE ?2 700
    PEN light: 22 steer, 700 lb
    > CHUTE *2 705
      22 steer, born 2025-09-01, through at 700 lb to light
    ASK which one? Showing 1 of 1 that fit *2. PICK tag, or NO
    > PICK 22
    PEN light: 22 steer, 705 lb, again (was 700 lb)
    > CHUTE 3? 700
    ERR no tag fits 3?
    > CHUTE 2 700
    ERR no animal has tag 2
    """))
}

test "the operator chooses among the animals that fit, and the likeliest are listed first" {
  with_sorting_day(() => {
    set_up(["CHUTE 11 500"])
    play("""
      > CHUTE ?? 500
        21 steer, born 2025-09-01
        22 steer, born 2025-09-01
        10 cow, born 2019-03-01, 1200 lb on 2026-04-15, nursing 11
        11 steer, born 2026-03-15, calf of 10, through at 500 lb to north
      ASK which one? Showing 4 of 4 that fit ??. PICK tag, or NO
      > CHUTE ?1 80
        21 steer, born 2025-09-01
        11 steer, born 2026-03-15, calf of 10, through at 500 lb to north
      ASK which one? Showing 2 of 2 that fit ?1. PICK tag, or NO
      > YES
      ERR usage: PICK tag, or NO
      > PICK 22
      ERR 22 doesn't fit ?1
      > PICK 21
      ASK is 80 lb right for 21? At 13 months old it should be 346 to 1776. YES or NO
      > PICK 11
      ERR usage: YES or NO
      > YES
      PEN light: 21 steer, 80 lb
      """)
  })
}

test "with a lost tag, ten animals are offered, and any other can be picked" {
  with_sorting_day(() => {
    for tag in 30..40 { set_up(["ADD {tag} steer 2025-09-01"]) }

    reply = send("chute", "CHUTE * 800")
    expect reply.lines().size == 11 and reply.contains("Showing 10 of 14")
    expect not reply.contains("39 steer")
    expect send("chute", "PICK 39") == "PEN heavy: 39 steer, 800 lb"
  })
}

test "leading zeros tell tags apart, and an animal born on the 31st isn't a month old on the 28th" {
  with_server(() => {
    set_up(["ADD 007 steer 2026-01-31", "ADD 7 steer 2026-01-28", "OPEN 2026-02-28"])
    set_up(["GOAL older KEEP months=1.."])
    play("""
      > CHUTE 007 100
      PEN rest: 007 steer, 100 lb
      > CHUTE 7 100
      PEN older: 7 steer, 100 lb
      > CHUTE 07 100
      ERR no animal has tag 07
      """)
  })
}
