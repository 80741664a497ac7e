import server/scenarios
import ./operator { play, send, set_up, with_culling_day, with_sale_day, with_server }
import ./terms { Kind, Pounds }

with scenarios

test "an animal is found by its whole tag or a part of it, in any case" {
  with_server(() => play("""
    > ADD y101 cow 2019-03-02 1250 2026-04-20
    OK added Y101
    > add 101 Steer 2025-03-20
    OK added 101
    > FIND 101
      101 steer, born 2025-03-20
    OK 1 found
    > FIND y1?1
      Y101 cow, born 2019-03-02, 1250 lb on 2026-04-20
    OK 1 found
    > FIND *01
      101 steer, born 2025-03-20
      Y101 cow, born 2019-03-02, 1250 lb on 2026-04-20
    OK 2 found
    > FIND 10
    OK 0 found
    """))
}

test "FIND lists the moves that are owed in each family that it shows, once" {
  with_culling_day(() => {
    set_up(["ADD 9 cow 2019-03-01", "CHUTE 9 950", "HOLD 9 y"])
    set_up(["CHUTE 10 920", "CHUTE 11 500", "HOLD 10 x"])
    play("""
      > FIND 10
        10 cow, born 2019-03-01, nursing 11, held for x, through at 920 lb to culls
        MOVE 10 from culls to rest
        MOVE 11 from culls to rest
      OK 1 found
      > MOVED 10 rest
      OK 10 is in rest
      > FIND 1?
        10 cow, born 2019-03-01, nursing 11, held for x, through at 920 lb to rest
        11 steer, born 2026-03-15, calf of 10, through at 500 lb to culls
        MOVE 11 from culls to rest
      OK 2 found
      """)
    expect send("chute", "FIND *")
      .ends_with("culls\n  MOVE 11 from culls to rest\n  MOVE 9 from culls to rest\nOK 3 found")
  })
}

test "a record that can't be right is refused" {
  with_server(() => play("""
    > ADD 1 cow 2026-10-16
    OK added 1
    > ADD 1 bull 2020-01-01
    ERR tag 1 is in use
    > ADD 2 cow 2026-10-17
    ERR 2026-10-17 is in the future
    > ADD 2 cow 2020-01-01 900 2027-01-01
    ERR 2027-01-01 is in the future
    > ADD 2 cow 2020-01-01 900 2019-12-31
    ERR it can't have been weighed before it was born
    > ADD 2? cow 2020-01-01
    ERR expected a whole tag, of up to 20 letters, digits and hyphens
    > ADD 2 goat 2020-01-01
    ERR expected cow, heifer, bull or steer
    > ADD 2 cow 2020-02-30
    ERR expected a date such as 2026-10-15
    > ADD 2 cow 2020-01-01 0 2026-01-01
    ERR expected a weight in whole pounds, from 1 to 9999
    > ADD 2 cow
    ERR usage: ADD tag cow|heifer|bull|steer born [pounds date [SURE]]
    """))
}

test "ADD refuses a weighing that's unlikely for the age" {
  with_sale_day(() => play("""
    > ADD 101 cow 2019-03-02 125 2026-04-20
    ERR 125 lb is unlikely for 101. At 85 months old it should be 700 to 2000. If it's right, end the line with SURE
    > FIND 101
    OK 0 found
    > ADD 101 cow 2019-03-02 699 2026-04-20
    ERR 699 lb is unlikely for 101. At 85 months old it should be 700 to 2000. If it's right, end the line with SURE
    > ADD 101 cow 2019-03-02 2001 2026-04-20
    ERR 2001 lb is unlikely for 101. At 85 months old it should be 700 to 2000. If it's right, end the line with SURE
    > ADD 101 cow 2019-03-02 700 2026-04-20
    OK added 101
    > ADD 101 cow 2019-03-02 125 2026-04-20
    ERR tag 101 is in use
    > ADD 101 cow 2019-03-02 125 2026-04-20 SURE
    ERR tag 101 is in use
    """))
}

test "SURE confirms a weighing, and ADD leaves an open question alone" {
  with_sale_day(() => {
    expect send("chute", "CHUTE 21 80").starts_with("ASK")
    play("""
      > ADD 12 heifer 2026-03-15 35 2026-03-15
      ERR 35 lb is unlikely for 12. At 0 months old it should be 40 to 140. If it's right, end the line with SURE
      > ADD 12 heifer 2026-03-15 35 2026-03-15 SURE
      OK added 12
      > YES
      PEN steers: 21 steer, 80 lb
      > ADD 13 heifer 2026-03-15 SURE
      ERR usage: ADD tag cow|heifer|bull|steer born [pounds date [SURE]]
      > ADD 13 heifer 2026-03-15 35 2026-03-15 YES
      ERR usage: ADD tag cow|heifer|bull|steer born [pounds date [SURE]]
      > FIND 13
      OK 0 found
      """)
  })
}

test "every other refusal of ADD comes before an unlikely weight's, and SURE lifts none" {
  word = each("", " SURE")
  with_sale_day(() => play("""
    > ADD 2 cow 2020-01-01 1 2019-12-31{word}
    ERR it can't have been weighed before it was born
    > ADD 2 cow 2020-01-01 1 2027-01-01{word}
    ERR 2027-01-01 is in the future
    > ADD 2 cow 2020-01-01 1 2026-10-16{word}
    ERR 2 has a record dated 2026-10-16, which is after the session
    > ADD 2 cow 2020-01-01 10000 2026-01-01{word}
    ERR expected a weight in whole pounds, from 1 to 9999
    """))
}

test "ADD refuses just the weights that the chute asks about, and takes any with SURE" (
  kind: Kind,
  days_old: u16,
  pounds: Pounds,
) {
  date = time.Date { year: 2026, month: 4, day: 20 }
  born = date.plus_days(-Int(days_old)) else panic("that's a date")
  with_server(() => {
    set_up(["ADD 1 {kind.name} {born}", "OPEN {date}"])
    (_, range) = send("chute", "CHUTE 1 {pounds}").cut('?')
    set_up(["REMOVE 1", "CLOSE", "OPEN 2026-10-15"])

    line = "ADD 1 {kind.name} {born} {pounds} {date}"
    if range is some(asked) {
      expect send("chute", line)
        == "ERR {pounds} lb is unlikely for 1.{asked.trim_suffix("YES or NO")}If it's right, end the line with SURE"
    } else {
      set_up([line, "REMOVE 1"])
    }

    expect send("chute", "{line} sure") == "OK added 1"
    expect send("chute", "FIND 1").contains(", {pounds} lb on {date}")
  })
}

test "calves are paired with their mother, and weaned one at a time" {
  with_server(() => {
    set_up(["ADD 1 heifer 2024-03-01", "ADD 2 bull 2026-04-01", "ADD 3 heifer 2026-04-01"])
    play("""
      > PAIR 2 1
      OK 2 is the calf of 1
      > PAIR 2 1
      OK 2 is the calf of 1
      > PAIR 3 1
      OK 3 is the calf of 1
      > FIND *
        1 cow, born 2024-03-01, nursing 2 and 3
        2 bull, born 2026-04-01, calf of 1
        3 heifer, born 2026-04-01, calf of 1
      OK 3 found
      > REMOVE 1
      ERR 1 is nursing a calf; WEAN that first
      > REMOVE 2
      ERR 2 is unweaned; WEAN it first
      > WEAN 1
      ERR 1 isn't an unweaned calf
      > WEAN 2
      OK weaned 2
      > REMOVE 2
      OK removed 2
      > FIND *
        1 cow, born 2024-03-01, nursing 3
        3 heifer, born 2026-04-01, calf of 1
      OK 2 found
      """)
  })
}

test "a pair that can't be is refused" {
  with_server(() => {
    set_up(["ADD old cow 2015-03-01", "ADD cow cow 2020-03-01", "ADD bull bull 2020-03-01"])
    set_up(["ADD calf heifer 2026-03-01", "ADD baby bull 2026-09-01", "PAIR calf cow"])
    play("""
      > PAIR baby bull
      ERR BULL can't be the mother of BABY
      > PAIR old cow
      ERR COW can't be the mother of OLD
      > PAIR old old
      ERR OLD can't be the mother of OLD
      > PAIR baby calf
      ERR CALF is unweaned; WEAN it first
      > PAIR calf old
      ERR CALF is unweaned; WEAN it first
      > PAIR cow old
      ERR COW is nursing a calf; WEAN that first
      > PAIR baby nobody
      ERR no animal has tag NOBODY
      """)
  })
}

test "a heifer calf isn't made a cow by a mistyped PAIR" {
  with_culling_day(() => {
    set_up(["ADD 12 heifer 2025-03-15", "ADD 13 steer 2026-03-14", "ADD 14 steer 2026-03-15"])
    play("""
      > PAIR 13 12
      ERR 12 can't be the mother of 13
      > FIND 12
        12 heifer, born 2025-03-15
      OK 1 found
      > PAIR 14 12
      OK 14 is the calf of 12
      """)
  })
}

test "a mother is twelve whole months older than her calf, however old that is" {
  (mother, calf, reply) = each(
    ("2026-03-14", "2026-03-15", "ERR 1 can't be the mother of 2"),
    ("2024-02-29", "2025-02-28", "ERR 1 can't be the mother of 2"),
    ("2024-02-29", "2025-03-01", "OK 2 is the calf of 1"),
    ("2015-03-01", "2016-03-01", "OK 2 is the calf of 1"),
  )
  kind = each("cow", "heifer")
  with_server(() => {
    set_up(["ADD 1 {kind} {mother}", "ADD 2 bull {calf}"])
    expect send("chute", "PAIR 2 1") == reply
  })
}

test "a cow nurses up to eight calves" {
  with_server(() => {
    set_up(["ADD cow cow 2020-03-01", "ADD 9 bull 2026-03-01"])
    for calf in 1..=8 { set_up(["ADD {calf} bull 2026-03-01", "PAIR {calf} cow"]) }

    expect send("chute", "PAIR 9 cow") == "ERR COW can't nurse any more calves"
  })
}

test "one session is open at a time, and only the last can be resumed" {
  with_server(() => {
    set_up(["OPEN 2026-10-14", "GOAL north KEEP"])
    play("""
      > OPEN 2026-10-15
      ERR the session of 2026-10-14 is still open; CLOSE it first
      """)
    set_up(["CLOSE"])
    play("""
      > GOALS
      ERR no session is open
      > OPEN 2026-10-14
      OK resumed 2026-10-14
      > GOALS
        1: north KEEP
      OK any other animal goes to rest
      """)
    set_up(["CLOSE"])
    play("""
      > OPEN 2026-10-15
      OK opened 2026-10-15
      > GOALS
      OK any other animal goes to rest
      """)
  })
}

test "a session isn't dated in the future, or before a record" {
  with_server(() => play("""
    > ADD 1 cow 2020-03-01 1200 2026-04-01
    OK added 1
    > OPEN 2062-10-15
    ERR 2062-10-15 is in the future
    > OPEN 2025-10-15
    ERR 1 has a record dated 2026-04-01, which is after the session
    > OPEN 2026-04-01
    OK opened 2026-04-01
    > ADD 2 bull 2026-04-02
    ERR 2 has a record dated 2026-04-02, which is after the session
    """))
}
