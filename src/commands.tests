import server/scenarios
import ./operator { play, with_server }

with scenarios

test "an animal is found by its whole tag or a part of it, in any case" {
  with_server(() => play("""
    > ADD y101 cow 2019-03-02 1250 2026-04-20
    OK added Y101
    > add 101 Steer 2025-03-20
    OK added 101
    > FIND 101
      101 steer, born 2025-03-20
    OK 1 found
    > FIND y1?1
      Y101 cow, born 2019-03-02, 1250 lb on 2026-04-20
    OK 1 found
    > FIND *01
      101 steer, born 2025-03-20
      Y101 cow, born 2019-03-02, 1250 lb on 2026-04-20
    OK 2 found
    > FIND 10
    OK 0 found
    """))
}

test "a record that can't be right is refused" {
  with_server(() => play("""
    > ADD 1 cow 2026-10-16
    OK added 1
    > ADD 1 bull 2020-01-01
    ERR tag 1 is in use
    > ADD 2 cow 2026-10-17
    ERR 2026-10-17 is in the future
    > ADD 2 cow 2020-01-01 900 2027-01-01
    ERR 2027-01-01 is in the future
    > ADD 2 cow 2020-01-01 900 2019-12-31
    ERR it can't have been weighed before it was born
    > ADD 2? cow 2020-01-01
    ERR expected a whole tag, of up to 20 letters, digits and hyphens
    > ADD 2 goat 2020-01-01
    ERR expected cow, heifer, bull or steer
    > ADD 2 cow 2020-02-30
    ERR expected a date such as 2026-10-15
    > ADD 2 cow 2020-01-01 0 2026-01-01
    ERR expected a weight in whole pounds, from 1 to 9999
    > ADD 2 cow
    ERR usage: ADD tag cow|heifer|bull|steer born [pounds date]
    """))
}
