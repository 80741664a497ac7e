import time
import server/scenarios
import ./operator { play, send, set_up, with_server }
import ./protocol

with scenarios

fn goal(line: Str) -> Goal {
  :command(:goal(parsed)) = protocol.parse("GOAL {line}") else panic("that's a goal")
  parsed
}

fn subject(kind: Kind, pounds: Pounds?) -> Subject {
  animal = Animal { tag: "Y12", kind, born: time.Date { year: 2026, month: 3, day: 1 } }
  Subject { animal, pounds, months: 7, is_pair: false, is_held: false }
}

test "a goal suits an animal that meets all of its conditions" {
  steer = subject(:steer, 600)
  for conditions in ["", "bull,steer", "lb=600..600", "lb=..600 months=7..", "tag=y* single"] {
    expect goal("a sale {conditions}").suits(steer)
  }

  for conditions in ["cow", "steer lb=601..", "lb=..599", "months=..6", "tag=y?", "pair"] {
    expect not goal("a sale {conditions}").suits(steer)
  }
}

expect not goal("a sale lb=..900").suits(subject(:cow, none))

test "the first goal that suits decides, and the rest pen takes what's left" {
  goals = [goal("heavy sale steer lb=600.."), goal("light keep steer")]
  expect choose_pen(goals, subject(:steer, 600)).name == "heavy"
  expect choose_pen(goals, subject(:steer, 599)).name == "light"
  expect choose_pen(goals, subject(:heifer, 600)) == rest
}

test "goals are added, listed and dropped" {
  with_server(() => play("""
    > GOAL heavy SALE steer
    ERR no session is open
    > OPEN 2026-10-15
    OK opened 2026-10-15
    > GOAL Heavy SALE steer,bull lb=600.. months=6..12 tag=y* single
    OK goal 1
    > GOAL pairs KEEP pair lb=..1500
    OK goal 2
    > GOAL pairs KEEP pair lb=..1500
    OK goal 2
    > GOALS
      1: heavy SALE steer,bull lb=600.. months=6..12 tag=Y* single
      2: pairs KEEP pair lb=..1500
    OK any other animal goes to rest
    > DROP 3
    ERR there's no goal 3
    > DROP 0
    ERR there's no goal 0
    > DROP 1
    OK dropped heavy SALE steer,bull lb=600.. months=6..12 tag=Y* single
    > GOALS
      1: pairs KEEP pair lb=..1500
    OK any other animal goes to rest
    """))
}

test "a goal that's malformed, or gives a pen a second use, is refused" {
  with_server(() => play("""
    > OPEN 2026-10-15
    OK opened 2026-10-15
    > GOAL north KEEP cow
    OK goal 1
    > GOAL NORTH SALE steer
    ERR north is a KEEP pen
    > GOAL rest SALE
    ERR rest is a KEEP pen
    > GOAL south steer
    ERR expected SALE or KEEP
    > GOAL south SALE lb=700..600
    ERR expected a range such as 500..650, 500.. or ..650
    > GOAL south SALE steer bull
    ERR expected each condition once, with kinds joined as in steer,bull
    > GOAL south SALE pair single
    ERR expected each condition once, with kinds joined as in steer,bull
    > GOAL south SALE red
    ERR expected kinds such as steer,bull, or lb=, months=, tag=, pair or single
    """))
}

test "a session takes up to 100 goals" {
  with_server(() => {
    set_up(["OPEN 2026-10-15"])
    for number in 1..=100 { set_up(["GOAL pen-{number} SALE"]) }

    expect send("chute", "GOAL more SALE") == "ERR there's no room for another goal"
  })
}

test "no weaning goal is added while a rest-calves from before weaning pens has another use" {
  weaning = goal("steers sale wean")
  for_sale = Pen { name: "rest-calves", use: :sale }
  expect check_can_add([], [for_sale], weaning) fails Refusal.other_use(_)
  expect check_can_add([goal("rest-calves keep")], [], weaning) fails Refusal.other_weaning_use(_)
  check_can_add([], [for_sale], goal("steers sale"))
}
