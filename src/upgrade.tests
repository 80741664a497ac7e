// Records that were saved before there were serial numbers, or a note of what chose a pen.
import ./refusal { Refusal }
import ./serverless { say, say_all, state_after }
import ./state { State, save_as_before_serials, save_as_pair }

fn saved_after(lines: [Text]) -> State {
  var state = state_after([
    "ADD 20 cow 2013-03-01",
    "ADD 21 heifer 2026-04-01",
    "PAIR 21 20",
    "OPEN 2026-10-15",
    "GOAL heifers KEEP wean heifer lb=400..",
    "GOAL north KEEP cow lb=1000..",
    "GOAL culls SALE cow",
  ])
  say_all(edit state, lines)
  save_as_before_serials(edit state)
  state
}

test "a saved pair is called back from the sale, unless a PUT chose that pen" {
  (line, pen) = each(("MOVED 21 culls", "north"), ("PUT 21 culls", "culls"))
  var state = saved_after(["CHUTE 21 399", line])
  expect say(edit state, "CHUTE 20 1200").contains("PEN {pen}:")
}

test "a saved PUT pins the cow, and comes back if her trip had overruled it" {
  is_overruled = each(false, true)
  lines: List<Text> = ["CHUTE 20 900", "PUT 20 sick", "CHUTE 20 905"]
  var state = saved_after(lines[..if is_overruled { 3 } else { 2 }])
  if is_overruled {
    say_all(edit state, ["CHUTE 21 399", "CHUTE 21 400", "UNDO 21", "UNDO 21", "UNDO 20"])
  }

  expect say(edit state, "CHUTE 21 399") == "PEN sick: 21 heifer, 399 lb, with 20"
}

test "a saved weaning is taken back, unless the mother has since been replaced" {
  is_replaced = each(false, true)
  var state = saved_after(["CHUTE 21 450"])
  if is_replaced { say_all(edit state, ["REMOVE 20", "ADD 20 cow 2013-03-01"]) }
  _ = say(edit state, "UNDO 21")
  expect say(edit state, "FIND 21").contains("calf of 20") == not is_replaced
}

test "a heifer that already had the mother's tag is paired, and called out of the weaning pen" {
  var state =
    saved_after(["CHUTE 21 450", "REMOVE 20", "ADD 20 heifer 2024-03-01", "CHUTE 20 1000"])
  expect say(edit state, "UNDO 21") == "  MOVE 20 from heifers to north\nOK 21 isn't through"
}

test "a saved pair whose mother is too young stays, but UNDO doesn't pair them once it's weaned" {
  var state = state_after(["ADD 30 cow 2026-03-14", "ADD 31 steer 2026-03-15"])
  save_as_pair(edit state, "31", "30")
  save_as_before_serials(edit state)
  expect say(edit state, "PAIR 31 30") == "OK 31 is the calf of 30"
  say_all(edit state, ["OPEN 2026-10-15", "GOAL young KEEP wean", "CHUTE 31 500", "UNDO 31"])
  expect say(edit state, "FIND 31") == "  31 steer, born 2026-03-15\nOK 1 found"
  expect say(edit state, "PAIR 31 30") fails Refusal.not_a_mother("30", "31")
}
