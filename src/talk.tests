// Generated working days. A crew does whatever the server's replies say, and keeps its own account
// of where the cattle stand. That account uses none of the server's code.
import server/scenarios { power_loss, start }
import ./operator { send, set_up, with_server }

with scenarios

type Beast = ann | bea | cub | dot | eli

type Act =
  | run(Beast, is_heavy: Bool, confirms: Bool)
  | undo(Beast)
  | hold(Beast)
  | release(Beast)
  | wean(Beast)
  | pair(Beast, to_ann: Bool)
  | drop_first_goal
  | lose_power

type Crew {
  mothers: Map<Text, Text> = Map.of_pairs([("CUB", "ANN"), ("DOT", "ANN")]),
  held: Set<Text> = Set(),
  pens: Map<Text, Text> = Map(),
  weights: Map<Text, Int> = Map(),
  earlier: Map<Text, List<Standing>> = Map(),  // How each animal stood before each repeated entry.
}

data Standing { pen: Text, pounds: Int }

const sale_pens: List<Text> = ["big", "pairs", "steers"]

fn Beast.tag(self) -> Text { @name.upper_ascii() }

fn open_the_day() {
  set_up(["ADD ann cow 2018-03-01 1300 2026-05-01", "ADD bea cow 2019-03-01"])
  set_up(["ADD cub steer 2026-03-01", "ADD dot heifer 2026-03-01", "ADD eli steer 2025-09-01"])
  set_up(["PAIR cub ann", "PAIR dot ann", "OPEN 2026-10-15"])
  set_up(["GOAL big SALE lb=1200..", "GOAL steers SALE steer", "GOAL pairs SALE pair"])
  set_up(["GOAL cows KEEP cow"])
}

// Sends a line, makes the moves that the reply asks for, and returns the reply's last line.
fn Crew.say(edit self, line: Str) -> Text {
  reply = send("chute", line)
  for detail in reply.lines() {
    if detail.words().list()[..] is ["MOVE", tag, "from", from, "to", to] {
      // Nothing else may make the crew fetch an animal back out of a pen.
      expect line.starts_with("HOLD") or line.starts_with("PAIR") or line.starts_with("UNDO")
      expect @pens.get(tag) == from
      @pens[tag] = to
      for edit standing in @earlier.get_or_insert(tag, []) { standing.pen = to }

      set_up(["MOVED {tag} {to}"])
    }
  }

  reply.lines().last() else panic("every line gets a reply")
}

fn Crew.is_accepted(edit self, line: Str) -> Bool { @say(line).starts_with("OK") }

fn Crew.run(edit self, tag: Str, pounds: Int, confirms: Bool) {
  var verdict = @say("CHUTE {tag} {pounds}")
  if verdict.starts_with("ASK") {
    if not confirms { return }
    verdict = @say("YES")
  }

  ["PEN", pen, named, ..] = verdict.words().list()[..] else panic("no pen was named: {verdict}")
  expect named == tag
  if @pens.has(tag) {
    @earlier.get_or_insert(tag, []).push(Standing { pen: @pens[tag], pounds: @weights[tag] })
  }

  @pens[tag] = pen.trim_suffix(":")
  @weights[tag] = pounds
}

// The latest entry was some other animal, so this one is as it was before that.
fn Crew.undo(edit self, tag: Str) {
  if @earlier.get_or_insert(tag, []).pop() is some(standing) {
    @pens[tag] = standing.pen
    @weights[tag] = standing.pounds
    expect @say("UNDO {tag}") == "OK {tag} is through at {standing.pounds} lb to {standing.pen}"
  } else {
    _ = @pens.swap_remove(tag)
    expect @say("UNDO {tag}") == "OK {tag} isn't through"
  }
}

fn Crew.act(edit self, act: Act) {
  match act {
    :run(beast, is_heavy, confirms) =>
      @run(beast.tag(), if is_heavy { 1250 } else { 750 }, confirms)
    :undo(beast) => @undo(beast.tag())
    :hold(beast) => {
      expect @is_accepted("HOLD {beast.tag()} vet")
      @held.add(beast.tag())
    }
    :release(beast) => {
      expect @is_accepted("RELEASE {beast.tag()} vet") == @held.has(beast.tag())
      @held.swap_remove(beast.tag())
    }
    :wean(beast) => {
      expect @is_accepted("WEAN {beast.tag()}") == @mothers.has(beast.tag())
      _ = @mothers.swap_remove(beast.tag())
    }
    :pair(beast, to_ann) => {
      mother = if to_ann { "ANN" } else { "BEA" }
      if @is_accepted("PAIR {beast.tag()} {mother}") { @mothers[beast.tag()] = mother }
    }
    :drop_first_goal => _ = @say("DROP 1")
    :lose_power => {
      power_loss()
      start([])
      scenarios.close("chute")
      expect @say("OPEN 2026-10-15") == "OK resumed 2026-10-15"
    }
  }
}

fn Crew.check_pens(self) {
  for calf, mother in @mothers {
    if @pens.has(calf) and @pens.has(mother) { expect @pens[calf] == @pens[mother] }
  }

  for tag, pen in @pens { expect not (@held.has(tag) and sale_pens.has(pen)) }
}

fn Crew.check_report(self, report: Str) {
  missing = Beast.all.map(beast => beast.tag()).filter(tag => not @pens.has(tag))
  expect report.ends_with("closed: {@pens.size} through, {missing.size} missing, 0 to move")
  for tag in missing { expect report.contains("MISSING {tag} ") }

  for pen in sale_pens {
    tags = @pens.keys().filter(tag => @pens[tag] == pen)
    pounds = tags.sum(tag => @weights[tag])
    if tags.is_empty() {
      expect not report.contains("SALE {pen}:")
    } else {
      expect report.contains("SALE {pen}: {tags.size} head, {pounds} lb,")
    }
  }
}

test "in any order, pairs stay together, holds aren't sold and the report adds up" (
  acts: List<Act>,
) {
  with_server(() => {
    open_the_day()
    var crew = Crew {}
    for act in acts {
      crew.act(act)
      crew.check_pens()
    }

    crew.check_report(send("chute", "CLOSE"))
  })
}

const odd_words: List<Text> = [
  "ann",
  "cub",
  "*",
  "?",
  "big",
  "SALE",
  "cow",
  "0",
  "1",
  "9999",
  "-1",
  "99999999999999999999",
  "0000-01-01",
  "9999-12-31",
  "2026-10-15",
  "lb=..",
  "months=9223372036854775807..",
  "tag=",
  "é",
  `\`,
]

test "any command with any words gets one whole reply" (lines: List<(protocol.Verb, [u8; 3], u8)>) {
  with_server(() => {
    open_the_day()
    for (verb, picks, count) in lines {
      if verb is :quit { continue }
      words = picks[..count % 4].map(pick => odd_words[Int(pick) % odd_words.size])
      reply = send("chute", "{verb.name} {words.join(" ")}")
      last_lines = reply.lines().filter(line => not line.starts_with("  "))
      expect last_lines.size == 1 and not reply.contains("saved")
      expect last_lines[0].words().first() is some("OK" | "ERR" | "ASK" | "PEN")
    }
  })
}
