// Generated working days. A crew does what the server's replies say, sooner or later, and keeps its
// own account of where the cattle stand. That account uses none of the server's code.
import time
import server/scenarios { move_clock }
import ./operator { restart, send, set_up, with_server }

with scenarios

table Beast | record: Str {
  ann       | "cow 2018-03-01"
  bea       | "cow 2019-03-01"
  cub       | "steer 2026-03-01"
  dot       | "heifer 2026-03-01"
  eli       | "steer 2025-09-01"
}

type Gate = big | steers | pairs | cows | rest

table Condition | words: Str {
  heavy         | "lb=1200.."
  steer         | "steer"
  pair          | "pair"
  cow           | "cow"
  anything      | ""
}

data Goal { gate: Gate, is_sale: Bool, condition: Condition }

const first_goals: List<Goal> = [
  Goal { gate: :big, is_sale: true, condition: :heavy },
  Goal { gate: :steers, is_sale: true, condition: :steer },
  Goal { gate: :pairs, is_sale: true, condition: :pair },
  Goal { gate: :cows, is_sale: false, condition: :cow },
]

type Act =
  | run(Beast, is_heavy: Bool, confirms: Bool)
  | undo(Beast)
  | put(Beast, Gate)
  | hold(Beast)
  | release(Beast)
  | wean(Beast)
  | pair(Beast, to_ann: Bool)
  | drop_first_goal
  | lose_power

// What happens between entries on a less orderly day.
type Event =
  | move(Beast)
  | move_all
  | set_prompt(Bool)
  | new_goal(Goal, drops_others: Bool)
  | rename_and_undo(is_held: Bool)  // The pen that the animal has just left gets the other use.
  | close
  | ship(Gate?)  // If none is named, it's the pen that the animal has just gone to.
  | hold_and_ship
  | next_day

// How much of a tag could be read.
type Sight = whole | all_but_first | first_letter | last_letter | nothing

// Every round has an entry, so that the pens fill.
data Round { beast: Beast, sight: Sight, is_heavy: Bool, event: Event?, act: Act? }

// What has come of a family's latest PUT. The crew doesn't work out which pen an UNDO goes back to.
type Eye = chose_pen | overruled | unsure

type Crew {
  is_prompt: Bool = true,  // It makes each move as soon as it's told to.
  date: time.Date = time.Date { year: 2026, month: 10, day: 15 },
  is_open: Bool = true,
  shipped: Set<Text> = Set(),
  goals: List<Goal> = first_goals,
  // Whether each pen is a sale pen, while it has a goal or an animal.
  is_sale: Map<Text, Bool> = Map.of(first_goals, goal => (copy goal.gate.name, goal.is_sale)),
  mothers: Map<Text, Text> = Map.of_pairs([("CUB", "ANN"), ("DOT", "ANN")]),
  held: Set<Text> = Set(),
  pens: Map<Text, Text> = Map(),
  owed: Map<Text, Text> = Map(),  // Where each animal still has to be moved to.
  eyes: Map<Text, Eye> = Map(),   // For each animal whose family has been PUT today.
  weights: Map<Text, Int> = Map(),
  last_weights: Map<Text, Int> = Map.of_pairs([("ANN", 1300)]),
  earlier: Map<Text, List<Standing>> = Map(),  // How each animal stood before each repeated entry.
}

data Standing { pen: Text, was_sale: Bool, pounds: Int }

fn Beast.tag(self) -> Text { @name.upper_ascii() }

fn use_word(is_sale: Bool) -> Str {
  if is_sale { "SALE" } else { "KEEP" }
}

fn Goal.line(self) -> Text { "GOAL {@gate.name} {use_word(@is_sale)} {@condition.words}" }

fn open_the_day() {
  set_up(["ADD ann {Beast.ann.record} 1300 2026-05-01"])
  for beast in Beast.all[1..] { set_up(["ADD {beast.name} {beast.record}"]) }

  set_up(["PAIR cub ann", "PAIR dot ann", "OPEN 2026-10-15"])
  for goal in first_goals { set_up([goal.line()]) }
}

fn Crew.herd(self) -> List<Text> {
  Beast.all.map(beast => beast.tag()).filter(tag => not @shipped.has(tag))
}

fn Crew.head(self, tag: Str) -> Text { @mothers.get(tag) else tag }

fn Crew.family(self, tag: Str) -> List<Text> { @herd().filter(other => @head(other) == @head(tag)) }

// Returns none for an animal that isn't through.
fn Crew.belongs_in(self, tag: Str) -> Text? { @owed.get(tag) else @pens.get(tag) }

fn Crew.is_sale_pen(self, pen: Str) -> Bool { pen != "rest" and @is_sale[pen] }

fn Crew.goals_choose(self, tag: Str) -> Text {
  family = @family(tag)
  head = @head(tag)
  is_held = family.any(member => @held.has(member))
  chosen = @goals.first_where(goal => {
    not (goal.is_sale and is_held) and match goal.condition {
      :heavy => (@weights.get(head) else @last_weights.get(head)) is some(pounds) and pounds >= 1200
      :steer => head is "CUB" | "ELI"
      :pair => family.size > 1
      :cow => head is "ANN" | "BEA"
      :anything => true
    }
  })

  chosen?.gate.name else "rest"
}

// Returns where the MOVE lines of a reply send each animal.
fn Crew.moves_in(self, reply: Str) -> Map<Text, Text> {
  var moves = Map<Text, Text>()
  for detail in reply.lines() {
    if detail.words().list()[..] is ["MOVE", tag, "from", from, "to", to] {
      expect @pens.get(tag) == from and to != from and not moves.has(tag)
      moves[tag] = to
    }
  }

  moves
}

fn last_line(reply: Str) -> Text { reply.lines().last() else panic("every line gets a reply") }

// Sends a line, and returns the reply's last line. It mustn't make the crew fetch an animal back
// out of a pen.
fn Crew.say(self, line: Str) -> Text {
  reply = send("chute", line)
  for tag, to in @moves_in(reply) { expect @owed.get(tag) == to }

  last_line(reply)
}

// Notes the moves in a reply that lists all that are owed in the family of `tag`.
fn Crew.note_moves(edit self, tag: Str, reply: Str) {
  family = @family(tag)
  @owed.retain((other, _) => not family.has(other))
  for moved, to in @moves_in(reply) {
    expect family.has(moved)
    @owed[moved] = to
  }
}

fn Crew.move(edit self, tag: Str) {
  to = @belongs_in(tag) else return
  expect @say("MOVED {tag} {to}") == "OK {tag} is in {to}"
  @stand_in(tag, to)
}

fn Crew.stand_in(edit self, tag: Str, pen: Str) {
  _ = @owed.swap_remove(tag)
  @pens[tag] = pen
  is_sale = @is_sale_pen(pen)
  for edit standing in @earlier.get_or_insert(tag, []) {
    standing.pen = pen
    standing.was_sale = is_sale
  }
}

// The rest of the family has to join the animal.
fn Crew.put(edit self, tag: Str, pen: Str) {
  is_sale = @is_sale.get(pen) else false
  is_held = @family(tag).any(member => @held.has(member))
  reply = send("chute", "PUT {tag} {pen}")
  if not @pens.has(tag) or (is_sale and is_held) {
    expect reply.ends_with(if @pens.has(tag) { "RELEASE it first" } else { "isn't through" })
    return
  }

  expect last_line(reply) == "OK {tag} is in {pen}, a {use_word(is_sale)} pen"
  @is_sale[pen] = is_sale
  @stand_in(tag, pen)
  @note_moves(tag, reply)
  for member in @family(tag) {
    expect (@belongs_in(member) else pen) == pen
    @eyes[member] = :chose_pen
  }
}

fn Crew.note_eye(edit self, tag: Str, eye: Eye) {
  for member in @family(tag) {
    if @eyes.has(member) { @eyes[member] = eye }
  }
}

fn Crew.move_all(edit self) {
  for tag in @owed.keys() { @move(tag) }
}

fn Crew.is_accepted(self, line: Str) -> Bool { @say(line).starts_with("OK") }

fn Crew.resume(edit self) {
  if not @is_open { expect @say("OPEN {@date}") == "OK resumed {@date}" }
  @is_open = true
}

fn Crew.close(edit self) {
  @is_open = false
  @check_report(send("chute", "CLOSE"))
}

// An animal that was shipped is bought back first.
fn Crew.fetch(edit self, beast: Beast) -> Text {
  if @shipped.swap_remove(beast.tag()) { set_up(["ADD {beast.name} {beast.record}"]) }
  beast.tag()
}

// Enters what could be read of the tag, and picks the animal if that's asked for. Returns the last
// reply.
fn Crew.enter(self, tag: Str, sight: Sight, pounds: Int) -> Text {
  (reading, fits) = match sight {
    :whole => return send("chute", "CHUTE {tag} {pounds}")
    :all_but_first => ("?{tag[1..]}", @herd().filter(other => other[1..] == tag[1..]))
    :first_letter => ("*{tag[..1]}*", @herd().filter(other => other.contains(tag[..1])))
    :last_letter => ("*{tag[2..]}*", @herd().filter(other => other.contains(tag[2..])))
    :nothing => ("???", @herd())
  }

  reply = send("chute", "CHUTE {reading} {pounds}")
  if fits.size == 1 and not @pens.has(tag) { return reply }

  expect last_line(reply).starts_with("ASK which one? Showing {fits.size} of {fits.size} ")
  for other in fits { expect reply.contains("  {other} ") }

  send("chute", "PICK {tag}")
}

fn Crew.run(edit self, beast: Beast, sight: Sight, is_heavy: Bool, confirms: Bool) {
  @resume()
  tag = @fetch(beast)
  pounds = if is_heavy { 1250 } else { 750 }
  var reply = @enter(tag, sight, pounds)

  // Nothing gains or loses 500 lb in a day.
  if @weights.get(tag) is some(earlier) { expect reply.starts_with("ASK") == (earlier != pounds) }
  if reply.starts_with("ASK") {
    expect reply.starts_with("ASK is {pounds} lb right for {tag}?")
    if not confirms { return }
    reply = send("chute", "YES")
  }

  verdict = last_line(reply)
  ["PEN", pen, named, ..] = verdict.words().list()[..] else panic("no pen was named: {verdict}")
  expect named == tag
  if @pens.has(tag) {
    standing = Standing {
      pen: @pens[tag],
      was_sale: @is_sale_pen(@pens[tag]),
      pounds: @weights[tag],
    }

    @earlier.get_or_insert(tag, []).push(standing)
  }

  @weights[tag] = pounds
  others = @family(tag).filter(other => other != tag)
  company_pens = others.filter_map(other => @belongs_in(other))
  var expected = company_pens.first() else @goals_choose(tag)
  if company_pens.is_empty() {
    @note_eye(tag, :overruled)
  } else if tag == @head(tag) and @is_sale_pen(expected) {
    // A mother sorts a family that's for sale afresh, unless a PUT chose the pen.
    eye = @eyes.get(tag) else Eye.overruled
    if eye is :overruled or (eye is :unsure and pen != "{expected}:") {
      expected = @goals_choose(tag)
    }
  }

  expect pen == "{expected}:"
  @pens[tag] = expected
  @note_moves(tag, reply)
  for member in @family(tag) { expect (@belongs_in(member) else expected) == expected }

  @forget_unused_pens()
}

// The latest entry was some other animal, so this one is as it was before that.
fn Crew.undo(edit self, tag: Str) {
  @resume()
  @note_eye(tag, :unsure)
  if @earlier.get_or_insert(tag, []).pop() is some(standing) {
    @pens[tag] = standing.pen
    @weights[tag] = standing.pounds
    reply = send("chute", "UNDO {tag}")
    expect last_line(reply) == "OK {tag} is through at {standing.pounds} lb to {standing.pen}"
    @note_moves(tag, reply)

    // A pen that was empty is in use again. The crew doesn't track what the family's pen was.
    _ = @is_sale.get_or_insert(standing.pen, standing.was_sale)
    if @owed.get(tag) is some(to) and not @is_sale.has(to) {
      @is_sale[to] = send("chute", "REPORT").contains("SALE {to}:")
    }
  } else {
    _ = @pens.swap_remove(tag)
    _ = @weights.swap_remove(tag)
    reply = send("chute", "UNDO {tag}")
    expect last_line(reply) == "OK {tag} isn't through"
    @note_moves(tag, reply)
  }
}

fn Crew.add_goal(edit self, goal: Goal) {
  @resume()
  pen = goal.gate.name
  reply = @say(goal.line())
  if (pen == "rest" or @is_sale.has(pen)) and @is_sale_pen(pen) != goal.is_sale {
    expect reply == "ERR {pen} is a {use_word(not goal.is_sale)} pen"
  } else {
    expect reply == "OK goal {(@goals.find(goal) else @goals.size) + 1}"
    @goals.push_unique(goal)
    @is_sale[pen] = goal.is_sale
  }
}

fn Crew.drop_goal(edit self, at: Size) {
  @resume()
  expect @is_accepted("DROP {at + 1}") == (at < @goals.size)
  if at < @goals.size { _ = @goals.remove(at) }
  @forget_unused_pens()
}

fn Crew.forget_unused_pens(edit self) {
  in_use = @goals.map(goal => copy goal.gate.name) + @pens.values() + @owed.values()
  @is_sale.retain((pen, _) => in_use.has(pen))
}

// Tries to give the other use to the pen that the animal was in before its latest entry.
fn Crew.rename(edit self, tag: Str) {
  standing = @earlier.get_or_insert(tag, []).last() else return
  gate = Gate.from_name(standing.pen) else panic("no goal named that pen")
  for at in reverse 0..@goals.size {
    if @goals[at].gate == gate { @drop_goal(at) }
  }

  @add_goal(Goal { gate, is_sale: not standing.was_sale, condition: :anything })
}

// Whatever stands in the pen goes on the truck.
fn Crew.ship(edit self, pen: Str) {
  @close()
  load = @pens.keys().filter(tag => @pens[tag] == pen)
  is_safe = load.all(tag => @family(tag).all(member => load.has(member) and not @held.has(member)))
  is_settled = not @owed.any((tag, to) => to == pen or load.has(tag))
  reply = @say("SHIP {pen}")
  if load.is_empty() or not (@is_sale_pen(pen) and is_safe and is_settled) {
    expect reply.starts_with("ERR") and not reply.contains("saved")
    return
  }

  expect reply == "OK shipped {pen}: {load.size} head, {load.sum(tag => @weights[tag])} lb"
  for tag in load {
    @shipped.add(tag)
    _ = @mothers.swap_remove(tag)
    _ = @pens.swap_remove(tag)
    _ = @weights.swap_remove(tag)
    _ = @last_weights.swap_remove(tag)
    _ = @earlier.swap_remove(tag)
    _ = @eyes.swap_remove(tag)
  }
}

fn Crew.next_day(edit self) {
  @close()
  move_clock(24h)
  tomorrow = @date.plus_days(1) else panic("that's a date")
  if not @owed.is_empty() {
    expect @say("OPEN {tomorrow}").contains("still has to be MOVED")
    @check()
    @move_all()
  }

  var reply = @say("OPEN {tomorrow}")
  if @pens.values().filter(pen => @is_sale_pen(pen)).min() is some(pen) {
    expect reply == "ERR {pen} hasn't been shipped; SHIP it, or OPEN {tomorrow} UNSOLD"
    @check()
    reply = @say("OPEN {tomorrow} UNSOLD")
  }

  expect reply == "OK opened {tomorrow}"
  for tag, pounds in @weights {
    expect send("chute", "FIND {tag}").contains(", {pounds} lb on {@date}")
    @last_weights[tag] = pounds
  }

  @date = tomorrow
  @is_open = true
  @pens.clear()
  @weights.clear()
  @earlier.clear()
  @eyes.clear()
  @goals.clear()
  @forget_unused_pens()
  for goal in first_goals { @add_goal(goal) }
}

fn Crew.act(edit self, act: Act) {
  match act {
    :run(beast, is_heavy, confirms) => @run(beast, :whole, is_heavy, confirms)
    :undo(beast) => {
      tag = @fetch(beast)
      @undo(tag)
    }
    :put(beast, gate) => {
      tag = @fetch(beast)
      @put(tag, gate.name)
    }
    :hold(beast) => {
      tag = @fetch(beast)
      pens = @family(tag).filter_map(member => @belongs_in(member))
      if pens.any(pen => @is_sale_pen(pen)) { @note_eye(tag, :overruled) }
      reply = send("chute", "HOLD {tag} vet")
      expect last_line(reply).starts_with("OK")
      @held.add(tag)
      @note_moves(tag, reply)
    }
    :release(beast) => {
      expect @is_accepted("RELEASE {beast.tag()} vet") == @held.has(beast.tag())
      @held.swap_remove(beast.tag())
    }
    :wean(beast) => {
      expect @is_accepted("WEAN {beast.tag()}") == @mothers.has(beast.tag())
      _ = @mothers.swap_remove(beast.tag())
    }
    :pair(beast, to_ann) => {
      mother = if to_ann { "ANN" } else { "BEA" }
      reply = send("chute", "PAIR {beast.tag()} {mother}")
      if not reply.starts_with("ERR") {
        is_new = @mothers.get(beast.tag()) != mother
        @mothers[beast.tag()] = mother
        if is_new { @note_eye(mother, :overruled) }
        @note_moves(mother, reply)
      }
    }
    :drop_first_goal => @drop_goal(0)
    :lose_power => {
      restart()
      expect @say("OPEN {@date}") == "OK resumed {@date}"
      @is_open = true
    }
  }

  if @is_prompt { @move_all() }
  @forget_unused_pens()
}

// `latest` is the animal that was entered last.
fn Crew.meet(edit self, event: Event, latest: Beast) {
  match event {
    :move(beast) => @move(beast.tag())
    :move_all => @move_all()
    :set_prompt(is_prompt) => @is_prompt = is_prompt
    :new_goal(goal, drops_others) => {
      while drops_others and not @goals.is_empty() { @drop_goal(0) }

      @add_goal(goal)
    }
    :rename_and_undo(is_held) => {
      @rename(latest.tag())
      if is_held { @act(:hold(latest)) }
      @act(:undo(latest))
    }
    :close => @close()
    :ship(gate) => {
      pen: Text = gate?.name else @pens.get(latest.tag()) else "rest"
      @ship(pen)
    }
    :hold_and_ship => {
      pen = @pens[latest.tag()]
      @act(:hold(latest))
      @ship(pen)
    }
    :next_day => @next_day()
  }

  @forget_unused_pens()
}

fn Crew.check_pens(self) {
  for calf, mother in @mothers {
    if @pens.has(calf) and @pens.has(mother) { expect @belongs_in(calf) == @belongs_in(mother) }
  }

  for tag in @held {
    expect not (@belongs_in(tag) is some(pen) and @is_sale_pen(pen))
  }
}

fn Crew.check_report(self, report: Str) {
  missing = @herd().filter(tag => not @pens.has(tag))
  counts = "{@pens.size} through, {missing.size} missing, {@owed.size} to move"
  expect report.ends_with("{@date} {if @is_open { "open" } else { "closed" }}: {counts}")
  expect @moves_in(report) == @owed
  for tag in missing { expect report.contains("MISSING {tag} ") }

  for pen in Gate.all.map(gate => copy gate.name) {
    tags = @pens.keys().filter(tag => @belongs_in(tag) == pen)
    pounds = tags.sum(tag => @weights[tag])
    expect report.count(" {pen}: ") == min(tags.size, 1)
    if not tags.is_empty() {
      expect report.contains("{use_word(@is_sale_pen(pen))} {pen}: {tags.size} head, {pounds} lb,")
    }
  }
}

// No animal, hold or pairing comes or goes unless the crew asked for that.
fn Crew.check_herd(self, found: Str) {
  herd = @herd()
  expect last_line(found) == "OK {herd.size} found"
  for tag in herd {
    line = found.lines().first_where(each => each.starts_with("  {tag} ")) else "missing"
    expect line.contains("born") and line.contains("held for vet") == @held.has(tag)
    expect line.contains("calf of {@mothers.get(tag) else ""}") == @mothers.has(tag)
  }
}

fn move_lines(reply: Str) -> List<Text> {
  reply.lines().filter(line => line.starts_with("  MOVE ")).map(line => copy line)
}

// Looking an animal up shows every move that's owed in its family, and no other.
fn Crew.check_lookup(self, tag: Str) {
  var owed = copy @owed
  owed.retain((other, _) => @head(other) == @head(tag))
  expect @moves_in(send("chute", "FIND {tag}")) == owed
}

fn Crew.check(self) {
  @check_pens()
  report = send("chute", "REPORT")
  found = send("chute", "FIND *")
  @check_report(report)
  @check_herd(found)
  expect move_lines(found) == move_lines(report)
  if not @owed.is_empty() {
    for tag in @herd() { @check_lookup(tag) }
  }
}

test "in any order, pairs stay together, holds aren't sold and the report adds up" (
  acts: List<Act>,
) {
  with_server(() => {
    open_the_day()
    var crew = Crew {}
    for act in acts {
      crew.act(act)
      crew.check_pens()
    }

    expect crew.owed.is_empty()
    crew.close()
  })
}

test "on disorderly days, the report agrees with the crew after every step" (rounds: List<Round>) {
  with_server(() => {
    open_the_day()
    var crew = Crew { is_prompt: false }
    for round in rounds {
      crew.run(round.beast, round.sight, round.is_heavy, confirms: true)
      crew.check()
      if round.event is some(event) {
        crew.meet(event, round.beast)
        crew.check()
      }

      if round.act is some(act) {
        crew.act(act)
        crew.check()
      }
    }
  })
}

const odd_words: List<Text> = [
  "ann",
  "cub",
  "*",
  "?",
  "big",
  "SALE",
  "UNSOLD",
  "SURE",
  "cow",
  "0",
  "1",
  "9999",
  "-1",
  "99999999999999999999",
  "0000-01-01",
  "9999-12-31",
  "2026-10-15",
  "lb=..",
  "months=9223372036854775807..",
  "tag=",
  "é",
  `\`,
]

test "any command with any words gets one whole reply" (lines: List<(protocol.Verb, [u8; 3], u8)>) {
  with_server(() => {
    open_the_day()
    for (verb, picks, count) in lines {
      if verb is :quit { continue }
      words = picks[..count % 4].map(pick => odd_words[Int(pick) % odd_words.size])
      reply = send("chute", "{verb.name} {words.join(" ")}")
      last_lines = reply.lines().filter(line => not line.starts_with("  "))
      expect last_lines.size == 1 and not reply.contains("saved")
      expect last_lines[0].words().first() is some("OK" | "ERR" | "ASK" | "PEN")
    }
  })
}
