// Compares the records with a plain model of UNDO, PUT and weaning, for a cow and her twins. It
// notes when each thing happened and never rewrites an entry. It uses none of the server's code.
import ./refusal { Refusal }
import ./serverless { say, state_after }
import ./state { State }

type Beast = cow | calf | twin  // The calf is a steer, and its twin is a heifer.

// Each weight suits one goal. With a hold, a sale goal is passed over for the next one down.
table Load | pounds: Int | pen: Str | pen_if_held: Str {
  top      | 1300        | "culls"  | "north"
  high     | 1100        | "north"  | "north"
  low      | 900         | "feed"   | "thin"
  bottom   | 700         | "thin"   | "thin"
}

// Where a PUT sends an animal. No goal names the sick pens, and weaned calves have their own.
type Gate = culls | north | sick | rest_calves

type Act =
  | run(Beast, Load)
  | rerun(Beast, Load, Load)  // This makes long histories likelier.
  | undo(Beast)
  | hold(Beast)
  | release(Beast)
  | moved(Beast)
  | put(Beast, Gate)
  | overrule(Beast, Gate, Load)  // A PUT between two trips, which makes UNDOs around one likelier.
  | pair_or_wean(is_twin: Bool)

// Which weaning goals there are. They come after the others, which suit any animal that's through.
data Plan { sells_steers: Bool = false, keeps_young: Bool = false }

// A CHUTE, and how things stood just before it.
data Entry {
  at: Int,
  load: Load,
  stood_in: Text,
  belonged_in: Text,
  was_chosen_by: Int?,
  was_single: Bool,
  was_by_eye: Bool,
  overruled_put: Bool,
  overruled_pin: Bool,
  resorted_pair: Bool,
}

data Record {
  entries: List<Entry> = [],
  stands_in: Text = "",
  belongs_in: Text = "",
  chosen_by: Int? = none,   // When the weight that chose that pen was entered, if it was today.
  as_single: Bool = false,  // How the cow counted then.
  is_by_eye: Bool = false,  // A PUT chose that pen.
  weaned_at: Int? = none,   // When the chute weaned it, while that lasts.
  is_held: Bool = false,
  is_put: Bool = false,  // The goals haven't sorted it since a PUT of it.
  moved_at: Int = 0,
  sorted_afresh_at: Int = 0,  // By the goals, or by eye.
  put_at: Int = 0,            // The latest in its family.
  put_or_paired_at: Int = 0,
  typed_at: Int = 0,      // The same, leaving out a pairing by UNDO.
  most_entries: Int = 0,  // The most that it has had at once.
}

type Model {
  now: Int = 0,
  nursing: List<Beast> = [:calf],
  plan: Plan = Plan {},
  is_pinned: Bool = false,  // The cow was PUT in a keep pen, and that still lasts.
  records: [Record; 3] = [Record {}, Record {}, Record {}],
}

fn Beast.tag(self) -> Text { @name.upper_ascii() }

fn is_sale(pen: Str) -> Bool { pen is "culls" | "feed" | "steers" }

fn is_weaning(pen: Str) -> Bool { pen is "steers" | "young" | "rest-calves" | "sick-calves" }

fn Model.of(self, beast: Beast) -> edit Record { @records[Int(beast)] }

fn Model.family(self, beast: Beast) -> List<Beast> {
  if beast == :cow or @nursing.has(beast) { [Beast.cow] + @nursing } else { [beast] }
}

fn Model.is_through(self, beast: Beast) -> Bool { not @of(beast).entries.is_empty() }

fn Model.has_company(self, beast: Beast) -> Bool {
  @family(beast).any(other => other != beast and @is_through(other))
}

fn Model.is_family_held(self, beast: Beast) -> Bool {
  @family(beast).any(member => @of(member).is_held)
}

// The pen of the first weaning goal that fits a calf.
fn Model.weaning_pen(self, calf: Beast, load: Load) -> Text? {
  if @plan.sells_steers and calf == :calf and load == :top and not @of(calf).is_held {
    return "steers"
  }

  if @plan.keeps_young and load is :top | :high { "young" } else { none }
}

fn Model.is_due(self, calf: Beast) -> Bool {
  not @is_through(calf) and @weaning_pen(calf, :top) is not none
}

fn Model.is_cow_single(self) -> Bool { @nursing.all(calf => @is_due(calf)) }

// The cow's last weighing, which stands in until she's through, is a high one.
fn Model.goals_choose(self, beast: Beast) -> Text {
  head = @family(beast)[0]
  load = @of(head).entries.last()?.load else if head == :cow { Load.high } else { return "rest" }
  if @of(head).weaned_at is not none { return @weaning_pen(head, load) else "rest-calves" }
  if @is_family_held(beast) { load.pen_if_held } else { load.pen }
}

fn Model.assign(
  edit self,
  beast: Beast,
  pen: Str,
  chosen_by: Int?,
  as_single: Bool,
  is_by_eye: Bool,
) {
  for member in @family(beast) {
    @of(member).belongs_in = pen
    @of(member).chosen_by = chosen_by
    @of(member).as_single = as_single
    @of(member).is_by_eye = is_by_eye
  }
}

fn Model.sort(edit self, beast: Beast) {
  weighed_at = @of(@family(beast)[0]).entries.last()?.at
  @assign(beast, @goals_choose(beast), weighed_at, @is_cow_single(), is_by_eye: false)
  for member in @family(beast) { @of(member).is_put = false }

  if @family(beast).has(:cow) { @is_pinned = false }
}

fn Model.sort_afresh(edit self, beast: Beast) {
  @sort(beast)
  for member in @family(beast) { @of(member).sorted_afresh_at = @now }
}

fn Model.sort_by_eye(edit self, beast: Beast, pen: Str) {
  @assign(beast, pen, none, @is_cow_single(), is_by_eye: true)
  @of(beast).is_put = true
  for member in @family(beast) { @of(member).sorted_afresh_at = @now }
}

fn Model.note_put_or_pairing(edit self, beast: Beast, is_typed: Bool = true) {
  for member in @family(beast) {
    @of(member).put_or_paired_at = @now
    if is_typed { @of(member).typed_at = @now }
  }
}

fn Model.may_go_in(self, beast: Beast, pen: Str) -> Bool {
  if is_sale(pen) and @is_family_held(beast) { return false }
  if is_weaning(pen) { @family(beast)[0] != :cow } else { @of(beast).weaned_at is none }
}

// Returns the reply.
fn Model.put(edit self, beast: Beast, pen: Str) -> Text {
  if @family(beast).has(:cow) and pen != @of(:cow).belongs_in { @is_pinned = false }
  if beast == :cow and not is_sale(pen) { @is_pinned = true }
  @sort_by_eye(beast, pen)
  @note_put_or_pairing(beast)
  for member in @family(beast) { @of(member).put_at = @now }

  @of(beast).stands_in = pen
  @of(beast).moved_at = @now
  use = if is_sale(pen) { "SALE" } else { "KEEP" }
  "{@moves(@family(beast))}OK {beast.tag()} is in {pen}, a {use} pen"
}

fn Model.recount(edit self) {
  if not @is_pinned and @of(:cow).as_single != @is_cow_single() { @sort_afresh(:cow) }
}

fn Model.pair(edit self, calf: Beast) {
  @nursing.push(calf)
  @of(calf).weaned_at = none
  cow = @of(:cow)
  @assign(calf, cow.belongs_in, cow.chosen_by, cow.as_single, cow.is_by_eye)
}

fn Model.run(edit self, beast: Beast, load: Load) {
  before = @of(beast)
  was_nursing = @nursing.has(beast)
  weans = was_nursing and @weaning_pen(beast, load) is not none
  entry = Entry {
    at: @now,
    load,
    stood_in: before.stands_in,
    belonged_in: before.belongs_in,
    was_chosen_by: before.chosen_by,
    was_single: before.as_single,
    was_by_eye: before.is_by_eye,
    overruled_put: before.is_put and (weans or not @has_company(beast)),
    overruled_pin: beast == :cow and @is_pinned and not @has_company(beast),
    resorted_pair: beast == :cow
      and @has_company(beast)
      and is_sale(before.belongs_in)
      and not before.is_by_eye,
  }

  @of(beast).entries.push(entry)
  @of(beast).most_entries = max(@of(beast).most_entries, @of(beast).entries.size)
  if weans {
    @nursing.retain(calf => calf != beast)
    @of(beast).weaned_at = @now
  }

  if not @has_company(beast) { @sort(beast) }
  if entry.resorted_pair { @sort_afresh(beast) }
  if was_nursing { @recount() }
  @of(beast).stands_in = @of(beast).belongs_in
}

// Only the last 20 trips are kept.
fn Model.needs_dropped_trip(self, beast: Beast) -> Bool {
  dropped = @of(beast).most_entries - 20
  dropped > 0 and @of(beast).entries.size - 1 <= dropped
}

// Returns true if the family has gone back to how it was sorted before the entry.
fn Model.take_back(edit self, beast: Beast) -> Bool {
  entry = @of(beast).entries.pop() else return false
  if @of(beast).moved_at < entry.at { @of(beast).stands_in = entry.stood_in }
  if not @is_through(beast) { @of(beast).is_put = false }
  had_weaned = @of(beast).weaned_at == entry.at
  if not @is_through(:cow) { @is_pinned = false }
  owes_pin = entry.overruled_pin and @of(beast).typed_at < entry.at
  owes_put = owes_pin or (entry.overruled_put and @of(beast).put_or_paired_at < entry.at)
  if had_weaned and @is_pinned {
    @pair(beast)
    @of(beast).is_put = false
    @of(beast).sorted_afresh_at = @now
    @of(beast).put_or_paired_at = @now
  } else if @nursing.has(beast) and @is_pinned {
    return false
  } else if had_weaned {
    @pair(beast)
    if @of(beast).is_held or @is_through(beast) {
      @sort_afresh(beast)
      @note_put_or_pairing(beast, is_typed: false)
    }

    if owes_put and @may_go_in(beast, entry.belonged_in) { @sort_by_eye(beast, entry.belonged_in) }
  } else if entry.resorted_pair and @of(beast).put_at < entry.at {
    @sort_afresh(beast)
  } else if @has_company(beast) or @of(beast).sorted_afresh_at > entry.at {
    if owes_put and @may_go_in(beast, entry.belonged_in) {
      @sort_by_eye(beast, entry.belonged_in)
      if owes_pin { @is_pinned = true }
    } else if is_sale(@of(beast).belongs_in) and @of(beast).chosen_by == entry.at {
      @sort_afresh(beast)
    }
  } else if is_sale(entry.belonged_in) and @is_family_held(beast) {
    @sort(beast)
  } else {
    @assign(beast, entry.belonged_in, entry.was_chosen_by, entry.was_single, entry.was_by_eye)
    if owes_put { @of(beast).is_put = true }
    if owes_pin { @is_pinned = true }
    return true
  }

  false
}

// Returns the reply.
fn Model.undo(edit self, beast: Beast) -> Text {
  has_gone_back = @take_back(beast)
  if @nursing.has(beast) and not has_gone_back { @recount() }
  moves = @moves(@family(beast))
  earlier = @of(beast).entries.last() else return "{moves}OK {beast.tag()} isn't through"
  "{moves}OK {beast.tag()} is through at {earlier.load.pounds} lb to {@of(beast).stands_in}"
}

fn Model.moves(self, beasts: [Beast]) -> Text {
  beasts
    .filter(beast => @is_through(beast) and @of(beast).stands_in != @of(beast).belongs_in)
    .map(beast => "  MOVE {beast.tag()} from {@of(beast).stands_in} to {@of(beast).belongs_in}\n")
    .join("")
}

fn Model.act(edit self, edit state: State, act: Act) {
  @now += 1
  match act {
    :run(beast, load) => {
      head = @family(beast)[0]
      @run(beast, load)
      reply = say(edit state, "CHUTE {beast.tag()} {load.pounds}")
      expect reply.starts_with("{@moves(@family(head))}PEN {@of(beast).belongs_in}:")
      expect reply.contains(", weaned from COW") == (@of(beast).weaned_at is not none)
      due = @family(beast)[1..].filter(calf => @is_due(calf)).map(calf => calf.tag())
      expect reply.contains(" to wean") == not due.is_empty()
      expect due.is_empty() or reply.contains(", {due.join(" and ")} to wean")
    }
    :rerun(beast, first, second) => for load in [first, second] {
      @act(edit state, :run(beast, load))
    }
    :undo(beast) if @needs_dropped_trip(beast) =>
      expect say(edit state, "UNDO {beast.tag()}") fails Refusal.trip_not_kept(_)
    :undo(beast) => expect say(edit state, "UNDO {beast.tag()}") == @undo(beast)
    :hold(beast) => {
      _ = say(edit state, "HOLD {beast.tag()} vet")
      @of(beast).is_held = true
      if is_sale(@of(beast).belongs_in) { @sort_afresh(beast) }
    }
    :release(beast) => if @of(beast).is_held {
      _ = say(edit state, "RELEASE {beast.tag()} vet")
      @of(beast).is_held = false
    }
    :moved(beast) => if @is_through(beast) {
      _ = say(edit state, "MOVED {beast.tag()} {@of(beast).belongs_in}")
      @of(beast).stands_in = @of(beast).belongs_in
      @of(beast).moved_at = @now
    }
    :put(beast, gate) => {
      pen = match gate {
        :sick if @of(beast).weaned_at is not none => "sick-calves"
        :rest_calves => "rest-calves"
        else => gate.name
      }

      line = "PUT {beast.tag()} {pen}"
      if @is_through(beast) and @may_go_in(beast, pen) {
        expect say(edit state, line) == @put(beast, pen)
      } else {
        expect say(edit state, line) fails Refusal.not_through(_)
          | Refusal.held(_)
          | Refusal.other_weaning_use(_)
      }
    }
    :overrule(beast, gate, load) => for step in [
      Act.run(beast, :low),
      :put(beast, gate),
      :run(beast, load),
    ] {
      @act(edit state, step)
    }
    :pair_or_wean(is_twin) => {
      calf = if is_twin { Beast.twin } else { Beast.calf }
      if @nursing.has(calf) {
        _ = say(edit state, "WEAN {calf.tag()}")
        @nursing.retain(other => other != calf)
      } else {
        _ = say(edit state, "PAIR {calf.tag()} cow")
        @pair(calf)
        @sort_afresh(:cow)
        @note_put_or_pairing(:cow)
      }
    }
  }
}

fn Model.set_plan(edit self, edit state: State, plan: Plan) {
  if @plan.sells_steers { _ = say(edit state, "DROP 5") }
  if @plan.keeps_young { _ = say(edit state, "DROP 5") }
  if plan.sells_steers { _ = say(edit state, "GOAL steers SALE wean steer lb=1200..") }
  if plan.keeps_young { _ = say(edit state, "GOAL young KEEP wean lb=1000..") }
  @plan = plan
}

fn Model.check_report(self, report: Str) {
  through = Beast.all.filter(beast => @is_through(beast))
  expect report.contains("open: {through.size} through, {3 - through.size} missing")
  expect report.count("  MOVE ") == @moves(Beast.all).count("  MOVE ")
  expect report.count("  WEANED ") == @records.count(record => record.weaned_at is not none)
  for beast in through {
    record = @of(beast)
    expect report.contains(@moves([beast]))

    group = through.filter(other => @of(other).belongs_in == record.belongs_in)
    pounds = group.sum(other => @of(other).entries.last()?.load.pounds else 0)
    expect report.contains(" {record.belongs_in}: {group.size} head, {pounds} lb,")

    // Whatever the rules say, a held animal mustn't be left in a sale pen.
    if record.is_held and is_sale(record.stands_in) {
      expect report.contains("MOVE {beast.tag()} from {record.stands_in} ")
    }

    // Nor may a pair be for sale on a weight that was taken back.
    if @family(beast).size > 1 and is_sale(record.belongs_in) and record.chosen_by is some(at) {
      expect @of(:cow).entries.any(entry => entry.at == at)
    }

    // Nor may a calf that the chute weaned be with its mother.
    if record.weaned_at is not none and @is_through(:cow) {
      expect record.belongs_in != @of(:cow).belongs_in
    }
  }
}

fn open_the_day() -> State {
  state_after([
    "ADD cow cow 2019-03-01 1100 2026-04-15",
    "ADD calf steer 2026-03-15",
    "ADD twin heifer 2026-03-15",
    "PAIR calf cow",
    "OPEN 2026-10-15",
    "GOAL culls SALE lb=1200..",
    "GOAL north KEEP lb=1000..",
    "GOAL feed SALE lb=800..",
    "GOAL thin KEEP lb=600..",
  ])
}

const undo_twice: List<Act> = [
  :undo(:cow),
  :undo(:calf),
  :undo(:twin),
  :undo(:twin),
  :undo(:calf),
  :undo(:cow),
]

test "in any order, UNDO takes back one entry and no more" (acts: List<Act>) {
  var state = open_the_day(), model = Model {}

  // Taking everything back at the end shows each trip that was kept.
  unwinding = acts.flat_map(_ => undo_twice)
  for act in acts + unwinding {
    model.act(edit state, act)
    model.check_report(say(edit state, "REPORT"))
  }
}

test "in any order, the chute weans the calves that fit, as the weaning goals come and go" (
  spells: List<(Plan, [Act; 4])>,
) {
  var state = open_the_day(), model = Model {}
  model.act(edit state, :pair_or_wean(is_twin: true))
  for (plan, acts) in spells {
    model.set_plan(edit state, plan)
    for act in acts {
      model.act(edit state, act)
      model.check_report(say(edit state, "REPORT"))
    }
  }

  for act in spells.flat_map(_ => undo_twice) { model.act(edit state, act) }
}
