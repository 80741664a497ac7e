// Generated days that look only for the harms that must never happen. Unlike the models, these
// don't know the rules, so they can't share a mistake in one.
import ./serverless { say, say_all, state_after }
import ./state { State }

// The granny is there so that a mistyped PAIR can make a calf of the cow.
table Beast | record: Str {
  cow       | "cow 2019-03-01 900 2026-04-15"
  calf      | "steer 2026-03-15"
  twin      | "heifer 2026-03-15"
  granny    | "cow 2012-03-01"
}

// Where the goals send a cow of this weight. A calf is weaned unless it's light.
table Load | pounds: Int | pen: Str {
  light    | 900         | "culls"
  middling | 1100        | "north"
  heavy    | 1300        | "fat"
}

// No goal chooses these for anyone, so only a PUT can. `load` is a sale pen.
type Gate = shed | show | load

type Act =
  | run(Beast, Load)
  | run_pair(first: Load, second: Load, is_calf_first: Bool)
  | undo(Beast)
  | put(Beast, Gate)
  | hold(Beast, is_released: Bool)
  | pair(Beast)
  | wean(Beast)
  | mispair  // The cow is paired as the granny's calf, and then weaned from her.
  | toggle_weaning

type Ranch {
  state: State,
  loads: Map<Beast, List<Load>> = Map(),  // Each animal's trips that haven't been taken back.
  is_weaning: Bool = true,
}

const weaning_goal = "GOAL young KEEP wean lb=1000.."

fn Beast.tag(self) -> Text { @name.upper_ascii() }

fn open_the_day() -> Ranch {
  var state = state_after(Beast.all.map(beast => "ADD {beast.name} {beast.record}"))
  say_all(edit state, [
    "PAIR calf cow",
    "OPEN 2026-10-15",
    "GOAL culls SALE cow lb=..999",
    "GOAL north KEEP cow lb=..1199",
    "GOAL fat SALE cow lb=1200..",
    "GOAL load SALE bull",
    weaning_goal,
  ])

  Ranch { state }
}

// Returns false if the line is refused.
fn Ranch.send(edit self, line: Str) -> Bool {
  _ = say(edit @state, line) catch _ { return false }
  true
}

fn Ranch.act(edit self, act: Act) {
  match act {
    :run(beast, load) => {
      expect @send("CHUTE {beast.name} {load.pounds}")
      @loads.get_or_insert(beast, []).push(load)
    }
    :run_pair(first, second, is_calf_first) => {
      @act(:run(if is_calf_first { :calf } else { :cow }, first))
      @act(:run(if is_calf_first { :cow } else { :calf }, second))
    }
    :undo(beast) => if @send("UNDO {beast.name}") { _ = @loads.get_or_insert(beast, []).pop() }
    :put(beast, gate) => _ = @send("PUT {beast.name} {gate.name}")
    :hold(beast, is_released) => {
      expect @send("HOLD {beast.name} vet")
      if is_released { expect @send("RELEASE {beast.name} vet") }
    }
    :pair(beast) => _ = @send("PAIR {beast.name} cow")
    :wean(beast) => _ = @send("WEAN {beast.name}")
    :mispair => if @send("PAIR cow granny") { expect @send("WEAN cow") }
    :toggle_weaning => {
      expect @send(if @is_weaning { "DROP 5" } else { weaning_goal })
      @is_weaning = not @is_weaning
    }
  }
}

// ## A pair that's sold on another weight

fn Ranch.check_sale(self) {
  family = @state.family_of("COW")
  is_sold = family.pen().use is :sale and family.members.any(animal => animal.is_through())
  if is_sold and family.members.size > 1 and family.pen().name != "load" {
    latest = @loads.get(:cow)?.last() else Load.light
    expect family.pen().name == latest.pen
  }
}

test "a pair is sold only by its mother's latest weight, unless a PUT chose the pen" (
  acts: List<Act>,
) {
  var ranch = open_the_day()
  for act in acts + acts.flat_map(_ => [Act.undo(:calf), :undo(:cow), :undo(:twin)]) {
    ranch.act(act)
    ranch.check_sale()
  }
}

// ## A cow that's taken out of her keep pen

type CalfAct =
  | run(is_twin: Bool, Load)
  | undo(is_twin: Bool)
  | wean_and_undo(is_twin: Bool)
  | hold(is_twin: Bool, is_released: Bool)
  | toggle_weaning

fn calf_or_twin(is_twin: Bool) -> Beast {
  if is_twin { :twin } else { :calf }
}

fn CalfAct.steps(self) -> List<Act> {
  match self {
    :run(is_twin, load) => [:run(calf_or_twin(is_twin), load)]
    :undo(is_twin) => [:undo(calf_or_twin(is_twin))]
    :wean_and_undo(is_twin) => [:run(calf_or_twin(is_twin), :heavy), :undo(calf_or_twin(is_twin))]
    :hold(is_twin, is_released) => [:hold(calf_or_twin(is_twin), is_released)]
    :toggle_weaning => [:toggle_weaning]
  }
}

// Whatever has happened before, the cow goes through and is put in the sick pen.
fn with_lame_cow(before: [Act]) -> Ranch {
  var ranch = open_the_day()
  for act in before { ranch.act(act) }

  ranch.act(:run(:cow, :light))
  expect ranch.send("PUT cow sick")
  ranch
}

fn Ranch.check_stays_sick(edit self, acts: [CalfAct]) {
  expect @state.family_of("COW").pen().name == "sick"
  unwinding = acts.flat_map(_ => [CalfAct.undo(is_twin: false), :undo(is_twin: true)])
  for act in (acts + unwinding).flat_map(each => each.steps()) {
    @act(act)
    expect @state.family_of("COW").pen().name == "sick"
  }
}

test "no calf's trip or UNDO takes a cow out of a keep pen that she was put in" (
  before: List<Act>,
  after: List<CalfAct>,
) {
  var ranch = with_lame_cow(before)
  ranch.check_stays_sick(after)
}

test "a cow is pinned again once her next trip is taken back, whatever her calves did meanwhile" (
  before: List<Act>,
  load: Load,
  between: List<CalfAct>,
  after: List<CalfAct>,
) {
  var ranch = with_lame_cow(before)
  ranch.act(:run(:cow, load))
  for act in between.flat_map(each => each.steps()) { ranch.act(act) }

  ranch.act(:undo(:cow))
  ranch.check_stays_sick(after)
}

// ## A calf that's paired with a stranger

type Turnover =
  | run(is_twin: Bool, Load)
  | undo(is_twin: Bool)
  | pair(is_twin: Bool)
  | replace_cow(by_truck: Bool, is_alike: Bool)  // She leaves, and another animal gets her tag.

// Returns false if the cow can't leave, since she's nursing.
fn Ranch.replace_cow(edit self, by_truck: Bool, is_alike: Bool) -> Bool {
  if @state.family_of("COW").members.size > 1 { return false }
  leaving: List<Text> = if by_truck {
    ["CHUTE cow 900", "PUT cow load", "CLOSE", "SHIP load", "OPEN 2026-10-15"]
  } else {
    ["REMOVE cow"]
  }

  for line in leaving { expect @send(line) }

  expect @send("ADD cow {if is_alike { Beast.cow.record } else { "heifer 2024-03-01" }}")
  true
}

fn Ranch.is_nursing(self, calf: Beast) -> Bool { @state.family_of(calf.tag()).head().tag == "COW" }

test "an UNDO pairs a calf with its own mother, and never with another" (steps: List<Turnover>) {
  var ranch = open_the_day()

  // The calves that the animal which now has the cow's tag has been given by PAIR.
  var own_calves = Set.of([Beast.calf])
  unwinding = steps.flat_map(_ => [Turnover.undo(is_twin: false), :undo(is_twin: true)])
  for step in steps + unwinding {
    match step {
      :run(is_twin, load) => ranch.act(:run(calf_or_twin(is_twin), load))
      :undo(is_twin) => ranch.act(:undo(calf_or_twin(is_twin)))
      :pair(is_twin) => {
        expect ranch.send("PAIR {calf_or_twin(is_twin).name} cow")
        own_calves.add(calf_or_twin(is_twin))
      }
      :replace_cow(by_truck, is_alike) => if ranch.replace_cow(by_truck, is_alike) {
        own_calves.clear()
      }
    }

    for calf in [Beast.calf, :twin] {
      is_weaned = ranch.state.family_of(calf.tag()).head().weaned_from() is not none
      expect ranch.is_nursing(calf) == (own_calves.has(calf) and not is_weaned)
    }
  }
}
