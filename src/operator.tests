// Plays an operator against the real main, on a simulated network, disk and clock.
import time
import server/scenarios { move_clock, power_loss, start, write_bytes }
import ./main

// Runs `scene` against a new server, at noon UTC on 2026-10-15.
pub fn with_server(scene: fn()) {
  scenarios.run(main.main, settings: ["--listen", "127.0.0.1:8090"], () => {
    noon = time.parse("2026-10-15T12:00:00Z") else panic("that's a time")
    move_clock(noon - Clock.now())
    scene()
  })
}

// A pair and two yearling steers, all sorted by weight. Only the steers are for sale.
pub fn with_sorting_day(scene: fn()) {
  with_server(() => {
    set_up(["ADD 10 cow 2019-03-01 1200 2026-04-15", "ADD 11 steer 2026-03-15", "PAIR 11 10"])
    set_up(["ADD 21 steer 2025-09-01", "ADD 22 steer 2025-09-01", "OPEN 2026-10-15"])
    set_up(["GOAL heavy SALE steer lb=800..", "GOAL light SALE steer"])
    set_up(["GOAL north KEEP cow lb=1200..", "GOAL thin KEEP cow"])
    scene()
  })
}

// A pair and a yearling steer. The steer is for sale, and so is the pair if the cow is light.
pub fn with_sale_day(scene: fn()) {
  with_server(() => {
    set_up(["ADD 10 cow 2019-03-01 1050 2026-04-15", "ADD 11 steer 2026-03-15", "PAIR 11 10"])
    set_up(["ADD 21 steer 2025-09-01", "OPEN 2026-10-15"])
    set_up(["GOAL steers SALE steer", "GOAL culls SALE cow lb=..900", "GOAL north KEEP cow"])
    scene()
  })
}

// A pair whose cow has never been weighed. They're for sale unless she's heavy enough.
pub fn with_culling_day(scene: fn()) {
  with_server(() => {
    set_up(["ADD 10 cow 2019-03-01", "ADD 11 steer 2026-03-15", "PAIR 11 10", "OPEN 2026-10-15"])
    set_up(["GOAL north KEEP cow lb=1000..", "GOAL culls SALE cow"])
    scene()
  })
}

// Two pairs, and goals that wean both calves if they're heavy enough. The older cow is then culled.
pub fn with_weaning_day(scene: fn()) {
  with_server(() => {
    set_up(["ADD 10 cow 2019-03-01", "ADD 11 steer 2026-03-15", "PAIR 11 10"])
    set_up(["ADD 20 cow 2013-03-01", "ADD 21 heifer 2026-04-01", "PAIR 21 20", "OPEN 2026-10-15"])
    set_up(["GOAL steers SALE wean steer lb=450..", "GOAL heifers KEEP wean heifer lb=400.."])
    set_up(["GOAL culls SALE cow single months=144..", "GOAL pairs KEEP pair", "GOAL dry KEEP cow"])
    scene()
  })
}

// One pair. The cow is culled if her calf is weaned, and only a PUT sends either to `load`.
pub fn with_old_cow(scene: fn()) {
  with_server(() => {
    set_up(["ADD 20 cow 2013-03-01", "ADD 21 heifer 2026-04-01", "PAIR 21 20", "OPEN 2026-10-15"])
    set_up(["GOAL heifers KEEP wean heifer lb=400..", "GOAL culls SALE cow single months=144.."])
    set_up(["GOAL pairs KEEP pair", "GOAL load SALE bull"])
    scene()
  })
}

// Cuts the power, and starts the server again. The chute's next line is on a new connection.
pub fn restart() {
  power_loss()
  start([])
  scenarios.close("chute")
}

// Sends a line on the named connection, which stays open. Returns the reply, if there was one.
pub fn send(connection: Str, line: Str) -> Text {
  write_bytes(connection, "{line}\n", 10s).bytes().utf8_lossy().trim_end()
}

// Sends commands that all have to be accepted.
pub fn set_up(lines: [Str]) {
  for line in lines { expect not send("chute", line).starts_with("ERR") }
}

// Sends each line of `transcript` that begins with "> ", and expects the others as the replies.
pub fn play(transcript: Str) {
  for exchange in "\n{transcript}".split_text("\n> ").list()[1..] {
    (line, reply) = exchange.cut('\n')
    expect "{line}\n{send("chute", line)}" == "{line}\n{reply else ""}"
  }
}
