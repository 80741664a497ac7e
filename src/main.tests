// Tests of connections, races and failures.
import tasks
import server/scenarios {
  checkpoint, power_loss, send_sigterm, set_disk_fault, start, wait, write_bytes,
}
import ./operator { play, send, set_up, with_server, with_weaning_day }

with scenarios

// A pair that's sold if the cow goes by her last weight, and kept if she weighs in under it.
fn with_pair(scene: fn()) {
  with_server(() => {
    set_up(["ADD 10 cow 2019-03-01 1200 2026-04-15", "ADD 11 steer 2026-03-15", "PAIR 11 10"])
    set_up(["OPEN 2026-10-15", "GOAL big SALE lb=1200.."])
    scene()
  })
}

test "a client that doesn't begin with a command is cut off, and its later lines don't run" {
  with_server(() => {
    reply = write_bytes("stranger", "\nEHLO ranch\nADD 1 cow 2020-01-01\n", 1s)
    expect reply.bytes() == "ERR that isn't a command; HELP lists them\n"
    expect reply.is_closed()
    expect send("chute", "FIND *") == "OK 0 found"
  })
}

test "a client may begin with PUT, but not with HTTP's" {
  with_pair(() => {
    set_up(["CHUTE 10 1200"])
    expect send("office", "PUT 10 sick") == "OK 10 is in sick, a KEEP pen"
    expect write_bytes("stranger", "PUT /10 HTTP/1.1\r\n\r\nPUT 10 big\n", 1s).is_closed()
    expect send("chute", "FIND 10").contains("through at 1200 lb to sick")
  })
}

test "an operator's typo leaves the connection open, and QUIT closes it" {
  with_server(() => {
    expect send("chute", "help\r").ends_with("\n  HELP\n  QUIT\nOK")
    expect not write_bytes("chute", "FNID *\n", 1s).is_closed()
    reply = write_bytes("chute", "QUIT\n", 1s)
    expect reply.bytes() == "OK bye\n" and reply.is_closed()
  })
}

test "a line that's too long closes the connection" {
  with_server(() => {
    reply = write_bytes("chute", "FIND {"9".repeat(600)}\n", 1s)
    expect reply.bytes() == "ERR that line is too long\n" and reply.is_closed()
  })
}

test "half a line that waits five minutes closes the connection, and isn't run" {
  (pause, is_closed) = each((290s, false), (310s, true))
  with_server(() => {
    set_up(["HELP"])
    _ = write_bytes("chute", "ADD 1 cow 2020-01-01", 1s)
    wait(pause)
    reply = write_bytes("chute", "", 1s)
    expect reply.bytes().is_empty() and reply.is_closed() == is_closed
    expect send("office", "FIND *") == "OK 0 found"
  })
}

test "a mother and her calf in two chutes at once get one pen" {
  with_pair(() => simulate(only: [], () => {
    replies = tasks.map(["10 1150", "11 500"], entry => send(entry, "CHUTE {entry}"))
    pens = replies.map(reply => copy reply.cut(':').0)
    expect pens == ["PEN rest", "PEN rest"]
      or pens == ["  MOVE 11 from big to rest\nPEN rest", "PEN big"]
    expect send("office", "CLOSE").starts_with("  KEEP rest: 2 head, 1650 lb,")
  }))
}

test "an animal that's entered twice at once is counted once" {
  with_pair(() => simulate(only: [], () => {
    replies = tasks.map_index(2, i => send("chute-{i}", "CHUTE 11 500"))
    expect replies.count(reply => reply.contains("again")) == 1
    expect send("office", "CLOSE").contains("SALE big: 1 head, 500 lb,")
  }))
}

test "a hold that races a trip keeps the animal out of the sale pen, or calls it back" {
  with_pair(() => simulate(only: [], () => {
    (sorted, held) =
      tasks.all(() => send("chute", "CHUTE 10 1200"), () => send("vet", "HOLD 11 sick"))
    expect sorted.starts_with("PEN big") == held.contains("MOVE 10 from big to rest")
    expect not send("office", "CLOSE").contains("SALE")
  }))
}

test "an UNDO that races a hold still leaves the held pair listed to move" {
  with_pair(() => simulate(only: [], () => {
    set_up(["CHUTE 10 1200", "CHUTE 10 1190"])
    (undone, held) = tasks.all(() => send("chute", "UNDO 10"), () => send("vet", "HOLD 11 sick"))
    expect undone.ends_with("OK 10 is through at 1200 lb to big")
    expect (undone + held).count("MOVE 10 from big to rest") == 1
    expect send("office", "CLOSE").ends_with("1 through, 1 missing, 1 to move")
  }))
}

test "a calf that races the UNDO of its mother's sale weight isn't left in the sale" {
  with_pair(() => simulate(only: [], () => {
    set_up(["CHUTE 10 1190", "CHUTE 10 1200"])
    (sorted, undone) =
      tasks.all(() => send("chute", "CHUTE 11 500"), () => send("office", "UNDO 10"))
    expect sorted.starts_with("PEN big") == undone.contains("MOVE 11 from big to rest")
    expect send("office", "CLOSE").starts_with("  KEEP rest: 2 head, 1690 lb,")
  }))
}

test "a mother that races her calf ends up in the same pen, whichever is first" {
  (pounds, line) =
    each((450, "SALE culls: 1 head, 1000 lb,"), (399, "KEEP pairs: 2 head, 1399 lb,"))
  with_weaning_day(() => simulate(only: [], () => {
    _ = tasks.map(["20 1000", "21 {pounds}"], entry => send(entry, "CHUTE {entry}"))
    expect send("office", "CLOSE").contains(line)
  }))
}

test "a PUT in a sale pen that races a hold is refused, or called back" {
  with_pair(() => simulate(only: [], () => {
    set_up(["CHUTE 10 1150"])
    (put, held) = tasks.all(() => send("chute", "PUT 10 big"), () => send("vet", "HOLD 11 sick"))
    expect put.starts_with("OK") == held.contains("MOVE 10 from big to rest")
    expect not send("office", "CLOSE").contains("SALE")
  }))
}

test "a mother and her calf that are put in two pens at once belong in one" {
  with_pair(() => simulate(only: [], () => {
    set_up(["CHUTE 10 1150", "CHUTE 11 500"])
    _ = tasks.map(["10 sick", "11 show"], words => send(words, "PUT {words}"))
    report = send("office", "CLOSE")
    expect report.contains(": 2 head, 1650 lb,") and report.ends_with("1 to move")
  }))
}

test "two UNDOs at once take back a trip each" {
  with_pair(() => simulate(only: [], () => {
    set_up(["CHUTE 11 500", "CHUTE 11 505", "CHUTE 11 510"])
    replies = tasks.map_index(2, i => send("chute-{i}", "UNDO 11"))
    expect replies.sorted()
      == ["OK 11 is through at 500 lb to big", "OK 11 is through at 505 lb to big"]
  }))
}

test "after a power failure, a mother is still sorted with her calf" {
  with_pair(() => {
    set_up(["CHUTE 11 500"])
    power_loss()
    start([])
    expect send("after", "CHUTE 10 1150").starts_with("  MOVE 11 from big to rest\nPEN rest:")
  })
}

test "whatever fails, a trip that got its pen is kept, and sending it again counts it once" {
  with_pair(() => {
    reply = simulate(() => send("chute", "CHUTE 11 500"))

    retry = send("after", "CHUTE 11 500")
    expect retry.starts_with("PEN big")
    if reply.starts_with("PEN") { expect retry.contains("again") }
    if reply.starts_with("ERR that wasn't saved") { expect not retry.contains("again") }
    expect send("after", "CLOSE").contains("SALE big: 1 head, 500 lb,")
  })
}

test "whatever fails, a calf is weaned only along with its trip" {
  with_weaning_day(() => {
    reply = simulate(() => send("chute", "CHUTE 11 500"))

    found = send("after", "FIND 1?")
    is_weaned = found.contains("weaned from 10, through at 500 lb to steers\n")
    expect found.ends_with("OK 2 found")
    expect found.contains("calf of 10\n") == not is_weaned
    if reply.starts_with("PEN") { expect is_weaned }
    if reply.starts_with("ERR that wasn't saved") { expect not is_weaned }
  })
}

test "whatever fails, a hold that's sent again still calls the animal back" {
  with_pair(() => {
    set_up(["CHUTE 10 1200"])
    reply = simulate(() => send("chute", "HOLD 11 sick"))

    if reply.contains("OK") { expect send("after", "FIND 11").contains("held for sick") }
    expect send("after", "HOLD 11 sick") == "  MOVE 10 from big to rest\nOK 11 is held for sick"
  })
}

test "whatever fails, one UNDO takes back at most one trip" {
  with_pair(() => {
    set_up(["CHUTE 10 1200", "CHUTE 10 1190"])
    reply = simulate(() => send("chute", "UNDO 10"))

    found = send("after", "FIND 10")
    is_undone = found.contains("through at 1200 lb to big")
    expect is_undone or found.contains("through at 1190 lb to rest")
    if reply.starts_with("OK") { expect is_undone }
    if reply.starts_with("ERR that wasn't saved") { expect not is_undone }
  })
}

test "whatever fails, a PUT that's confirmed is kept, and the animal is counted once" {
  with_pair(() => {
    set_up(["CHUTE 10 1200"])
    reply = simulate(() => send("chute", "PUT 10 sick"))

    report = send("after", "REPORT")
    is_put = report.contains("KEEP sick: 1 head, 1200 lb,")
    expect report.contains("SALE big: 1 head, 1200 lb,") == not is_put
    expect report.ends_with("1 through, 1 missing, 0 to move")
    if reply.starts_with("OK") { expect is_put }
    if reply.starts_with("ERR that wasn't saved") { expect not is_put }
  })
}

test "no pen is named for a trip that can't be saved, and its question stays open" {
  with_pair(() => {
    set_up(["CHUTE 11 50"])
    set_disk_fault(:full)
    expect send("chute", "YES") == "ERR that wasn't saved; send it again"
    expect send("chute", "REPORT").ends_with("0 through, 2 missing, 0 to move")
    set_disk_fault(:ok)
    expect send("chute", "YES") == "PEN big: 11 steer, 50 lb, 10 to follow"
  })
}

test "a question outlasts lunch, but doesn't hold up a shutdown" {
  with_pair(() => {
    set_up(["CHUTE 11 50"])
    wait(2h)
    expect send("chute", "YES").starts_with("PEN big")

    set_up(["CHUTE 10 120"])
    since = checkpoint()
    send_sigterm()
    expect since.exit_codes() == [0] and checkpoint().at - since.at < 1000
  })
}
