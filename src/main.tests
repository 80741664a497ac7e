// Tests of connections, races and failures.
import server/scenarios { write_bytes }
import ./operator { play, send, with_server }

with scenarios

test "a client that doesn't begin with a command is cut off, and its later lines don't run" {
  with_server(() => {
    reply = write_bytes("stranger", "\nEHLO ranch\nADD 1 cow 2020-01-01\n", 1s)
    expect reply.bytes() == "ERR that isn't a command; HELP lists them\n"
    expect reply.is_closed()
    expect send("chute", "FIND *") == "OK 0 found"
  })
}

test "an operator's typo leaves the connection open, and QUIT closes it" {
  with_server(() => {
    expect send("chute", "help\r").ends_with("\n  HELP\n  QUIT\nOK")
    expect not write_bytes("chute", "FNID *\n", 1s).is_closed()
    reply = write_bytes("chute", "QUIT\n", 1s)
    expect reply.bytes() == "OK bye\n" and reply.is_closed()
  })
}

test "a line that's too long closes the connection" {
  with_server(() => {
    reply = write_bytes("chute", "FIND {"9".repeat(600)}\n", 1s)
    expect reply.bytes() == "ERR that line is too long\n" and reply.is_closed()
  })
}
