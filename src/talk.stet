// Handles one connection. A change gets its reply only once it's on disk.
import error
import net
import server/listener
import server/rules
import server/saved_state
import ./chute { Question }
import ./commands
import ./protocol { Request }
import ./queries
import ./refusal { Refusal }
import ./state { State, database }

const max_line_size = 512

pub const options: listener.Options = listener.Options {
  idle_timeout: 12h,  // The crew may stop for lunch, or to gather more cattle.
  request_read_timeout: 5m,
  shutdown_timeout: 4s,
}

pub fn handle_connection(edit connection: listener.Connection) {
  var has_sent_command = false, question: Question? = none
  loop {
    connection.mark_idle()  // A shutdown doesn't wait for a connection that is between requests.
    line = connection.read_line(max_line_size).utf8_lossy()
    if line.is_blank() { continue }
    verb = protocol.verb_of(line)
    if verb is not none { has_sent_command = true }

    // Even if this entry is refused, a later YES mustn't confirm the one before it.
    if verb == :chute { question = none }

    reply = respond(edit question, protocol.parse(line)) catch e {
      match e {
        Refusal(refusal) => "ERR {refusal.message()}"
        error.Error(failure) => failure_reply(failure)
      }
    }

    connection.send("{reply}\n")

    // A client that doesn't begin with a command may be speaking another protocol, so its later
    // lines mustn't run. After that, a line that isn't one is just the operator's typo.
    if reply == farewell or not has_sent_command { return }
  }
}

const farewell = "OK bye"

pub fn send_goodbye(socket: net.Conn, reason: listener.EndReason) {
  match reason {
    :full => _ = Net.write(socket, "ERR the server is busy\n")
    :too_long => _ = Net.write(socket, "ERR that line is too long\n")
    :draining | :idle | :stopped(_) | :closed | :aborted => {}
  }
}

fn respond(edit question: Question?, request: Request) -> Text {
  // A change is confirmed only after the store has said that it's on disk.
  claim if succeeds and request is :command(_) | :step(_) { saved_state.Database.change returned _ }

  match request {
    :query(query) => queries.run(database.state(), query)
    :command(command) => change((state, now) => commands.run(edit state, command, now))
    :step(step) => {
      turn = change((state, _) => chute.take_turn(edit state, question, step))
      question = turn.question
      turn.reply
    }
    :quit => farewell
  }
}

fn failure_reply(failure: error.Error) -> Text {
  Log.line("can't save a change: {failure}")
  if failure.had_no_effect() {
    "ERR that wasn't saved; send it again"
  } else {
    "ERR that may not have been saved; check before you send it again"
  }
}

type Outcome<T: Copy + Owned> = done(T) | refused(Refusal)

// Runs `apply` on a draft of the State, and waits until its edits are on disk.
fn change<T: Copy + Owned>(
  apply: pure fn(edit State, Moment) -> T fails Refusal uses nothing,
) -> T {
  // The store can't pass on a failure of our own type, so a refusal comes out as a result.
  outcome = database.change(rules.no_caller(), (state, tx) => {
    Outcome<T>.done(apply(edit state, tx.now)) catch refusal {
      tx.rollback()
      Outcome<T>.refused(refusal)
    }
  })

  match outcome {
    :done(value) => value
    :refused(refusal) => fail refusal
  }
}
