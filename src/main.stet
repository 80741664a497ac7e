// chute --listen HOST:PORT [--data DIR]
//
// Sorts cattle into pens as they come through a chute. README.md describes the dialogue.
import cli
import net
import system
import tasks
import server/listener
import server/saved_state
import ./chute
import ./commands
import ./family
import ./state { State, database }
import ./talk

// A weight gets into the records only through the dialogue that questions it, or the ADD that
// checks it.
claim never uses family.Family.record_trip except [State.record_trip]
claim never uses family.Family.wean_by_trip except [State.record_trip]
claim never uses State.record_trip except [chute.take_turn]
claim never uses family.Family.new except [State.add]
claim never uses State.add except [commands.run]

data Options is cli.Cli {
  listen: net.Address,  // where operators connect
  data: cli.File?,      // the folder that holds the herd's records (data by default)
}

fn serve(address: net.Address) {
  has_listened = listener.serve(
    address.host,
    address.port,
    talk.options,
    port => Console.line("listening on {address.line_with_port(port)}"),
    connection => talk.handle_connection(edit connection),
    talk.send_goodbye,
  )
  if not has_listened { tasks.quit(1) }
}

fn main() {
  system.private_file_modes()  // so that this machine's other users can't read what it saves
  options = cli.read<Options>("chute")
  folder: Path = options.data?.path() else "data"
  with saved_state.Store = database.open_in(folder) {
    database.upkeep().run(() => serve(options.listen))
  }
}
