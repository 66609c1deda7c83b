// alumni --listen HOST:PORT [--data DIR]
//
// Merges duplicate alumni profiles, and finds the survivor by any identifier. README.md describes
// the protocol.
import cli
import net
import system
import tasks
import server/listener
import server/state_machine
import ./ending
import ./engine { Engine }
import ./talk

data Options is cli.Cli {
  listen: net.Address,  // where clients connect
  data: cli.File?,      // the folder that holds the profiles (data by default)
}

fn serve(address: net.Address) {
  has_listened = listener.serve(
    address.host,
    address.port,
    talk.options,
    port => Console.line("listening on {address.line_with_port(port)}"),
    connection => talk.handle_connection(edit connection),
    ending.before_close,
  )
  if not has_listened { tasks.quit(1) }
}

fn main() {
  system.private_file_modes()  // so that this machine's other users can't read what it saves
  options = cli.read<Options>("alumni")
  folder: Path = options.data?.path() else "data"
  with Engine = state_machine.new() { engine.run(folder, () => serve(options.listen)) }
}
