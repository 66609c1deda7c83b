// Keeps the directory in memory and on disk. One task runs the calls one at a time, and a caller
// gets its answer only once all that the answer depends on is saved.
import bytes { Bytes }
import error
import server/state_machine
import ./directory { Directory, Merge, Refusal }
import ./profile { Id, Profile }

pub type Command = add(Profile) | merge(Id, Id)
pub type Answer = added | merged(Merge)

Command is Bytes

pub shared port Engine = state_machine.Machine<Directory, Command, Id, Answer, Refusal, Profile?>

// Loads what's saved in `folder`, and answers calls to Engine for as long as `serve` runs.
pub fn run(folder: Path, serve: concurrent fn() fails error.Error) {
  state_machine.run(
    Engine,
    folder,
    Directory.new,
    execute: execute,
    look_up: Directory.look_up,
    serve: serve,
  )
}

fn execute(edit directory: Directory, command: Command) -> Answer {
  match command {
    :add(profile) => {
      directory.add(profile)
      :added
    }
    :merge(a, b) => :merged(directory.merge(a, b))
  }
}
