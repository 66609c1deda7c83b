// Starts the built server as an office might by mistake: on a port that's in use, on the wrong
// folder, and with its log on a full device. It also checks who may read the data.
import exec
import io
import system
import unix
import ./harness { check_across_restarts, check_reply, server_command, start_server, stop_cleanly }

fn check_data() { check_reply("LOOKUP 007", "OK 8 2000-02-29 Ann") }

fn check_refuses_to_start(options: exec.Start, folder: Str, exit_code: Int) {
  run = exec.run(server_command(folder), options, timeout: 30s)
  if run.status != :exited(exit_code) { panic("the server didn't exit with {exit_code}") }
  if run.unchecked_output.contains("listening on") { panic("the server listened") }
}

fn check_port_in_use() {
  check_refuses_to_start(exec.Start {}, "other", 1)
  check_data()
}

fn check_private(path: Path) {
  :ok(file) = FileInfo.stat(:path(path), true) else panic("{path} can't be examined")
  if file.mode & 0o077 != 0 { panic("other users have access to {path}") }
}

fn check_data_is_private() {
  names = io.list_names("data")
  if names.is_empty() { panic("nothing was saved") }
  check_private("data")
  for name in names { check_private("data/{name}") }
}

fn check_mistyped_folder() {
  options = exec.Start { settings: [exec.EnvVar { name: "DATA_THERE", value: "1" }] }
  check_refuses_to_start(options, "dada", 2)
  if io.exists("dada") { panic("the mistyped folder was made") }

  server = start_server(options)
  check_data()
  stop_cleanly(server)
}

fn check_full_log() {
  options = exec.Start { error: :file("/dev/full", :append) }
  server = start_server(options)
  check_reply("ADD P 1990-01-01 Pat", "OK")
  check_reply("ADD Q 1991-01-01 Pat", "OK")
  check_reply("MERGE Q P", "OK P")
  stop_cleanly(check_across_restarts(server, options, () => {
    check_reply("LOOKUP Q", "OK P 1990-01-01 Pat")
  }))
}

fn main() {
  server = start_server()
  for id in ["007", "8"] { check_reply("ADD {id} 2000-02-29 Ann", "OK") }
  check_reply("MERGE 007 8", "OK 8")
  check_port_in_use()
  stop_cleanly(server)

  check_data_is_private()
  check_mistyped_folder()
  check_full_log()
}
