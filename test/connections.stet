// Fills the built server with connections, by giving it few file descriptors. The next client has
// to be turned away with nothing done, and those that use their place have to keep it.
import exec
import net
import tasks
import ./harness { ask, connect, receive, start_server, stop_cleanly }

const max_files = 64

// Returns a new connection that has added profile n, or none if the server had no room for it.
fn join(n: Int) -> net.Conn? {
  connection = connect()
  reply = ask(connection, "ADD {n} 1998-06-12 Ann")
  if reply == "OK\n" { return connection }
  if reply != "ERR unavailable\n" { panic("a new client was told {reply}") }
  if receive(connection) != "" { panic("a client that was turned away wasn't closed") }
  none
}

// The server takes a moment to notice that a client has left, and gives a silent one 5 s.
fn join_soon(n: Int) -> net.Conn {
  for _ in 0..200 {
    if join(n) is some(connection) { return connection }
    _ = tasks.sleep(100ms)
  }

  panic("no place was freed")
}

fn main() {
  files = exec.ResourceLimit { resource: :files, soft: max_files, hard: max_files }
  server = start_server(exec.Start { limits: [files] })

  silent = connect()
  var admitted = List<net.Conn>()
  while join(admitted.size) is some(connection) {
    admitted.push(connection)
    if admitted.size == max_files { panic("no client was turned away") }
  }

  turned_away = admitted.size
  if turned_away < max_files / 4 { panic("only {turned_away} clients were let in") }
  for connection in admitted {
    if ask(connection, "LOOKUP {turned_away}") != "ERR unknown_id\n" {
      panic("a client lost its place, or the refused request was run")
    }
  }

  // A client that has never sent a request gives way, and so does one that leaves.
  admitted.push(join_soon(turned_away))
  goodbye = receive(silent)
  if goodbye != "ERR unavailable\n" or receive(silent) != "" {
    panic("the silent client was told {goodbye}, or wasn't closed")
  }

  _ = admitted.pop()
  _ = join_soon(turned_away)

  admitted.clear()
  stop_cleanly(server)
}
