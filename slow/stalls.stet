// Waits out the real 60 s for clients that stall. A scene's sockets don't show which replies were
// delivered. From an empty folder:
//
//     PROGRAM=PROJECT/tmp/main PORT=7401 stet run PROJECT/slow/stalls.stet
import net
import tasks
import /test/harness {
  backlog, connect_and_send, cut_offs, read_to_end, start_server, stop_cleanly, with_log,
}

fn main() {
  server = start_server(with_log())

  unfinished = connect_and_send("MERGE L-1 L-1")
  finished = connect_and_send("ADD L-1 2000-01-01 One\n")
  not_reading = connect_and_send(backlog(401))
  half_closed = connect_and_send(backlog(402))
  Net.shutdown(half_closed)

  _ = tasks.sleep(58s)
  if cut_offs() != [] { panic("a client was given up on too soon") }
  _ = tasks.sleep(12s)
  if cut_offs().sorted() != [0, 401, 402] { panic("the warnings' counts were {cut_offs()}") }
  if read_to_end(unfinished) != "ERR unfinished\n".bytes { panic("a stalled line got no error") }
  if read_to_end(finished) != "OK\n".bytes { panic("a quiet client got an error") }

  Net.close(not_reading)
  Net.close(half_closed)
  stop_cleanly(server)
}
