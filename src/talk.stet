// Handles one connection: it reads each line, passes it to the engine, and sends the reply.
import net
import server/listener
import server/state_machine
import ./engine { Engine }
import ./protocol

const max_line_size = 1_024

pub const options: listener.Options = listener.Options { shutdown_timeout: 4s }

pub fn handle_connection(edit connection: listener.Connection) {
  loop {
    connection.mark_idle()  // A shutdown doesn't wait for a connection that is between requests.
    line = connection.read_line(max_line_size)
    request = protocol.parse(line) catch reason {
      connection.send("{protocol.format_bad_line(reason)}\n")

      // The client may be speaking another protocol, so its later lines mustn't run as commands.
      if reason is :bad_command { return }
      continue
    }

    for reply in state_machine.call_all(Engine, [request]) {
      connection.send("{protocol.format_reply(reply)}\n")
    }
  }
}

// The listener calls this whenever a connection ends, unless handle_connection returned normally.
pub fn send_goodbye(socket: net.Conn, reason: listener.EndReason) {
  match reason {
    :full => _ = Net.write(socket, "ERR unavailable\n")
    :too_long => _ = Net.write(socket, "ERR too_long\n")
    :draining | :idle | :stopped(_) | :closed | :aborted => {}
  }
}
