// Handles one connection: it reads each line, passes it to the engine, and sends the reply.
import logging
import net
import server/listener
import server/state_machine
import ./engine { Engine }
import ./protocol { Reply, Request }

const max_line_size = 1_024

pub const options: listener.Options = listener.Options { shutdown_timeout: 4s }

pub fn handle_connection(edit connection: listener.Connection) {
  loop {
    connection.mark_idle()  // A shutdown doesn't wait for a connection that is between requests.
    line = connection.read_line(max_line_size)
    request = protocol.parse(line) catch reason {
      connection.send("{protocol.format_bad_line(reason)}\n")

      // The client may be speaking another protocol, so its later lines mustn't run as commands.
      if reason is :bad_command { return }
      continue
    }

    for reply in state_machine.call_all(Engine, [request]) {
      log_outcome(request, reply)
      connection.send("{protocol.format_reply(reply)}\n")
    }
  }
}

fn log_outcome(request: Request, reply: Reply) {
  match reply {
    :answered(:merged(merge)) => logging.log(
      :info,
      if merge.absorbed_count == 0 { "already merged" } else { "merged" },
      fields: [("survivor", "{merge.survivor}"), ("absorbed", "{merge.absorbed.join(" ")}")],
      numbers: [("absorbed_count", merge.absorbed_count)],
    )
    :failed(failure) => {
      if request is :execute(:merge(a, b)) and not failure.had_no_effect() {
        logging.warn("unconfirmed merge", [("a", "{a}"), ("b", "{b}"), ("error", "{failure}")])
      } else {
        logging.warn("request failed", [("error", "{failure}")])
      }
    }
    :answered(:added) | :refused(_) | :looked_up(_) => {}
  }
}

// The listener calls this whenever a connection ends, unless handle_connection returned normally.
pub fn send_goodbye(socket: net.Conn, reason: listener.EndReason) {
  match reason {
    :full => _ = Net.write(socket, "ERR unavailable\n")
    :too_long => _ = Net.write(socket, "ERR too_long\n")
    :draining | :idle | :stopped(_) | :closed | :aborted => {}
  }
}
