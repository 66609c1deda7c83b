// How a connection ends: the last reply that it gets, and whether it's warned of as cut off.
//
// talk.stet calls `after_bad_command` for a line that isn't a command, and `after_failure` when a
// read or a write fails, which is also how an ordinary close shows. After any failure, the listener
// then calls `before_close`.
import logging
import net
import tasks
import server/listener
import ./protocol { Goodbye }

// How long a client may go without accepting any of its replies.
pub const delivery_timeout = 60s

const delivery_check_interval = 20ms

// The lines that one connection has had handled, which means run, refused or found malformed.
pub data Handled { lines: Size = 0, has_change: Bool = false }

pub fn Handled.add(edit self, lines: Size, has_change: Bool) {
  @lines += lines
  if has_change { @has_change = true }
}

pub fn after_bad_command(edit connection: listener.Connection, handled: Handled) {
  // This goes through the connection, which may still hold the replies that come before it.
  connection.send("{protocol.format_bad_line(:bad_command)}\n") catch reason {
    after_failure(connection, reason, handled)
    fail reason
  }

  if handled.has_change { warn_cut_off(handled) }
}

// This can take `delivery_timeout` or longer, if a client is slow to take its last replies.
pub fn after_failure(
  connection: listener.Connection,
  reason: listener.EndReason,
  handled: Handled,
) {
  if reason is :closed | :idle and connection.buffered_size() > 0 {
    warn_cut_off(handled)
    send_goodbye(connection.socket, :unfinished)
    return
  }

  if not handled.has_change { return }

  // The client may have missed replies, or sent lines that won't run, other than by a stop.
  is_cut_off = match reason {
    :too_long => true
    :aborted => not tasks.is_canceled()  // A stop cancels the connections that it can't wait for.
    :idle => Net.unacked_bytes(connection.socket) > 0
    :closed => shut_down_and_await_delivery(connection.socket) is :failed
    :full | :draining | :stopped(_) => false
  }

  if is_cut_off { warn_cut_off(handled) }
}

// The listener also calls this for a client that it has no room for, which talk.stet never sees.
pub fn before_close(socket: net.Conn, reason: listener.EndReason) {
  match reason {
    :full => send_goodbye(socket, :unavailable)
    :too_long => send_goodbye(socket, :too_long)
    :draining | :idle | :stopped(_) | :closed | :aborted => {}
  }
}

fn send_goodbye(socket: net.Conn, goodbye: Goodbye) { _ = Net.write(socket, goodbye.line) }

pub fn warn_cut_off(handled: Handled) {
  logging.log(:warn, "connection cut off", numbers: [("lines", handled.lines)])
}

type Delivery = complete | failed | server_stopping

// Waits for a client that has finished sending to take the rest of its replies. One that has left
// altogether looks the same at first, until a reply reaches it and it resets the connection.
fn shut_down_and_await_delivery(socket: net.Conn) -> Delivery {
  var left = Net.unacked_bytes(socket), last_progress = Clock.monotonic()
  Net.shutdown(socket)  // so that a client that's reading to the end isn't kept waiting
  loop {
    if Net.peek(socket) is :broken { return :failed }
    if left == 0 { return :complete }
    if listener.is_stopping() { return :server_stopping }
    if Clock.monotonic() - last_progress >= delivery_timeout { return :failed }
    if tasks.sleep(delivery_check_interval) is not :woke { return :server_stopping }

    still_left = Net.unacked_bytes(socket)
    if still_left < left { last_progress = Clock.monotonic() }
    left = still_left
  }
}
