// Handles one connection: it reads requests, passes them to the engine, and replies in order.
import logging
import net
import tasks
import server/config
import server/listener
import server/state_machine
import ./engine { Engine }
import ./protocol { BadLine, Request }
import ./request_log { log_outcome, Warnings }

const max_line_size = 1_024
const max_batch_size = 256  // Other clients wait while the engine runs a batch.

// A lookup's reply is large, and is held until the client reads it. Memory may fill up meanwhile,
// and a connection that holds much is then killed. So this applies however much is free now.
const max_batch_lookups = 32

// When memory is nearly full, even a whole batch of changes is too much to hold.
const small_batch_size = 16

const delivery_check_interval = 20ms

pub const options: listener.Options = listener.Options {
  shutdown_timeout: 4s,
  memory_per_connection: 2 * max_batch_size * max_line_size,  // a batch and its replies
}

// Requests that arrived together, and so can share one wait for the disk. A bad line ends a batch.
type Batch { requests: List<Request>, bad_line: BadLine? = none, is_bad_change: Bool = false }

// The lines that one connection has had handled, which means run, refused or found malformed.
type Handled { lines: Size = 0, has_change: Bool = false }

fn Handled.add(edit self, batch: Batch) {
  @lines += batch.requests.size
  if batch.bad_line is some(reason) and reason is not :bad_command { @lines += 1 }
  if batch.is_bad_change or batch.requests.any(request => request is :execute(_)) {
    @has_change = true
  }
}

pub fn handle_connection(edit connection: listener.Connection) {
  // A connection is warned of once at most, and none of its lines runs after that.
  claim warn_cut_off.calls.size <= 1
  claim before state_machine.call_all(_, _) { warn_cut_off never called }

  var handled = Handled {}
  answer_lines(edit connection, edit handled) catch reason {
    if reason is :closed | :idle and connection.buffered_size() > 0 {
      warn_cut_off(handled)
      _ = Net.write(connection.socket, "ERR unfinished\n")
    } else if handled.has_change and is_cut_off(connection.socket, reason) {
      warn_cut_off(handled)
    }

    fail reason
  }

  if handled.has_change { warn_cut_off(handled) }  // It was closed for "ERR bad_command".
}

fn warn_cut_off(handled: Handled) {
  logging.log(:warn, "connection cut off", numbers: [("lines", handled.lines)])
}

// Whether the client may have missed replies, or sent lines that won't run, other than by a stop.
fn is_cut_off(socket: net.Conn, reason: listener.EndReason) -> Bool {
  match reason {
    :too_long => true
    :aborted => not tasks.is_canceled()  // A stop cancels the connections that it can't wait for.
    :idle => Net.unacked_bytes(socket) > 0
    :closed => does_delivery_fail(socket)
    :full | :draining | :stopped(_) => false
  }
}

// Waits for a client that has finished sending to take the rest of its replies. One that has left
// altogether looks the same at first, until a reply reaches it and it resets the connection.
fn does_delivery_fail(socket: net.Conn) -> Bool {
  var left = Net.unacked_bytes(socket), last_progress = Clock.monotonic()
  Net.shutdown(socket)  // so that a client that's reading to the end isn't kept waiting
  loop {
    if Net.peek(socket) is :broken { return true }
    if left == 0 or listener.is_stopping() { return false }
    if Clock.monotonic() - last_progress >= options.write_timeout { return true }
    if tasks.sleep(delivery_check_interval) is not :woke { return false }

    still_left = Net.unacked_bytes(socket)
    if still_left < left { last_progress = Clock.monotonic() }
    left = still_left
  }
}

// Returns only after a line that isn't a command. Every other ending is a failure.
fn answer_lines(edit connection: listener.Connection, edit handled: Handled) {
  var warnings = Warnings.new()
  loop {
    connection.mark_idle()  // A shutdown doesn't wait for a connection that is between requests.
    batch = read_batch(edit connection)
    handled.add(batch)  // Nothing can fail between here and running them, but sending can.
    Batch { requests, bad_line, .. } = take batch
    connection.send(answer(requests, edit warnings))

    if bad_line is some(reason) {
      connection.send("{protocol.format_bad_line(reason)}\n")

      // The client may be speaking another protocol, so its later lines mustn't run as commands.
      if reason is :bad_command { return }
    }

    connection.flush()  // Replies would otherwise pile up in memory while later batches run.
  }
}

// Runs and logs the requests, and returns their replies' lines. It takes the requests, so that only
// those lines are held while a slow client reads them.
fn answer(take requests: List<Request>, edit warnings: Warnings) -> Text {
  replies = state_machine.call_all(Engine, requests)
  for index, reply in replies { log_outcome(requests[index], reply, edit warnings) }
  replies.map(reply => "{protocol.format_reply(reply)}\n").join("")
}

// Waits for one line, and then takes those that have already arrived.
fn read_batch(edit connection: listener.Connection) -> Batch {
  var requests = List<Request>(), lookups = 0
  loop {
    line = connection.read_line(max_line_size)
    request = protocol.parse(line) catch reason {
      return Batch { requests, bad_line: reason, is_bad_change: protocol.is_change(line) }
    }

    if request is :look_up(_) { lookups += 1 }
    requests.push(request)

    // A line that's too long is left for the next batch, so that this one is still answered.
    has_next_line = connection.buffered().first_items(max_line_size + 1).has('\n')
    if not has_next_line or is_batch_full(requests.size, lookups) { return Batch { requests } }
  }
}

fn is_batch_full(size: Size, lookups: Int) -> Bool {
  size == max_batch_size
    or lookups == max_batch_lookups
    or (size == small_batch_size and not config.has_memory_for_growth())
}

// The listener calls this whenever a connection ends, unless handle_connection returned normally.
pub fn send_goodbye(socket: net.Conn, reason: listener.EndReason) {
  match reason {
    :full => _ = Net.write(socket, "ERR unavailable\n")
    :too_long => _ = Net.write(socket, "ERR too_long\n")
    :draining | :idle | :stopped(_) | :closed | :aborted => {}
  }
}
