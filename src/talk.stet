// Handles one connection: it reads requests, passes them to the engine, and replies in order.
// ending.stet takes over when the connection ends.
import server/config
import server/listener
import server/state_machine
import ./ending { Handled, warn_cut_off }
import ./engine { Engine }
import ./protocol { BadLine, Request }
import ./request_log { log_outcome, Warnings }

const max_line_size = 1_024
const max_batch_size = 256  // Other clients wait while the engine runs a batch.

// A query's reply can be large, and is held until the client reads it. If memory fills up by then,
// a connection that holds much is killed. So this applies however much is free now.
const max_batch_queries = 32

// When memory is nearly full, even a whole batch of changes is too much to hold.
const small_batch_size = 16

pub const options: listener.Options = listener.Options {
  shutdown_timeout: 4s,
  write_timeout: ending.delivery_timeout,
  memory_per_connection: 2 * max_batch_size * max_line_size,  // a batch and its replies
}

// Requests that arrived together, and so can share one wait for the disk. A bad line ends a batch.
type Batch {
  requests: List<Request> = [],
  bad_line: BadLine? = none,
  has_change: Bool = false,  // The bad line counts too.
}

// A malformed request counts as handled, but a line that ends the connection doesn't.
fn Batch.handled_lines(self) -> Size {
  @requests.size + Int(@bad_line is some(reason) and reason is not :bad_command)
}

// The client may be speaking another protocol, so its later lines mustn't run as commands.
type BadCommand {}

pub fn handle_connection(edit connection: listener.Connection) {
  // A connection is warned of once at most, and none of its lines runs after that.
  claim warn_cut_off.calls.size <= 1
  claim before state_machine.call_all(_, _) { warn_cut_off never called }

  var handled = Handled {}, warnings = Warnings.new()
  loop {
    answer_batch(edit connection, edit handled, edit warnings) catch e {
      match e {
        BadCommand(_) => return ending.after_bad_command(edit connection, handled)
        listener.EndReason(reason) => {
          ending.after_failure(connection, reason, handled)
          fail reason
        }
      }
    }
  }
}

fn answer_batch(
  edit connection: listener.Connection,
  edit handled: Handled,
  edit warnings: Warnings,
) {
  connection.mark_idle()  // A shutdown doesn't wait for a connection that is between requests.
  batch = read_batch(edit connection)

  // Nothing can fail between counting the lines and running them, but sending their replies can.
  handled.add(batch.handled_lines(), batch.has_change)
  Batch { requests, bad_line, .. } = take batch
  connection.send(answer(requests, edit warnings))

  if bad_line is some(reason) {
    if reason is :bad_command { fail BadCommand {} }
    connection.send("{protocol.format_bad_line(reason)}\n")
  }

  connection.flush()  // Replies would otherwise pile up in memory while later batches run.
}

// Runs and logs the requests, and returns their replies' lines. It takes the requests, so that only
// those lines are held while a slow client reads them.
fn answer(take requests: List<Request>, edit warnings: Warnings) -> Text {
  replies = state_machine.call_all(Engine, requests)
  for index, reply in replies { log_outcome(requests[index], reply, edit warnings) }
  replies.map(reply => "{protocol.format_reply(reply)}\n").join("")
}

// Waits for one line, and then takes those that have already arrived.
fn read_batch(edit connection: listener.Connection) -> Batch {
  var batch = Batch {}, queries = 0
  loop {
    line = connection.read_line(max_line_size)
    batch.has_change = batch.has_change or protocol.is_change(line)
    request = protocol.parse(line) catch reason {
      batch.bad_line = reason
      return batch
    }

    if request is :look_up(_) { queries += 1 }
    batch.requests.push(request)

    // A line that's too long is left for the next batch, so that this one is still answered.
    has_next_line = connection.buffered().first_items(max_line_size + 1).has('\n')
    if not has_next_line or is_batch_full(batch.requests.size, queries) { return batch }
  }
}

fn is_batch_full(size: Size, queries: Int) -> Bool {
  size == max_batch_size
    or queries == max_batch_queries
    or (size == small_batch_size and not config.has_memory_for_growth())
}
