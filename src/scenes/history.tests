// What the scenes of races and faults share. They record what each client was told, and then look
// for an order of those calls in which the model gives the same replies.
import concurrency_check { Call, Timing }
import tasks
import server/scenarios { close }
import ../main { send }
import ../model { Model, Step }

pub type History = List<Call<Step, Text>>

// Returns the reply, or none if the client can't tell what became of its request.
fn attempt(connection: Str, step: Step) -> Text? {
  reply = send(connection, step.line())
  if reply is not "" | "ERR unconfirmed" { return reply }
  close(connection)  // so that a late reply isn't taken for the next request's
  none
}

// Runs the clients at the same time, each with its own steps and connection.
pub fn run_clients(name: Str, clients: [List<Step>]) -> History {
  pace = Timing { gaps: [0s, 1ms, 150ms] }
  calls = tasks.map_index(clients.size, client => {
    clients[client].map(step => {
      concurrency_check.call_or_unknown(step, pace, each => attempt("{name}-{client}", each))
    })
  })

  concurrency_check.merge(calls)
}

// Each of these has to be answered, so that a server that stays down can't pass.
pub fn run_in_turn(name: Str, steps: List<Step>) -> History {
  calls = run_clients(name, [steps])
  expect calls.all(call => call.result is some(reply) and reply != "ERR unavailable")
  calls
}

pub fn add_five() -> History {
  run_in_turn("import", [
    :add(7, 1992),
    :add(8, 1991),
    :add(9, 1991),
    :add(10, 1991),
    :add(11, 1990),
  ])
}

pub fn look_up_all(name: Str) -> History {
  run_in_turn(name, List.filled_by(6, i => :look_up(7 + i)))
}

// A preview shows a mark without changing anything.
pub fn preview_all(name: Str) -> History {
  pairs = List.filled_by(25, i => (7 + i / 5, 7 + i % 5)).filter(((a, b)) => a < b)
  run_in_turn(name, pairs.map(((a, b)) => :preview(a, b)))
}

pub fn read_records(name: Str) -> History {
  run_in_turn(name, List.filled_by(5, i => :record(7 + i))) + look_up_all(name)
}

// Returns a call whose reply the model can't give, in any order that the calls' times allow.
pub fn unexplained(calls: History) -> Call<Step, Text>? {
  concurrency_check.find_violation(Model.new(), calls, (model, call) => {
    call.result == "ERR unavailable" or call.result == model.reply_to(call.request)
  })
}
