// Clients that act at the same time.
import tasks
import server/scenarios
import ../main { send, with_server }
import ../model { Step }
import ./history { add_five, look_up_all, run_clients, unexplained }

with scenarios

test "clients that act at once get answers that they could have got by taking turns" {
  with_server(() => {
    before = add_five()
    during = simulate(only: [], () => run_clients("client", [
      [:merge(7, 10), :look_up(7), :merge(12, 7)],
      [:merge(10, 9), :add(12, 1990), :look_up(10)],
      [:merge(8, 7), :add(12, 1992), :merge(11, 9)],
      [:look_up(7), :look_up(10), :look_up(12), :look_up(7)],
    ]))

    expect during.all(call => call.result is some(reply) and reply != "ERR unavailable")
    expect unexplained(before + during + look_up_all("after")) is none
  })
}

test "so do clients with any requests" (a: [Step; 4], b: [Step; 4], c: [Step; 4]) {
  with_server(() => {
    before = add_five()
    during = run_clients("client", [a.list(), b.list(), c.list()])
    expect during.all(call => call.result is some(reply) and reply != "ERR unavailable")
    expect unexplained(before + during + look_up_all("after")) is none
  })
}

fn send_at_once(first: Str, second: Str) -> (Text, Text) {
  simulate(only: [], () => tasks.all(() => send("first", first), () => send("second", second)))
}

test "of two merges that a mark doesn't allow together, one wins" {
  with_server(() => {
    for id in ["A", "B", "X"] { expect send("import", "ADD {id} 1998-06-12 Ann") == "OK" }
    expect send("staff", "APART A B") == "OK"
    expect send_at_once("MERGE X A", "MERGE X B") is ("OK A", "ERR kept_apart A B")
      | ("ERR kept_apart B A", "OK B")
  })
}

test "of a mark and a merge of the same pair, one wins" {
  with_server(() => {
    for id in ["P", "Q"] { expect send("import", "ADD {id} 1998-06-12 Ann") == "OK" }
    expect send_at_once("APART P Q", "MERGE P Q") is ("OK", "ERR kept_apart P Q")
      | ("ERR same_person", "OK P")
  })
}
