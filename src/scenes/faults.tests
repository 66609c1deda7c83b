// What clients were told stays true through crashes, power failures and disk faults.
import server/scenarios { checkpoint }
import ../main { lines_about, restart, send, with_server }
import ../model { Step }
import ./history {
  add_five, History, look_up_all, preview_all, read_records, run_clients, run_in_turn, unexplained,
}

with scenarios

// ## While clients are busy

// This runs many times, each with a different fault inside `simulate`: a crash, a power loss, a
// full disk or a failed sync, at each write and sync in turn.
test "whatever fails, what any client was told stays true" {
  with_server(() => {
    before = add_five()
    during = simulate(() => run_clients("client", [
      [:merge(7, 10), :add(12, 1990)],
      [:merge(10, 9), :merge(12, 8)],
      [:look_up(7), :look_up(10), :look_up(8)],
    ]))

    after = look_up_all("after")
    last_write = run_in_turn("last", [:merge(11, 8)])
    restart(:power_loss)
    expect unexplained(before + during + after + last_write + look_up_all("restarted")) is none
  })
}

test "whatever fails, a mark that was confirmed stands until it's released" {
  with_server(() => {
    before = add_five() + run_in_turn("staff", [:apart(7, 8), :apart(10, 11)])
    during = simulate(() => run_clients("client", [
      [:merge(9, 7), :release(11, 10)],
      [:merge(9, 8), :apart(9, 10)],
      [:preview(9, 8), :merge(10, 11)],
    ]))

    after = preview_all("after")
    restart(:power_loss)
    expect unexplained(before + during + after + preview_all("restarted")) is none
  })
}

// Two clients correct one survivor differently, while a third merges its group.
test "whatever fails, a confirmed correction stands until the next one" {
  with_server(() => {
    before = add_five() + run_in_turn("staff", [:merge(7, 11), :apart(7, 8)])
    during = simulate(() => run_clients("client", [
      [:correct(11, 1992, :plain), :add(11, 1990)],
      [:correct(11, 1991, :titled), :correct(8, 1990, :titled)],
      [:merge(11, 10), :look_up(7)],
    ]))

    after = read_records("after")
    restart(:power_loss)
    restarted = read_records("restarted") + preview_all("restarted")
    expect unexplained(before + during + after + restarted) is none
  })
}

// A fault may cost an unconfirmed merge its line, but not one that a client was told had succeeded.
test "whatever fails, a confirmed merge is logged, and a logged merge is kept" {
  with_server(() => {
    _ = add_five()
    since = checkpoint()
    during = simulate(() => run_clients("client", [[:merge(7, 8)], [:merge(10, 9)]]))
    restart(:power_loss)

    for (absorbed, survivor) in [(7, 8), (10, 9)] {
      line = "info: merged survivor=\"{survivor}\" absorbed=\"{absorbed}\" absorbed_count=1"
      times_logged = lines_about(since, :merges).count(each => each == line)
      expect times_logged <= 1
      if during.any(call => call.result == "OK {survivor}") { expect times_logged == 1 }
      if times_logged == 1 {
        expect send("door", "LOOKUP {absorbed}").starts_with("OK {survivor} ")
      }
    }
  })
}

// ## While a snapshot is saved or loaded

// Takes the steps, and then stops and starts the server with each fault in turn. What `read_back`
// finds afterward has to agree with the model.
fn check_snapshot_faults(steps: List<Step>, read_back: fn(Str) -> History) {
  with_server(() => {
    before = add_five() + run_in_turn("staff", steps)
    simulate(() => restart(:clean_stop))
    expect unexplained(before + read_back("after")) is none
  })
}

test "whatever fails while a snapshot is saved or loaded, no merge is lost" {
  check_snapshot_faults([:merge(7, 10), :merge(8, 9), :merge(7, 9)], look_up_all)
}

test "whatever fails while a snapshot is saved or loaded, no mark is lost or brought back" {
  steps: List<Step> = [:apart(7, 8), :apart(9, 10), :apart(7, 11), :merge(7, 10), :release(11, 7)]
  check_snapshot_faults(steps, preview_all)
}

test "whatever fails while a snapshot is saved or loaded, no correction is lost" {
  steps: List<Step> = [:merge(7, 11), :correct(11, 1992, :titled), :correct(9, 1991, :titled)]
  check_snapshot_faults(steps, read_records)
}
