// What becomes of a merge that's under way when the server is stopped.
import tasks
import server/scenarios { checkpoint, send_sigterm, set_disk_fault, wait, write_bytes }
import ../main { import_profiles, lines_about, send, with_server }

with scenarios

test "a merge that has begun is answered and logged before a shutdown" {
  with_server(() => {
    import_profiles()
    since = checkpoint()
    set_disk_fault(:slow(1s))
    (reply, _) = tasks.all(
      () => send("staff", "MERGE E-2 R-7"),
      () => {
        wait(100ms)
        send_sigterm()
      },
    )
    expect reply == "OK R-7"
    expect lines_about(since, :merges).size == 1
  })
}

test "a merge that a shutdown can't wait for is logged as unconfirmed" {
  with_server(() => {
    import_profiles()
    since = checkpoint()
    set_disk_fault(:slow(8s))
    expect write_bytes("staff", "MERGE E-2 R-7\n", 100ms).bytes() == ""
    send_sigterm()
    expect since.was_logged(`warn: unconfirmed merge a="E-2" b="R-7"`)
  })
}
