// The limit on warnings for "ERR unavailable".
import server/scenarios { checkpoint, move_clock, set_disk_fault, wait }
import ../main { import_profiles, lines_about, send, send_all, with_server }

with scenarios

// While the disk's syncs fail, changes are refused for one cause, and lookups for another.
table Refused | line: Str             | cause: Str {
  add         | "ADD X 1998-06-12 Cy" | "it can't be saved now: busy"
  merge       | "MERGE D-9 D-10"      | "it can't be saved now: busy"
  look_up     | "LOOKUP E-2"          | "the changes that the query saw haven't been saved"
}

// Bursts begin on ticks, so each has time to finish, and none is within 0.1 s of the limit.
const tick = 300ms

type Ticks = Int where 1 <= it <= 24  // In eight bursts, no connection is silent for 60 s.
type Client = importer | staff
type Burst { delay: Ticks, client: Client, requests: [Refused; 3] }

test "each connection logs each cause at once, and again after ten seconds" (bursts: [Burst; 8]) {
  with_server(() => {
    import_profiles()
    set_disk_fault(:error)
    expect send("first", "MERGE E-2 R-7") == "ERR unconfirmed"

    var now = Clock.monotonic(), logged = List<(Client, Text, MonotonicTime)>()
    for burst in bursts {
      now += tick * burst.delay
      wait(now - Clock.monotonic())

      var expected = List<Text>()
      for request in burst.requests {
        was_just_logged = logged.any(((client, cause, at)) => {
          client == burst.client and cause == request.cause and now - at < 10s
        })

        if was_just_logged { continue }
        logged.push((burst.client, request.cause, now))
        expected.push("warn: request failed error={request.cause}")
      }

      since = checkpoint()
      replies = send_all(burst.client.name, burst.requests.map(request => copy request.line))
      expect replies.all(reply => reply == "ERR unavailable")
      expect lines_about(since, :failures) == expected
    }
  })
}

test "refusals that never let up are logged every ten seconds, even if the date changes" {
  with_server(() => {
    import_profiles()
    set_disk_fault(:full)
    since = checkpoint()
    for turn in 0..9 {
      expect send("staff", "MERGE E-2 R-7") == "ERR unavailable"
      expect lines_about(since, :failures).size == 1 + turn / 4
      move_clock(if turn < 4 { 1h } else { -1h })
      wait(3s)
    }
  })
}

test "a connection that has just been refused still logs every merge and unconfirmed change" {
  with_server(() => {
    import_profiles()
    since = checkpoint()
    set_disk_fault(:full)
    expect send_all("staff", List.filled(1_000, "MERGE E-2 R-7"))
      == List.filled(1_000, "ERR unavailable")
    expect lines_about(since, :failures)
      == ["warn: request failed error=it can't be saved now: full"]

    set_disk_fault(:ok)
    wait(5s)
    expect send_all("staff", List.filled(3, "MERGE E-2 R-7")) == List.filled(3, "OK R-7")

    set_disk_fault(:error)
    changes: List<Text> = ["MERGE D-9 D-10", "ADD X 1998-06-12 Cy"]
    expect send_all("staff", changes + changes) == List.filled(4, "ERR unconfirmed")

    cause = "error=the command may or may not have been saved"
    expect lines_about(since, :failures)[1..] == List.filled(2, "warn: request failed {cause}")
    expect lines_about(since, :merges) == [
      `info: merged survivor="R-7" absorbed="E-2" absorbed_count=1`,
      `info: already merged survivor="R-7" absorbed="" absorbed_count=0`,
      `info: already merged survivor="R-7" absorbed="" absorbed_count=0`,
      "warn: unconfirmed merge a=\"D-9\" b=\"D-10\" {cause}",
      "warn: unconfirmed merge a=\"D-9\" b=\"D-10\" {cause}",
    ]
  })
}
