import sim
import tasks
import time
import ./directory { SnapshotRow }
import ./model { Model, Number, Spelling, Step, Year }
import ./protocol

fn reply_to(edit directory: Directory, step: Step) -> Text {
  request = protocol.parse(step.line()) catch _ { panic("a step's line is valid") }
  match request {
    :look_up(query) => protocol.format_reply(:looked_up(look_up(directory, query)))
    :execute(command) => {
      answer = execute(edit directory, command) catch reason {
        return protocol.format_reply(:refused(reason))
      }

      protocol.format_reply(:answered(answer))
    }
  }
}

type Event = step(Step) | restart

// The first four profiles are added beforehand, so that most merges have something to join.
test "every reply agrees with the model, across snapshots" (years: [Year; 4], events: List<Event>) {
  var directory = Directory.new(), model = Model.new()
  imports = List.filled_by(4, i => Event.step(:add(Number(7 + i), years[i])))
  for event in imports + events {
    match event {
      :step(step) => expect reply_to(edit directory, step) == model.reply_to(step)
      :restart => directory = directory.through_snapshot()
    }

    for id in 7..=12 {
      previews = List.filled_by(6, i => Step.preview(id, 7 + i))
      for step in previews + [:look_up(id), :record(id), :members(id, none)] {
        expect reply_to(edit directory, step) == model.reply_to(step)
      }
    }
  }
}

test "the order of the merges doesn't matter" (years: [Year; 6], pairs: List<(Number, Number)>) {
  var forward = Directory.new(), backward = Directory.new()
  for i, year in years { _ = reply_to(edit forward, :add(7 + i, year)) }
  for i, year in reverse years { _ = reply_to(edit backward, :add(7 + i, year)) }
  for (a, b) in pairs { _ = reply_to(edit forward, :merge(a, b)) }
  for (a, b) in reverse pairs { _ = reply_to(edit backward, :merge(b, a)) }

  for id in 7..=12 { expect forward.look_up("{id}") == backward.look_up("{id}") }
}

test "it doesn't matter whether corrections come before or after the merges" (
  years: [Year; 6],
  pairs: List<(Number, Number)>,
  corrections: List<(Number, Year, Spelling)>,
) {
  adds = List.filled_by(6, i => Step.add(7 + i, years[i]))
  merges = pairs.map(((a, b)) => Step.merge(a, b))
  corrects = corrections.map(((id, year, spelling)) => Step.correct(id, year, spelling))

  var early = Directory.new(), late = Directory.new()
  for step in adds + corrects + merges { _ = reply_to(edit early, step) }
  for step in adds + merges + corrects { _ = reply_to(edit late, step) }
  for id in 7..=12 { expect early.look_up("{id}") == late.look_up("{id}") }
}

// README.md lets a program repeat these blindly.
test "an addition, a merge or a mark that's sent again undoes nothing but a release" (
  years: [Year; 6],
  steps: List<Step>,
) {
  var directory = Directory.new(), confirmed = List<Step>()
  for step in List.filled_by(6, i => Step.add(7 + i, years[i])) + steps {
    if reply_to(edit directory, step).starts_with("OK") { confirmed.push(step) }
  }

  for step in confirmed {
    if step is :release(_, _) | :correct(_, _, _) { continue }
    var repeated = copy directory
    _ = reply_to(edit repeated, step)
    for a in 7..=12 {
      for query in [Step.look_up(a), :record(a)] {
        expect reply_to(edit repeated, query) == reply_to(edit directory, query)
      }

      for b in 7..=12 {
        preview = reply_to(edit repeated, :preview(a, b))
        expect preview == reply_to(edit directory, :preview(a, b))
          or (step is :apart(_, _) and preview.starts_with("ERR kept_apart"))
      }
    }
  }
}

test "a snapshot that contradicts itself stops the load" {
  sim.allow_panics(1)
  ann = Profile { id: "7", recorded: time.Date { year: 1998, month: 6, day: 12 }, name: "Ann" }
  bad_row = each(
    SnapshotRow.profile(Profile { ..ann, name: "Bo" }),
    :absorbed("7", "8"),
    :absorbed("8", "7"),
    :absorbed("7", "9"),
    :apart("7", "8"),
    :apart("7", "7"),
  )

  var restored = Directory.new()
  restored.restore(:profile(ann))
  restored.restore(:profile(Profile { ..ann, id: "9" }))
  restored.restore(:apart("7", "9"))
  expect tasks.isolated(() => {
    var loading = copy restored
    loading.restore(bad_row)
  }) fails tasks.StopReport { .. }
}
