// The replies and the log, compared with those of the plain model in src/model.tests.
import random
import server/scenarios { checkpoint }
import ../main { absorbed_ids, field, lines_about, restart, Restart, send_all, with_server }
import ../model { Model, Number, Spelling, Step, Year }

with scenarios

// Sorts the absorbed identifiers after the first, as the model does.
fn in_model_order(line: Str) -> Text {
  if not line.contains(" absorbed=") { return line }
  var ids = absorbed_ids(line)
  if ids.is_empty() { return line }
  ids[1..].sort()
  line.replace("absorbed=\"{field(line, "absorbed")}\"", "absorbed=\"{ids.join(" ")}\"")
}

// The model, and all the lines that it has logged since the checkpoint.
type Comparison { since: scenarios.Checkpoint, model: Model = Model.new(), log: List<Text> = [] }

// Sends the steps together, so that each log line also has to go with the right request. Then it
// compares their replies, and the whole log so far, with the model's.
fn Comparison.check(edit self, connection: Str, steps: [Step]) {
  for i, reply in send_all(connection, steps.map(step => step.line())) {
    if @model.log_line(steps[i]) is some(line) { @log.push(line) }
    expect reply == @model.reply_to(steps[i])
  }

  @check_log()
}

fn Comparison.check_log(self) {
  expect lines_about(@since, :requests).map(line => in_model_order(line)) == @log
}

type Round { steps: [Step; 8], then: Restart? }

test "the log and the replies agree with the model" (years: [Year; 5], rounds: [Round; 3]) {
  with_server(() => {
    var comparison = Comparison { since: checkpoint() }
    comparison.check("import", List.filled_by(5, i => Step.add(7 + i, years[i])))
    for number, round in rounds {
      comparison.check("staff-{number}", round.steps)
      if round.then is some(how) { restart(how) }
      comparison.check_log()
    }
  })
}

// Freely drawn steps seldom release a mark, or put several between two groups. These often do.
test "a long review agrees with the model, across restarts" (years: [Year; 6], seed: u64) {
  var rng = random.new(seed)
  with_server(() => {
    var comparison = Comparison { since: checkpoint() }
    var steps = List.filled_by(6, i => Step.add(7 + i, years[i]))
    for round in 0..4 {
      for _ in 0..15 {
        (a, b) = (Number(7 + rng.below(6)), Number(7 + rng.below(6)))
        change: Step = match rng.below(5) {
          0 | 1 => :apart(a, b)
          2 | 3 => :release(a, b)
          else => :merge(a, b)
        }

        steps.append([:preview(a, b), change, :preview(b, a), :members(a, none)])
        steps.append([:correct(a, 1990 + rng.below(3), Spelling.all[rng.below(2)]), :look_up(a)])
      }

      comparison.check("staff-{round}", steps)
      restart(if rng.below(2) == 0 { :power_loss } else { :clean_stop })
      steps.clear()
    }
  })
}
