// What's logged about each request: every change to a group, a mark or a profile, and failures.
import error
import logging
import ./directory { Correction }
import ./profile { Id, Profile }
import ./protocol { Reply, Request }

const warning_interval = 10s

// When one connection last logged each cause of "ERR unavailable". A cause is the error's message,
// which is what the log shows, and the engine has only a few of those.
pub type Warnings { last_logged: Map<Text, MonotonicTime> = Map() }

pub fn Warnings.new() -> Warnings { Warnings {} }

// Returns whether to log the cause now, and if so, remembers that it was.
fn Warnings.admit(edit self, cause: Str, now: MonotonicTime) -> Bool {
  if @last_logged.get(cause) is some(last) and now - last < warning_interval { return false }
  @last_logged[cause] = now
  true
}

pub fn log_outcome(request: Request, reply: Reply, edit warnings: Warnings) {
  // Whatever was refused before, a merge that took effect, or may have, gets its line.
  claim if reply is :answered(:merged(_)) { logging.log called }
  claim if request is :execute(:merge(_, _)) and reply is :failed(failure) {
    failure.had_no_effect() or logging.warn called
  }

  claim if (request, reply) is (:execute(:apart(_, _)), :answered(:marked(true)))
      | (:execute(:release(_, _)), :answered(:released(true))) {
    logging.log called
  }

  claim if request is :execute(:correct(_)) {
    match reply {
      :answered(:corrected(some(_))) => logging.log called
      :failed(failure) => failure.had_no_effect() or logging.warn called
      else => true
    }
  }

  // Nothing is logged for a refusal, for a query that's answered, or for a mark or a profile that
  // didn't change.
  claim if reply is :refused(_)
      | :looked_up(_)
      | :answered(:marked(false) | :released(false) | :corrected(none)) {
    logging.log never called and logging.warn never called
  }

  match reply {
    :answered(:merged(merge)) => logging.log(
      :info,
      if merge.absorbed_count == 0 { "already merged" } else { "merged" },
      fields: [("survivor", "{merge.survivor}"), ("absorbed", "{merge.absorbed.join(" ")}")],
      numbers: [("absorbed_count", merge.absorbed_count)],
    )
    :answered(:marked(is_new)) => if is_new and request is :execute(:apart(a, b)) {
      logging.log(:info, "kept apart", fields: [("a", "{a}"), ("b", "{b}")])
    }
    :answered(:released(was_marked)) => if was_marked and request is :execute(:release(a, b)) {
      logging.log(:info, "released", fields: [("a", "{a}"), ("b", "{b}")])
    }
    :answered(:corrected(some(correction))) => if request is :execute(:correct(profile)) {
      log_correction(profile, correction)
    }
    :failed(failure) => {
      if not failure.had_no_effect() {
        log_unconfirmed(request, failure)
      } else if warnings.admit("{failure}", Clock.monotonic()) {
        logging.warn("request failed", [("error", "{failure}")])
      }
    }
    :answered(:added | :corrected(none)) | :refused(_) | :looked_up(_) => {}
  }
}

// Names are kept out of the log.
fn log_correction(profile: Profile, correction: Correction) {
  var fields: List<(LogLine, LogLine)> = [
    ("id", "{profile.id}"),
    ("old_date", "{correction.old_date}"),
    ("new_date", "{profile.recorded}"),
  ]

  if correction.succession is some(change) {
    fields.push(("survivor", "{change.survivor}"))
    fields.push(("former_survivor", "{change.former_survivor}"))
  }

  logging.log(:info, "corrected", fields)
}

// If the change did take effect, sending it again finds nothing to do, so this is its only line.
fn log_unconfirmed(request: Request, failure: error.Error) {
  match request {
    :execute(:merge(a, b)) => warn_of_pair("unconfirmed merge", a, b, failure)
    :execute(:apart(a, b)) => warn_of_pair("unconfirmed mark", a, b, failure)
    :execute(:release(a, b)) => warn_of_pair("unconfirmed release", a, b, failure)
    :execute(:correct(profile)) =>
      logging.warn("unconfirmed correction", [("id", "{profile.id}"), ("error", "{failure}")])
    :execute(:add(_)) | :look_up(_) => logging.warn("request failed", [("error", "{failure}")])
  }
}

fn warn_of_pair(message: LogLine, a: Id, b: Id, failure: error.Error) {
  logging.warn(message, [("a", "{a}"), ("b", "{b}"), ("error", "{failure}")])
}
