// When the daemon warns that it's running on the previous timetable, and when it tries the file
// again. It reports every attempt here, and nothing else raises or drops the warning.
import system

// Why the timetable's file was read. Staff ask by `reload` or by SIGHUP.
pub type Attempt = start | retry | asked

pub type Fallback {
  // Why the file was last refused, for as long as the warning stands.
  pub readonly warning: Text? = none,
  // The minute in which the latest attempt began.
  last_tried: Moment? = none,
}

pub fn Fallback.new() -> Fallback { Fallback {} }

// `refusal` is why the file was refused, or none if it's in force.
pub fn Fallback.note(edit self, attempt: Attempt, began: Moment, refusal: Text?) {
  // Only a start raises the warning. It then has the latest reason, until the file is in force.
  claim @warning == if attempt is :start or old @warning is not none { refusal } else { none }

  @last_tried = began.round_down(1m)
  if attempt is not :start and @warning is none { return }
  if refusal is some(reason) {
    if @warning != reason {
      Log.line("running on the previous timetable: {system.unquoted_line(reason)}")
    }
  } else if attempt is :retry {
    Log.line("the timetable was read again, and is now in force")
  }

  @warning = refusal
}

// While the warning stands, the file is tried once in each minute.
pub fn Fallback.is_retry_due(self, now: Moment) -> Bool {
  @warning is not none and @last_tried != now.round_down(1m)
}
