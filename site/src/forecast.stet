// Where a question would leave the vane. This goes only by what she has heard, and can't see the
// town, so it gives away no answer.
import ./mind { Mind }
import ./reasons { Reason, Side }
import ./town { second_to_fear }
import ./week { Week, mind_after }

// What the vane shows, and what she would decide from that.
pub data Reading { stay: Int, go: Int, decision: Side }

fn reading_of(mind: Mind) -> Reading {
  Reading { stay: mind.pull(:stay), go: mind.pull(:go), decision: mind.decision() }
}

// `otherwise` is there only if she could get either of two answers, and it matters which.
pub data Forecast { usual: Reading, otherwise: Reading? }

pub fn forecast(played: Week, question: Reason) -> Forecast {
  heard = played.heard()
  usual = reading_of(mind_after(heard + [question]))
  feared = second_to_fear(question, heard) else return Forecast { usual, otherwise: none }
  second = reading_of(mind_after(heard + [feared]))
  Forecast { usual, otherwise: if second == usual { none } else { second } }
}

// Another tab may have changed the week since the forecast was shown. An errand can't be taken back,
// so none is spent on a promise that no longer holds.
pub fn ask_as_forecast(edit played: Week, question: Reason, promised: Forecast) -> Bool {
  forecast(played, question) == promised and played.ask(question)
}

pub fn Forecast.in_words(self, mind: Mind) -> Text {
  now = reading_of(mind)
  other = @otherwise else return promise(@usual, now)
  "It depends on the answer. The vane {chance(@usual, now)}. Or it {chance(other, now)}."
}

fn promise(next: Reading, now: Reading) -> Text {
  if next == now { return "The vane wouldn’t move." }
  shown = "The vane would show stay {next.stay}, go {next.go}."
  if next.decision == now.decision { shown } else { "{shown} She would be {doing(next.decision)}." }
}

fn chance(next: Reading, now: Reading) -> Text {
  if next == now { return "might not move" }
  shown = "might show stay {next.stay}, go {next.go}"
  if next.decision == now.decision { return shown }
  "{shown}, and she would be {doing(next.decision)}"
}

table doing(decision: Side) -> Str {
  :stay => "staying"
  :go   => "leaving"
}
