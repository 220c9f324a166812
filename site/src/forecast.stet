// Where a question would leave the vane. This goes only by what she has heard, and can't see the
// town, so it gives away no answer.
import ./mind { Mind, mind_after, weight_for }
import ./reasons { Question, Side, second_answer }
import ./town { second_to_fear }
import ./week { Week }

// What the vane shows, and what she would decide from that.
pub data Reading { stay: Int, go: Int, decision: Side }

fn reading_of(mind: Mind) -> Reading {
  claim is_shown(result, mind)

  Reading { stay: mind.pull(:stay), go: mind.pull(:go), decision: mind.decision() }
}

spec fn is_shown(reading: Reading, mind: Mind) -> Bool {
  reading.stay == weight_for(:stay, mind.verdict)
    and reading.go == weight_for(:go, mind.verdict)
    and (reading.decision == :go) == (reading.go > reading.stay)
}

// `otherwise` is there only if she could get either of two answers, and it matters which.
pub data Forecast { usual: Reading, otherwise: Reading? }

pub fn forecast(played: Week, question: Question) -> Forecast {
  claim if result.otherwise is some(other) {
    second_answer(question) is not none and other != result.usual
  }

  heard = played.heard()
  usual = reading_of(mind_after(heard + [question]))
  feared = second_to_fear(question, heard) else return Forecast { usual, otherwise: none }
  second = reading_of(mind_after(heard + [feared]))
  Forecast { usual, otherwise: if second == usual { none } else { second } }
}

// Another tab may have changed the week since the forecast was shown. An errand can't be taken
// back, so none is spent on a promise that no longer holds.
pub fn ask_as_forecast(edit played: Week, question: Question, promised: Forecast) -> Bool {
  claim result == (old played.can_ask(question) and forecast(old played, question) == promised)
  claim if not result { identical(played, old played) }

  // A forecast is never wrong: once she has asked, the vane shows what it promised.
  claim if result {
    is_shown(promised.usual, played.mind())
      or (promised.otherwise is some(other) and is_shown(other, played.mind()))
  }

  forecast(played, question) == promised and played.ask(question)
}

pub fn Forecast.in_words(self, mind: Mind) -> Text {
  spec stay = weight_for(:stay, mind.verdict)
  spec go = weight_for(:go, mind.verdict)
  spec shown = "The vane would show stay {@usual.stay}, go {@usual.go}."
  claim if @otherwise is none and (@usual.decision == :go) == (@usual.go > @usual.stay) {
    result
      == if @usual.stay == stay and @usual.go == go {
        "The vane wouldn’t move."
      } else if @usual.go > @usual.stay and go <= stay {
        "{shown} She would be leaving."
      } else if @usual.go <= @usual.stay and go > stay {
        "{shown} She would be staying."
      } else {
        shown
      }
  }

  now = reading_of(mind)
  other = @otherwise else return promise(@usual, now)
  "It depends on the answer. The vane {chance(@usual, now)}. Or it {chance(other, now)}."
}

fn promise(next: Reading, now: Reading) -> Text {
  if next == now { return "The vane wouldn’t move." }
  shown = "The vane would show stay {next.stay}, go {next.go}."
  if next.decision == now.decision { shown } else { "{shown} She would be {doing(next.decision)}." }
}

fn chance(next: Reading, now: Reading) -> Text {
  if next == now { return "might not move" }
  shown = "might show stay {next.stay}, go {next.go}"
  if next.decision == now.decision { return shown }
  "{shown}, and she would be {doing(next.decision)}"
}

table doing(decision: Side) -> Str {
  :stay => "staying"
  :go   => "leaving"
}

// Two towns that have given the same answers have the same forecasts.
pub proof fn forecasts_hide_the_town(one: Week, other: Week, question: Question) {
  require one.heard() == other.heard()

  claim forecast(one, question).in_words(one.mind())
    == forecast(other, question).in_words(other.mind())
}
