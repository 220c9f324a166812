// Weeks for the tests to share.
import ./reasons { Reason }
import ./week { Week }

pub fn week_of(asked: [Reason]) -> Week {
  var played = Week()
  for reason in asked { expect played.ask(reason) }
  played
}

// Plays a whole week. Each number picks one of the questions that can be asked in its hour.
pub fn week_from(picks: [u8; 14]) -> Week {
  var played = Week()
  for pick in picks {
    choices = Reason.all.filter(it => played.can_ask(it))
    expect not choices.is_empty()
    expect played.ask(choices[Int(pick) % choices.size])
  }

  played
}
