// All that her town could have told her, which “A year later” judges.
part of week

// What she would think if she'd had time for every question. It's none until her errands are over.
pub fn Week.hindsight(self) -> Mind? {
  claim (result is not none) == (@asked.size == 14)
  claim if result is some(whole) {
    every reason: Reason { whole.holds(reason) == could_be_told(reason, @town) }
  }

  // It takes back nothing that she heard.
  claim if result is some(whole) {
    every reason in @heard() { whole.holds(reason) }
  }

  if not @is_over() { return none }

  // Whatever she asked is among the questions that could be asked.
  prove every question in @asked { could_be_asked(question, @town) }
  mind_after(every_answer(@town))
}

fn every_answer(town: Town) -> List<Reason> {
  claim every it: Reason {
    result.has(it)
      == (could_be_asked(question_of(it), town) and answer_in(town, question_of(it)) == it)
  }

  every_question(town).map(it => answer_in(town, it))
}

// She could hold her first two reasons, and the town's answer to any question that could be asked.
spec fn could_be_told(reason: Reason, town: Town) -> Bool {
  reason == :papa_needs_me
    or reason == :real_work
    or (could_be_asked(question_of(reason), town)
      and answer_in(town, question_of(reason)) == reason)
}

// Two questions follow from usual answers, which a town may lack.
spec fn could_be_asked(question: Question, town: Town) -> Bool {
  match question {
    :papa_needs_me | :real_work => false
    :tablets_dear => not town.has(:tablets)
    :married_men => not town.has(:cottage)
    else => question.is_question()
  }
}

// Each question comes after the one that it follows from, so one pass finds them all.
fn every_question(town: Town) -> List<Question> {
  claim every it: Question { result.has(it) == could_be_asked(it, town) }

  var asked = List<Question>()
  for at, question in Reason.all {
    invariant every it: Question { asked.has(it) == (Int(it) < at and could_be_asked(it, town)) }

    if is_open(question, asked, town) { asked.push(question) }
  }

  asked
}
