// What holds of any week, or of any two. Nothing in this file is ever run.
part of week

// A question gets its town's answer whenever it's asked, so she never holds both of its answers.
pub proof fn one_town_one_answer(one: Week, other: Week) {
  require one.town == other.town

  claim every first in one.heard() {
    every second in other.heard() {
      if question_of(first) == question_of(second) { first == second }
    }
  }
}

// Two towns that have given the same answers can't be told apart by anything but hindsight.
pub proof fn unheard_answers_stay_hidden(one: Week, other: Week) {
  require one.heard() == other.heard()

  claim one.asked == other.asked
  claim identical(one.mind(), other.mind())
  claim every it: Question { one.can_ask(it) == other.can_ask(it) }
  claim every it: Person { one.can_find(it) == other.can_find(it) }
  claim every it: Person { one.questions_for(it) == other.questions_for(it) }
  claim one.loose_ends() == other.loose_ends()

  // They agree on the only thing that the town decides, which is what questions are open.
  prove one.asked == other.asked
  prove every it: Question {
    is_open(it, one.asked, one.town) == is_open(it, other.asked, other.town)
  }

  filter_same(
    Reason.all,
    it => not one.is_over() and is_open(it, one.asked, one.town),
    it => not other.is_over() and is_open(it, other.asked, other.town),
  )
  prove every person: Person { one.questions_for(person) == other.questions_for(person) } by {
    filter_same(
      Reason.all,
      it => teller(it) == person and one.can_ask(it),
      it => teller(it) == person and other.can_ask(it),
    )
  }
}

// She's never left with nothing to ask, so every week reaches its letter.
pub proof fn never_stuck(week: Week) {
  claim week.is_over() or any question: Question { week.can_ask(question) }

  // There are more questions than a week has time for, even without the two that may never open.
  unasked = always_reachable.first_where(it => not week.asked.has(it)) else {
    pigeonhole(always_reachable, it => it, week.asked)
    return
  }

  leads_to_a_question(unasked, week.asked, week.town)
}

const always_reachable: List<Question> = Reason.all.filter(it => is_always_reachable(it))

fn is_always_reachable(question: Question) -> Bool {
  question.is_question()
    and not first_reasons.has(question)
    and question is not :tablets_dear | :married_men
}

// Going up the web from a question that she hasn't asked, one comes to one that's open.
proof fn leads_to_a_question(unasked: Question, asked: [Question], town: Town) {
  require is_always_reachable(unasked) and not asked.has(unasked)
  decreases Int(unasked)

  claim any question: Question { is_open(question, asked, town) }

  if unasked.raised_against is some(above) and not is_held(above, asked, town) {
    leads_to_a_question(above, asked, town)
  }
}
