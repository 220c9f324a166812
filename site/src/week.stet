// Marta's five days: what she has asked so far, and what she can ask next.
import json { Json }
import ./mind { Mind, first_reasons, mind_after }
import ./reasons { Question, Reason, question_of }
import ./timetable { Hour, errands, hour_of }
import ./town { Person, Town, answer_in, draw, second_to_fear, teller }

// The town is private, so the page can learn of it only through the answers that she has heard. An
// older save has none, and so gets the town with no second answers.
pub type Week { pub readonly asked: List<Question>, town: Town = [] }
  claim @asked.size <= errands
  claim every at, question in @asked { is_open(question, @asked[..at], @town) }
  // allow(slow-guard): a week has only fourteen questions.
  claim every at, question in @asked { is_to_be_found(teller(question), @asked[..at], @town) }

pub Week is Json

pub fn Week.new(town: Town) -> Week {
  claim result.asked.is_empty() and result.town == town

  Week { asked: [], town }
}

// She begins with two reasons, and forgets no answer that she's given.
fn is_held(reason: Reason, asked: [Question], town: Town) -> Bool {
  claim result
    == (reason == :papa_needs_me
      or reason == :real_work
      or any it in asked { answer_in(town, it) == reason })

  first_reasons.has(reason) or asked.any(it => answer_in(town, it) == reason)
}

// A question is new to her, and is about a motive or else tests a reason that she holds.
fn is_open(question: Question, asked: [Question], town: Town) -> Bool {
  claim result
    == (question.is_question()
      and question != :papa_needs_me
      and question != :real_work
      and not asked.has(question)
      and if question.raised_against is some(it) { is_held(it, asked, town) })

  if not question.is_question() or first_reasons.has(question) or asked.has(question) {
    return false
  }

  tested = question.raised_against else return true
  is_held(tested, asked, town)
}

pub fn Week.hour(self) -> Hour { hour_of(@asked.size) }

pub fn Week.is_over(self) -> Bool {
  claim @asked.size <= 14 and result == (@asked.size == 14)

  @asked.size == errands
}

// The answers that she got, in the order of her questions.
pub fn Week.heard(self) -> List<Reason> {
  claim result.size == @asked.size
  claim every at, question in @asked { result[at] == answer_in(@town, question) }

  @asked.map(it => answer_in(@town, it))
}

pub fn Week.mind(self) -> Mind {
  claim every reason: Reason { result.verdict.has(reason) == is_held(reason, @asked, @town) }

  mind_after(@heard())
}

pub fn Week.can_ask(self, question: Question) -> Bool {
  // She can ask whoever is in, and goes after someone who's out only when that's all that's left.
  spec is_anyone_in = any it: Question { is_open(it, @asked, @town) and teller(it).away != @hour() }
  claim result
    == (@asked.size < 14
      and is_open(question, @asked, @town)
      and (teller(question).away != @hour() or not is_anyone_in))

  not @is_over() and is_open(question, @asked, @town) and @can_find(teller(question))
}

pub fn Week.can_find(self, person: Person) -> Bool { is_to_be_found(person, @asked, @town) }

// If nobody who's in has anything to tell her, she goes looking for the others. Without that, a
// few weeks would reach an hour with nothing to ask, and could never end.
fn is_to_be_found(person: Person, asked: [Question], town: Town) -> Bool {
  hour = hour_of(asked.size)
  person.is_in(hour)
    or not Reason.all.any(it => is_open(it, asked, town) and teller(it).is_in(hour))
}

pub fn Week.questions_for(self, person: Person) -> List<Question> {
  // The doors are made from this, so a question that it left out could never be asked.
  claim every it: Question { result.has(it) == (teller(it) == person and @can_ask(it)) }

  Reason.all.filter(it => teller(it) == person and @can_ask(it))
}

// The questions that have occurred to her, whether or not anyone is in to answer them.
pub fn Week.loose_ends(self) -> List<Question> {
  claim every it: Question {
    result.has(it) == (@asked.size < 14 and is_open(it, @asked, @town))
  }

  Reason.all.filter(it => not @is_over() and is_open(it, @asked, @town))
}

pub fn Week.ask(edit self, question: Question) -> Bool {
  claim result == old @can_ask(question)
  claim if result { @asked == old @asked + [question] } else { identical(self, old self) }
  claim @town == old @town

  // She hears the usual answer, or else the one that she had to fear.
  claim if result {
    @heard() == old @heard() + [question]
      or (second_to_fear(question, old @heard()) is some(it) and @heard() == old @heard() + [it])
  }

  if not @can_ask(question) { return false }
  @asked.push(question)
  true
}

// What she would think if she'd had time for every question. It's none until her errands are over.
pub fn Week.hindsight(self) -> Mind? {
  claim (result is not none) == (@asked.size == 14)
  claim if result is some(whole) {
    every reason: Reason { whole.holds(reason) == could_be_told(reason, @town) }
  }

  // It takes back nothing that she heard.
  claim if result is some(whole) {
    every reason in @heard() { whole.holds(reason) }
  }

  if not @is_over() { return none }
  mind_after(every_answer(@town))
}

fn every_answer(town: Town) -> List<Reason> {
  claim every it: Reason {
    result.has(it)
      == (could_be_asked(question_of(it), town) and answer_in(town, question_of(it)) == it)
  }

  every_question(town).map(it => answer_in(town, it))
}

// She could hold her first two reasons, and the town's answer to any question that could be asked.
spec fn could_be_told(reason: Reason, town: Town) -> Bool {
  reason == :papa_needs_me
    or reason == :real_work
    or (could_be_asked(question_of(reason), town)
      and answer_in(town, question_of(reason)) == reason)
}

// Two questions follow from usual answers, which a town may lack.
spec fn could_be_asked(question: Question, town: Town) -> Bool {
  match question {
    :papa_needs_me | :real_work => false
    :tablets_dear => not town.has(:tablets)
    :married_men => not town.has(:cottage)
    else => question.is_question()
  }
}

// Each question comes after the one that it follows from, so one pass finds them all.
fn every_question(town: Town) -> List<Question> {
  claim every it: Question { result.has(it) == could_be_asked(it, town) }

  var asked = List<Question>()
  for at, question in Reason.all {
    invariant every it: Question { asked.has(it) == (Int(it) < at and could_be_asked(it, town)) }

    if is_open(question, asked, town) { asked.push(question) }
  }

  asked
}

pub type Beginning = new_town | same_town

pub fn Week.begin_again(edit self, beginning: Beginning, lot: Size) {
  claim @asked.is_empty()
  claim (@town == old @town) == (beginning == :same_town)
  claim if beginning == :new_town { 1 <= @town.size <= 3 }

  self = Week(if beginning == :same_town { @town } else { draw(lot, last: @town) })
}

// A question gets its town's answer whenever it's asked, so she never holds both of its answers.
pub proof fn one_town_one_answer(one: Week, other: Week) {
  require one.town == other.town

  claim every first in one.heard() {
    every second in other.heard() {
      if question_of(first) == question_of(second) { first == second }
    }
  }
}

// Two towns that have given the same answers can't be told apart by anything but hindsight.
pub proof fn unheard_answers_stay_hidden(one: Week, other: Week) {
  require one.heard() == other.heard()

  claim one.asked == other.asked
  claim identical(one.mind(), other.mind())
  claim every it: Question { one.can_ask(it) == other.can_ask(it) }
  claim every it: Person { one.can_find(it) == other.can_find(it) }
  claim every it: Person { one.questions_for(it) == other.questions_for(it) }
  claim one.loose_ends() == other.loose_ends()

  // They agree on the only thing that the town decides, which is what questions are open.
  prove one.asked == other.asked
  prove every it: Question {
    is_open(it, one.asked, one.town) == is_open(it, other.asked, other.town)
  }

  filter_same(
    Reason.all,
    it => not one.is_over() and is_open(it, one.asked, one.town),
    it => not other.is_over() and is_open(it, other.asked, other.town),
  )
  prove every person: Person { one.questions_for(person) == other.questions_for(person) } by {
    filter_same(
      Reason.all,
      it => teller(it) == person and one.can_ask(it),
      it => teller(it) == person and other.can_ask(it),
    )
  }
}

// She's never left with nothing to ask, so every week reaches its letter.
pub proof fn never_stuck(week: Week) {
  claim week.is_over() or any question: Question { week.can_ask(question) }

  // There are more questions than a week has time for, even without the two that may never open.
  unasked = always_reachable.first_where(it => not week.asked.has(it)) else {
    pigeonhole(always_reachable, it => it, week.asked)
    return
  }

  leads_to_a_question(unasked, week.asked, week.town)
}

const always_reachable: List<Question> = Reason.all.filter(it => is_always_reachable(it))

fn is_always_reachable(question: Question) -> Bool {
  question.is_question()
    and not first_reasons.has(question)
    and question is not :tablets_dear | :married_men
}

// Going up the web from a question that she hasn't asked, one comes to one that's open.
proof fn leads_to_a_question(unasked: Question, asked: [Question], town: Town) {
  require is_always_reachable(unasked) and not asked.has(unasked)
  decreases Int(unasked)

  claim any question: Question { is_open(question, asked, town) }

  if unasked.raised_against is some(above) and not is_held(above, asked, town) {
    leads_to_a_question(above, asked, town)
  }
}
