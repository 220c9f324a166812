// Marta's five days: what she has asked so far, and what she can ask next.
import json { Json }
import ./mind { Mind, first_reasons, mind_after }
import ./reasons { Question, Reason, question_of }
import ./timetable { Hour, errands, hour_of }
import ./town { Person, Town, answer_in, draw, second_to_fear, teller }

// These are parts of this module, and not modules, because they have to see a week's town.
part begin_again, hindsight, week_proofs

// The town is private, so the page can learn of it only through the answers that she has heard. An
// older save has none, and so gets the town with no second answers.
pub type Week { pub readonly asked: List<Question>, town: Town = [] }
  claim @asked.size <= errands
  claim every at, question in @asked { is_open(question, @asked[..at], @town) }
  // allow(slow-guard): a week has only fourteen questions.
  claim every at, question in @asked { is_to_be_found(teller(question), @asked[..at], @town) }

pub Week is Json

pub fn Week.new(town: Town) -> Week {
  claim result.asked.is_empty() and result.town == town

  Week { asked: [], town }
}

// She begins with two reasons, and forgets no answer that she's given.
fn is_held(reason: Reason, asked: [Question], town: Town) -> Bool {
  claim result
    == (reason == :papa_needs_me
      or reason == :real_work
      or any it in asked { answer_in(town, it) == reason })

  first_reasons.has(reason) or asked.any(it => answer_in(town, it) == reason)
}

// A question is new to her, and is about a motive or else tests a reason that she holds.
fn is_open(question: Question, asked: [Question], town: Town) -> Bool {
  claim result
    == (question.is_question()
      and question != :papa_needs_me
      and question != :real_work
      and not asked.has(question)
      and if question.raised_against is some(it) { is_held(it, asked, town) })

  if not question.is_question() or first_reasons.has(question) or asked.has(question) {
    return false
  }

  tested = question.raised_against else return true
  is_held(tested, asked, town)
}

pub fn Week.hour(self) -> Hour { hour_of(@asked.size) }

pub fn Week.is_over(self) -> Bool {
  claim @asked.size <= 14 and result == (@asked.size == 14)

  @asked.size == errands
}

// The answers that she got, in the order of her questions.
pub fn Week.heard(self) -> List<Reason> {
  claim result.size == @asked.size
  claim every at, question in @asked { result[at] == answer_in(@town, question) }

  @asked.map(it => answer_in(@town, it))
}

pub fn Week.mind(self) -> Mind {
  claim every reason: Reason { result.verdict.has(reason) == is_held(reason, @asked, @town) }

  mind_after(@heard())
}

pub fn Week.can_ask(self, question: Question) -> Bool {
  // She can ask whoever is in, and goes after someone who's out only when that's all that's left.
  spec is_anyone_in = any it: Question { is_open(it, @asked, @town) and teller(it).away != @hour() }
  claim result
    == (@asked.size < 14
      and is_open(question, @asked, @town)
      and (teller(question).away != @hour() or not is_anyone_in))

  not @is_over() and is_open(question, @asked, @town) and @can_find(teller(question))
}

pub fn Week.can_find(self, person: Person) -> Bool { is_to_be_found(person, @asked, @town) }

// If nobody who's in has anything to tell her, she goes looking for the others. Without that, a
// few weeks would reach an hour with nothing to ask, and could never end.
fn is_to_be_found(person: Person, asked: [Question], town: Town) -> Bool {
  hour = hour_of(asked.size)
  person.is_in(hour)
    or not Reason.all.any(it => is_open(it, asked, town) and teller(it).is_in(hour))
}

pub fn Week.questions_for(self, person: Person) -> List<Question> {
  // The doors are made from this, so a question that it left out could never be asked.
  claim every it: Question { result.has(it) == (teller(it) == person and @can_ask(it)) }

  Reason.all.filter(it => teller(it) == person and @can_ask(it))
}

// The questions that have occurred to her, whether or not anyone is in to answer them.
pub fn Week.loose_ends(self) -> List<Question> {
  claim every it: Question {
    result.has(it) == (@asked.size < 14 and is_open(it, @asked, @town))
  }

  Reason.all.filter(it => not @is_over() and is_open(it, @asked, @town))
}

pub fn Week.ask(edit self, question: Question) -> Bool {
  claim result == old @can_ask(question)
  claim if result { @asked == old @asked + [question] } else { identical(self, old self) }
  claim @town == old @town

  // She hears the usual answer, or else the one that she had to fear.
  claim if result {
    @heard() == old @heard() + [question]
      or (second_to_fear(question, old @heard()) is some(it) and @heard() == old @heard() + [it])
  }

  if not @can_ask(question) { return false }
  @asked.push(question)
  true
}
