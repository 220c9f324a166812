// Marta's five days: what she has asked so far, and what she can ask next.
import json { Json }
import ./fairness { is_all_in_doubt, is_unresolved }
import ./mind { Mind }
import ./reasons { Reason, objections }
import ./town { Day, Hour, Person, teller }

pub const errands_a_day = 3

// Friday evening is kept for the letter.
pub const errands = 5 * errands_a_day - 1

pub const first_reasons: List<Reason> = [:papa_needs_me, :real_work]

pub fn day_of(errand: Int) -> Day { Day.all[errand / errands_a_day] }

pub fn hour_of(errand: Int) -> Hour { Hour.all[errand % errands_a_day] }

// A question goes by the name of the reason that it brings out.
pub type Week { pub readonly asked: List<Reason> }
  claim @asked.size <= errands
  claim every at, reason in @asked { is_open(reason, @asked[..at]) }

pub Week is Json

pub fn Week.new() -> Week {
  claim result.asked.is_empty()

  Week { asked: [] }
}

// She begins with two reasons, and forgets none that she hears.
spec fn is_held(reason: Reason, asked: [Reason]) -> Bool {
  reason == :papa_needs_me or reason == :real_work or asked.has(reason)
}

// A conversation brings a new reason, which is a motive or else answers one that she holds.
fn is_open(reason: Reason, asked: [Reason]) -> Bool {
  claim result
    == (reason.is_question()
      and not is_held(reason, asked)
      and if reason.answers is some(it) { is_held(it, asked) })

  if not reason.is_question() or first_reasons.has(reason) or asked.has(reason) { return false }
  answered = reason.answers else return true
  first_reasons.has(answered) or asked.has(answered)
}

pub fn Week.day(self) -> Day { day_of(@asked.size) }

pub fn Week.hour(self) -> Hour { hour_of(@asked.size) }

pub fn Week.is_over(self) -> Bool {
  claim @asked.size <= 14 and result == (@asked.size == 14)

  @asked.size == errands
}

pub fn Week.mind(self) -> Mind { mind_after(@asked) }

pub fn mind_after(asked: [Reason]) -> Mind {
  claim every reason: Reason { result.verdict.has(reason) == is_held(reason, asked) }
  claim every circle: List<Reason> {
    if is_unresolved(circle, result.verdict, objections) { is_all_in_doubt(circle, result.verdict) }
  }

  Mind(first_reasons + asked)
}

pub fn Week.can_ask(self, reason: Reason) -> Bool {
  // She can ask whoever is in, and goes after someone who's out only when that's all that's left.
  spec is_anyone_in = any it: Reason { is_open(it, @asked) and teller(it).away != @hour() }
  claim result
    == (@asked.size < 14
      and is_open(reason, @asked)
      and (teller(reason).away != @hour() or not is_anyone_in))

  not @is_over() and is_open(reason, @asked) and @can_find(teller(reason))
}

// If nobody who's in has anything to tell her, she goes looking for the others. Without that, a
// few weeks would reach an hour with nothing to ask, and could never end.
pub fn Week.can_find(self, person: Person) -> Bool {
  hour = @hour()
  person.is_in(hour) or not Reason.all.any(it => is_open(it, @asked) and teller(it).is_in(hour))
}

pub fn Week.questions_for(self, person: Person) -> List<Reason> {
  // The doors are made from this, so a question that it left out could never be asked.
  claim every it: Reason { result.has(it) == (teller(it) == person and @can_ask(it)) }

  Reason.all.filter(it => teller(it) == person and @can_ask(it))
}

// The questions that have occurred to her, whether or not anyone is in to answer them.
pub fn Week.loose_ends(self) -> List<Reason> {
  claim every it: Reason { result.has(it) == (@asked.size < 14 and is_open(it, @asked)) }

  Reason.all.filter(it => not @is_over() and is_open(it, @asked))
}

pub fn Week.ask(edit self, reason: Reason) -> Bool {
  claim result == old @can_ask(reason)
  claim if result { @asked == old @asked + [reason] } else { identical(self, old self) }

  if not @can_ask(reason) { return false }
  @asked.push(reason)
  true
}

// She's never left with nothing to ask, so every week reaches its letter.
pub proof fn never_stuck(week: Week) {
  claim week.is_over() or any reason: Reason { week.can_ask(reason) }

  // There are more reasons than a week has time for.
  unheard = Reason.all.first_where(it => not is_held(it, week.asked)) else {
    pigeonhole(Reason.all, it => it, first_reasons + week.asked)
    return
  }

  leads_to_a_question(unheard, week.asked)
}

// Going up the web from a reason that she hasn't heard, one comes to a question that's open.
proof fn leads_to_a_question(unheard: Reason, asked: [Reason]) {
  require not is_held(unheard, asked)
  decreases Int(unheard)

  claim any reason: Reason { is_open(reason, asked) }

  if unheard.answers is some(above) and not is_held(above, asked) {
    leads_to_a_question(above, asked)
  }
}
