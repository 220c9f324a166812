// The brief's rules, in the words that claims use. Nothing in this file is ever run.
import ./argument { Objection, Verdict }

pub spec fn is_verdict_on<R: Key + Copy>(held: [R], verdict: Verdict<R>) -> Bool {
  every reason: R { verdict.has(reason) == held.has(reason) }
}

// A reason stands exactly when every objection to it has fallen, and falls exactly when one stands.
pub spec fn is_fair<R: Key + Copy>(verdict: Verdict<R>, objections: [Objection<R>]) -> Bool {
  every reason, status in verdict {
    (status == :standing) == every_objection_fell(reason, verdict, objections)
      and (status == :defeated) == an_objection_stands(reason, verdict, objections)
  }
}

pub spec fn every_objection_fell<R: Key + Copy>(
  reason: R,
  verdict: Verdict<R>,
  objections: [Objection<R>],
) -> Bool {
  every it in objections {
    if it.to == reason and verdict.has(it.from) { verdict.get(it.from) == :defeated }
  }
}

pub spec fn an_objection_stands<R: Key + Copy>(
  reason: R,
  verdict: Verdict<R>,
  objections: [Objection<R>],
) -> Bool {
  any it in objections { it.to == reason and verdict.get(it.from) == :standing }
}

// Each of these reasons is objected to from within the circle, and by nothing outside that stands.
pub spec fn is_unresolved<R: Key + Copy>(
  circle: [R],
  verdict: Verdict<R>,
  objections: [Objection<R>],
) -> Bool {
  every reason in circle {
    verdict.has(reason)
      and (any it in objections { it.to == reason and circle.has(it.from) })
      and every it in objections {
        if it.to == reason and verdict.get(it.from) == :standing { circle.has(it.from) }
      }
  }
}

pub spec fn is_all_in_doubt<R: Key + Copy>(circle: [R], verdict: Verdict<R>) -> Bool {
  every reason in circle { verdict.get(reason) == :in_doubt }
}

pub spec fn agrees_where_settled<R: Key + Copy>(verdict: Verdict<R>, other: Verdict<R>) -> Bool {
  every reason, status in verdict { status == :in_doubt or other.get(reason) == status }
}

// While a circle is all in doubt, nothing forces one of its reasons to stand or to fall.
pub proof fn circle_forces_nothing<R: Key + Copy>(
  circle: [R],
  reason: R,
  verdict: Verdict<R>,
  objections: [Objection<R>],
) {
  require is_unresolved(circle, verdict, objections) and is_all_in_doubt(circle, verdict)

  claim if circle.has(reason) { not every_objection_fell(reason, verdict, objections) }
  claim if circle.has(reason) { not an_objection_stands(reason, verdict, objections) }
}

// What's forced partway through the judging is forced in any fair verdict that agrees so far.
pub proof fn forced_everywhere<R: Key + Copy>(
  other: Verdict<R>,
  reason: R,
  verdict: Verdict<R>,
  objections: [Objection<R>],
) {
  require verdict.has(reason) and every it: R { verdict.has(it) == other.has(it) }
  require is_fair(other, objections) and agrees_where_settled(verdict, other)

  claim if every_objection_fell(reason, verdict, objections) { other.get(reason) == :standing }
  claim if an_objection_stands(reason, verdict, objections) { other.get(reason) == :defeated }
}
