// How reasons defeat and rescue one another, in any web at all and whatever a reason, R, may be.
// Logicians know this as the grounded labelling of an argumentation framework (Dung, 1995).

pub type Status = standing | defeated | in_doubt

pub data Objection<R> { from: R, to: R }

// Gives a status to each reason that's held. An objection from any other counts for nothing.
pub fn judge<R: Key + Copy>(held: [R], objections: [Objection<R>]) -> Map<R, Status> {
  claim every reason: R { result.has(reason) == held.has(reason) }
  claim is_fair(result, objections)

  claim every circle: List<R> {
    if is_unresolved(circle, result, objections) { is_all_in_doubt(circle, result) }
  }

  // Nothing is settled by choice: what's settled here is settled alike by every fair verdict.
  claim every other: Map<R, Status> {
    if is_verdict_on(held, other) and is_fair(other, objections) {
      agrees_where_settled(result, other)
    }
  }

  // Every reason starts in doubt, and leaves it only when its objections force it to.
  var verdict = Map<R, Status>()
  for at, reason in held {
    invariant every it: R { verdict.has(it) == held[..at].has(it) }
    invariant every _, status in verdict { status == :in_doubt }

    verdict[reason] = :in_doubt
  }

  loop {
    invariant is_verdict_on(held, verdict)
    invariant every it, status in verdict {
      if status == :standing { every_objection_fell(it, verdict, objections) }
    }

    invariant every it, status in verdict {
      if status == :defeated { an_objection_stands(it, verdict, objections) }
    }

    invariant every circle: List<R> {
      if is_unresolved(circle, verdict, objections) { is_all_in_doubt(circle, verdict) }
    }

    invariant every other: Map<R, Status> {
      if is_verdict_on(held, other) and is_fair(other, objections) {
        agrees_where_settled(verdict, other)
      }
    }

    (reason, forced) = next_to_settle(verdict, objections) else return verdict
    verdict[reason] = forced
  }
}

fn next_to_settle<R: Key + Copy>(
  verdict: Map<R, Status>,
  objections: [Objection<R>],
) -> (R, Status)? {
  for reason, status in verdict {
    if status != :in_doubt { continue }
    forced = forced_status(reason, verdict, objections)
    if forced != :in_doubt { return (reason, forced) }
  }

  none
}

fn forced_status<R: Key + Copy>(
  reason: R,
  verdict: Map<R, Status>,
  objections: [Objection<R>],
) -> Status {
  if objections.any(it => it.to == reason and verdict.get(it.from) == :standing) {
    return :defeated
  }

  if objections.any(it => it.to == reason and verdict.get(it.from) == :in_doubt) {
    return :in_doubt
  }

  :standing
}

// The rules, in the words that the claims above use.

pub spec fn is_verdict_on<R: Key + Copy>(held: [R], verdict: Map<R, Status>) -> Bool {
  every reason: R { verdict.has(reason) == held.has(reason) }
}

pub spec fn is_fair<R: Key + Copy>(verdict: Map<R, Status>, objections: [Objection<R>]) -> Bool {
  every reason, status in verdict {
    (status == :standing) == every_objection_fell(reason, verdict, objections)
      and (status == :defeated) == an_objection_stands(reason, verdict, objections)
  }
}

spec fn every_objection_fell<R: Key + Copy>(
  reason: R,
  verdict: Map<R, Status>,
  objections: [Objection<R>],
) -> Bool {
  every it in objections {
    if it.to == reason and verdict.has(it.from) { verdict.get(it.from) == :defeated }
  }
}

spec fn an_objection_stands<R: Key + Copy>(
  reason: R,
  verdict: Map<R, Status>,
  objections: [Objection<R>],
) -> Bool {
  any it in objections { it.to == reason and verdict.get(it.from) == :standing }
}

// Each of these reasons is objected to from within the circle, and by nothing outside that stands.
pub spec fn is_unresolved<R: Key + Copy>(
  circle: [R],
  verdict: Map<R, Status>,
  objections: [Objection<R>],
) -> Bool {
  every reason in circle {
    verdict.has(reason)
      and (any it in objections { it.to == reason and circle.has(it.from) })
      and every it in objections {
        if it.to == reason and verdict.get(it.from) == :standing { circle.has(it.from) }
      }
  }
}

pub spec fn is_all_in_doubt<R: Key + Copy>(circle: [R], verdict: Map<R, Status>) -> Bool {
  every reason in circle { verdict.get(reason) == :in_doubt }
}

spec fn agrees_where_settled<R: Key + Copy>(
  verdict: Map<R, Status>,
  other: Map<R, Status>,
) -> Bool {
  every reason, status in verdict { status == :in_doubt or other.get(reason) == status }
}

// The reasons are settled in the order that they were heard, and yet that order leaves no trace.
pub proof fn order_is_ignored<R: Key + Copy>(first: [R], second: [R], objections: [Objection<R>]) {
  require every reason: R { first.has(reason) == second.has(reason) }

  claim every reason: R {
    judge(first, objections).get(reason) == judge(second, objections).get(reason)
  }
}
