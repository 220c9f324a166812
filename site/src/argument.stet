// How reasons defeat and rescue one another, in any web at all and whatever a reason, R, may be.
// Logicians know this as the grounded labelling of an argumentation framework (Dung, 1995).
import ./fairness {
  agrees_where_settled, an_objection_stands, every_objection_fell, is_all_in_doubt, is_fair,
  is_unresolved, is_verdict_on,
}

pub table Status | word: Str {
  standing       | "standing"
  defeated       | "defeated"
  in_doubt       | "in doubt"
}

pub type Verdict<R> = Map<R, Status>

pub data Objection<R> { from: R, to: R }

// Gives a status to each reason that's held. An objection from any other counts for nothing.
pub fn judge<R: Key + Copy>(held: [R], objections: [Objection<R>]) -> Verdict<R> {
  claim is_verdict_on(held, result)
  claim is_fair(result, objections)
  claim terminates
  claim never panics

  claim every circle: List<R> {
    if is_unresolved(circle, result, objections) { is_all_in_doubt(circle, result) }
  }

  // Nothing is settled by choice: what's settled here is settled alike by every fair verdict.
  claim every other: Verdict<R> {
    if is_verdict_on(held, other) and is_fair(other, objections) {
      agrees_where_settled(result, other)
    }
  }

  // Every reason starts in doubt, and leaves it only when its objections force it to.
  var verdict = all_in_doubt(held)
  loop {
    decreases verdict.values().count(status => status == :in_doubt)
    invariant is_verdict_on(held, verdict)
    invariant every it, status in verdict {
      if status == :standing { every_objection_fell(it, verdict, objections) }
    }

    invariant every it, status in verdict {
      if status == :defeated { an_objection_stands(it, verdict, objections) }
    }

    invariant every circle: List<R> {
      if is_unresolved(circle, verdict, objections) { is_all_in_doubt(circle, verdict) }
    }

    invariant every other: Verdict<R> {
      if is_verdict_on(held, other) and is_fair(other, objections) {
        agrees_where_settled(verdict, other)
      }
    }

    (reason, forced) = next_to_settle(verdict, objections) else return verdict

    // This reason is in no unresolved circle, and every fair verdict gives it the same status.
    prove every circle: List<R> {
      if is_unresolved(circle, verdict, objections) { not circle.has(reason) }
    } by {
      fairness.circle_forces_nothing(circle, reason, verdict, objections)
    }

    prove every other: Verdict<R> {
      if is_verdict_on(held, other) and is_fair(other, objections) { other.get(reason) == forced }
    } by {
      fairness.forced_everywhere(other, reason, verdict, objections)
    }

    spec before = verdict
    verdict[reason] = forced
    prove every circle: List<R> {
      if is_unresolved(circle, verdict, objections) { is_unresolved(circle, before, objections) }
    }
  }
}

fn all_in_doubt<R: Key + Copy>(held: [R]) -> Verdict<R> {
  claim is_verdict_on(held, result)
  claim every _, status in result { status == :in_doubt }

  var verdict = Map<R, Status>()
  for reason in held { verdict[reason] = :in_doubt }

  verdict
}

// Finds a reason that's in doubt and can't stay so, and gives the status that it has to have.
fn next_to_settle<R: Key + Copy>(verdict: Verdict<R>, objections: [Objection<R>]) -> (R, Status)? {
  claim match result {
    some((reason, forced)) => verdict.get(reason) == :in_doubt
      and forced != :in_doubt
      and forced == forced_status(reason, verdict, objections)
    none => every reason, status in verdict {
      if status == :in_doubt { forced_status(reason, verdict, objections) == :in_doubt }
    }
  }

  for reason, status in verdict {
    if status != :in_doubt { continue }
    forced = forced_status(reason, verdict, objections)
    if forced != :in_doubt { return (reason, forced) }
  }

  none
}

fn forced_status<R: Key + Copy>(
  reason: R,
  verdict: Verdict<R>,
  objections: [Objection<R>],
) -> Status {
  claim (result == :standing) == every_objection_fell(reason, verdict, objections)
  claim (result == :defeated) == an_objection_stands(reason, verdict, objections)

  if objections.any(it => it.to == reason and verdict.get(it.from) == :standing) {
    return :defeated
  }

  if objections.any(it => it.to == reason and verdict.get(it.from) == :in_doubt) {
    return :in_doubt
  }

  :standing
}

// The reasons are settled in the order that they were heard, and yet that order leaves no trace.
pub proof fn order_is_ignored<R: Key + Copy>(first: [R], second: [R], objections: [Objection<R>]) {
  require every reason: R { first.has(reason) == second.has(reason) }

  claim every reason: R {
    judge(first, objections).get(reason) == judge(second, objections).get(reason)
  }
}
