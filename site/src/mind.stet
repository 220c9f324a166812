// What Marta makes of the reasons that she holds, and what she would decide from them.
import ./argument { Status, Verdict, judge }
import ./fairness { is_all_in_doubt, is_fair, is_unresolved, is_verdict_on }
import ./reasons { Reason, Side, Topic, objections }

pub type Mind { pub readonly verdict: Verdict<Reason> }
  claim is_fair(@verdict, objections)

pub fn Mind.new(held: [Reason]) -> Mind {
  claim is_verdict_on(held, result.verdict)
  claim every circle: List<Reason> {
    if is_unresolved(circle, result.verdict, objections) { is_all_in_doubt(circle, result.verdict) }
  }

  Mind { verdict: judge(held, objections) }
}

// This is none for a reason that she hasn't heard.
pub fn Mind.status(self, reason: Reason) -> Status? { @verdict.get(reason) }

pub fn Mind.holds(self, reason: Reason) -> Bool { @verdict.has(reason) }

pub fn Mind.stands(self, reason: Reason) -> Bool { @verdict.get(reason) == :standing }

// The weight of the motives that stand on one side.
pub fn Mind.pull(self, side: Side) -> Int {
  Topic.all.sum(topic => if topic.side == side and @stands(topic.motive) {
    Int(topic.weight)
  } else {
    0
  })
}

// This is positive toward going, and negative toward staying.
pub fn Mind.lean(self) -> Int { @pull(:go) - @pull(:stay) }

// She doesn't cross an ocean on a tie.
pub fn Mind.decision(self) -> Side {
  claim (result == :go) == (@pull(:go) > @pull(:stay))

  // She never leaves home for nothing.
  claim if result == :go {
    any topic in Topic.all {
      topic.side == :go and @verdict.get(topic.motive) == :standing
    }
  }

  if @lean() > 0 { :go } else { :stay }
}

pub proof fn same_reasons_same_decision(first: [Reason], second: [Reason]) {
  require every reason: Reason { first.has(reason) == second.has(reason) }

  claim every reason: Reason { Mind(first).status(reason) == Mind(second).status(reason) }
  claim Mind(first).lean() == Mind(second).lean()
  claim Mind(first).decision() == Mind(second).decision()

  argument.order_is_ignored(first, second, objections)
}
