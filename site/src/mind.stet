// What Marta makes of the reasons that she holds, and what she would decide from them.
import ./argument { Status, Verdict, judge }
import ./fairness { is_all_in_doubt, is_fair, is_unresolved, is_verdict_on }
import ./reasons { Reason, Side, Topic, objections }

pub type Mind { pub readonly verdict: Verdict<Reason> }
  claim is_fair(@verdict, objections)
  // She counts on neither the wage nor the work while she thinks that the observatory may close.
  claim if @verdict.get(:good_wage) == :standing or @verdict.get(:real_work) == :standing {
    not @verdict.has(:closing) or @verdict.get(:closing) == :defeated
  }

pub fn Mind.new(held: [Reason]) -> Mind {
  claim is_verdict_on(held, result.verdict)
  claim every circle: List<Reason> {
    if is_unresolved(circle, result.verdict, objections) { is_all_in_doubt(circle, result.verdict) }
  }

  Mind { verdict: judge(held, objections) }
}

pub const first_reasons: List<Reason> = [:papa_needs_me, :real_work]

// What she thinks, from the two reasons that she begins with and these answers.
pub fn mind_after(heard: [Reason]) -> Mind {
  claim every reason: Reason {
    result.verdict.has(reason)
      == (reason == :papa_needs_me or reason == :real_work or heard.has(reason))
  }

  claim every circle: List<Reason> {
    if is_unresolved(circle, result.verdict, objections) { is_all_in_doubt(circle, result.verdict) }
  }

  Mind(first_reasons + heard)
}

// This is none for a reason that she hasn't heard.
pub fn Mind.status(self, reason: Reason) -> Status? { @verdict.get(reason) }

pub fn Mind.holds(self, reason: Reason) -> Bool { @verdict.has(reason) }

pub fn Mind.stands(self, reason: Reason) -> Bool { @verdict.get(reason) == :standing }

// The reasons that she holds on a topic, from its motive down.
pub fn Mind.held_on(self, topic: Topic) -> List<Reason> {
  claim every it: Reason { result.has(it) == (it.topic == topic and @verdict.has(it)) }

  Reason.all.filter(it => it.topic == topic and @holds(it))
}

// The weight of the motives that stand on one side.
pub fn Mind.pull(self, side: Side) -> Int {
  claim result == weight_for(side, @verdict)
  claim 0 <= result <= 6  // The vane's dial has six studs on each side.

  Topic.all.sum(topic => if topic.side == side and @stands(topic.motive) {
    Int(topic.weight)
  } else {
    0
  })
}

// The weights as README.md gives them. They aren't read from Topic, so that a slip there is caught.
pub spec fn weight_for(side: Side, verdict: Verdict<Reason>) -> Int {
  match side {
    :stay => 3 * counts(:papa_needs_me, verdict)
      + 2 * counts(:in_love, verdict)
      + counts(:boats_need_me, verdict)
    :go => 3 * counts(:real_work, verdict)
      + 2 * counts(:see_the_world, verdict)
      + counts(:good_wage, verdict)
  }
}

// A motive that's defeated, in doubt or unheard counts for nothing.
spec fn counts(motive: Reason, verdict: Verdict<Reason>) -> Int {
  if verdict.get(motive) == :standing { 1 } else { 0 }
}

// This is positive toward going, and negative toward staying.
pub fn Mind.lean(self) -> Int {
  claim result == weight_for(:go, @verdict) - weight_for(:stay, @verdict)

  @pull(:go) - @pull(:stay)
}

// She doesn't cross an ocean on a tie.
pub fn Mind.decision(self) -> Side {
  claim (result == :go) == (weight_for(:go, @verdict) > weight_for(:stay, @verdict))

  // She never leaves home for nothing.
  claim if result == :go {
    any topic in Topic.all {
      topic.side == :go and @verdict.get(topic.motive) == :standing
    }
  }

  // Nor does she give up a motive for going when nothing keeps her.
  claim if result == :stay {
    every lure in Topic.all {
      if lure.side == :go and @verdict.get(lure.motive) == :standing {
        any bond in Topic.all {
          bond.side == :stay and @verdict.get(bond.motive) == :standing
        }
      }
    }
  }

  if @lean() > 0 { :go } else { :stay }
}

pub proof fn same_reasons_same_decision(first: [Reason], second: [Reason]) {
  require every reason: Reason { first.has(reason) == second.has(reason) }

  claim every reason: Reason { Mind(first).status(reason) == Mind(second).status(reason) }
  claim Mind(first).lean() == Mind(second).lean()
  claim Mind(first).decision() == Mind(second).decision()

  argument.order_is_ignored(first, second, objections)
}
