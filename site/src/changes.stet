// What one conversation did to Marta's reasons.
import ./argument { Status }
import ./mind { Mind }
import ./reasons { Reason }

pub data Change { key reason: Reason, now: Status }

// Deeper reasons come first, so that a chain reads from the cause up to its effects. A new reason
// is among them only if it doesn't stand.
pub fn between(before: Mind, after: Mind) -> List<Change> {
  // All that it reports is true and is news, and no change to a reason that she held is missed.
  claim every it in result {
    after.verdict.get(it.reason) == it.now and before.verdict.get(it.reason) != it.now
  }

  claim every reason, now in after.verdict {
    if before.verdict.has(reason) and before.verdict.get(reason) != now {
      result.has(Change { reason, now })
    }
  }

  // Nor is a new reason left to look as if it stood.
  claim every reason, now in after.verdict {
    if not before.verdict.has(reason) and now != :standing { result.has(Change { reason, now }) }
  }

  prove every reason: Reason { Reason.all.reversed().has(reason) }
  Reason.all.reversed().filter_map(reason => {
    (was, now) = (before.status(reason) else :standing, try after.status(reason))
    if was == now { none } else { Change { reason, now } }
  })
}

pub table verb(now: Status) -> Str {
  :standing => "Rescued"
  :defeated => "Defeated"
  :in_doubt => "In doubt"
}

pub fn swing(before: Mind, after: Mind) -> Str {
  if after.lean() > before.lean() { return "On the roof, the swallow swings toward the sea." }
  if after.lean() < before.lean() { return "On the roof, the swallow swings toward the town." }
  "On the roof, the swallow holds its course."
}
