// What one conversation did to the reasons that Marta already held.
import ./argument { Status }
import ./mind { Mind }
import ./reasons { Reason }

pub data Change { key reason: Reason, now: Status }

// Deeper reasons come first, so that a chain reads from the cause up to its effects.
pub fn between(before: Mind, after: Mind) -> List<Change> {
  Reason.all.reversed().filter_map(reason => {
    (was, now) = (try before.status(reason), try after.status(reason))
    if was == now { none } else { Change { reason, now } }
  })
}

pub table verb(now: Status) -> Str {
  :standing => "Rescued"
  :defeated => "Defeated"
  :in_doubt => "In doubt"
}

pub fn swing(before: Mind, after: Mind) -> Str {
  if after.lean() > before.lean() { return "On the roof, the swallow swings toward the sea." }
  if after.lean() < before.lean() { return "On the roof, the swallow swings toward the town." }
  "On the roof, the swallow holds its course."
}
