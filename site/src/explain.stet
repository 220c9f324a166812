// Why a reason has the status that it has, in words.
import ./argument { Objection, Status }
import ./mind { Mind }
import ./reasons { Reason, objections }

// The reasons that she holds against this one.
pub fn objectors(reason: Reason, mind: Mind) -> List<Reason> {
  claim every from: Reason {
    result.has(from) == (mind.verdict.has(from) and objections.has(Objection { from, to: reason }))
  }

  objections.filter(it => it.to == reason and mind.holds(it.from)).map(it => it.from)
}

// The reasons that she holds which this one objects to.
pub fn targets(reason: Reason, mind: Mind) -> List<Reason> {
  claim every to: Reason {
    result.has(to) == (mind.verdict.has(to) and objections.has(Objection { from: reason, to }))
  }

  objections.filter(it => it.from == reason and mind.holds(it.to)).map(it => it.to)
}

pub table why(status: Status, has_objectors: Bool) -> Str {
  :standing | false => "It stands, because she has heard nothing against it."
  :standing | true  => "It stands, because every objection to it has been defeated."
  :defeated | _     => "It’s defeated, because an objection to it stands."
  :in_doubt | _     => "It’s in doubt. Nothing that stands defeats it, but an objection to it leads back to a circle that nothing settles."
}

pub fn pull(reason: Reason, status: Status) -> Text {
  (side, weight) = (reason.topic.side.name, reason.topic.weight)
  if not reason.is_motive() { return "" }
  if status == :standing { return "It counts {weight} toward “{side}”." }
  "If it stood, it would count {weight} toward “{side}”."
}
