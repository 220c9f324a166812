// The letter that Marta writes on Friday night. Its words are in wording.stet.
import ./mind { Mind, same_reasons_same_decision, weight_for }
import ./reasons { Reason, Side, Topic, objections }

// She writes first what decided her, then what else she learned, and last what it costs her.
pub type Part = because | learned | despite

// There's one sentence for each of these reasons.
pub data Paragraph { key topic: Topic, part: Part, reasons: List<Reason> }

pub data Letter {
  decision: Side,
  is_tie: Bool,
  has_priced_tablets: Bool,
  paragraphs: List<Paragraph>,
}

pub fn write(mind: Mind) -> Letter {
  claim result.decision == mind.decision()
  claim result.is_tie == (weight_for(:go, mind.verdict) == weight_for(:stay, mind.verdict))
  claim result.has_priced_tablets == mind.verdict.has(:tablets_dear)
  claim every reason: Reason {
    cites(result.paragraphs, reason) == (mind.verdict.get(reason) == :standing)
  }

  // She never says one thing and then another that undermines it.
  claim every it in objections {
    not (cites(result.paragraphs, it.from) and cites(result.paragraphs, it.to))
  }

  // She never explains her answer by a motive for doing the opposite.
  claim every it in result.paragraphs {
    every reason in it.reasons { it.part != :because or reason.topic.side == result.decision }
  }

  claim every it in result.paragraphs { is_in_its_part(it, result.decision) }
  claim every at in 1..result.paragraphs.size {
    are_in_order(result.paragraphs[at - 1], result.paragraphs[at])
  }

  Letter {
    decision: mind.decision(),
    is_tie: mind.lean() == 0,
    has_priced_tablets: mind.holds(:tablets_dear),
    paragraphs: paragraphs_from(mind),
  }
}

fn paragraphs_from(mind: Mind) -> List<Paragraph> {
  claim every reason: Reason { cites(result, reason) == mind.stands(reason) }
  claim every it in result { identical(it, paragraph_on(it.topic, mind)) }

  paragraphs = Topic.all.map(it => paragraph_on(it, mind)).filter(it => not it.reasons.is_empty())
  paragraphs.sorted_by(it => (Int(it.part), -Int(it.topic.weight)))
}

spec fn cites(paragraphs: [Paragraph], reason: Reason) -> Bool {
  any paragraph in paragraphs { paragraph.reasons.has(reason) }
}

// A motive that's cited is a cause if she follows it, and a cost if she doesn't.
spec fn is_in_its_part(paragraph: Paragraph, decision: Side) -> Bool {
  has_motive = paragraph.reasons.has(paragraph.topic.motive)
  match paragraph.part {
    :because => has_motive and paragraph.topic.side == decision
    :learned => not has_motive
    :despite => has_motive and paragraph.topic.side != decision
  }
}

// Causes come first and costs come last. Within a part, the heavier topic comes first.
spec fn are_in_order(earlier: Paragraph, later: Paragraph) -> Bool {
  if earlier.part == later.part { return earlier.topic.weight >= later.topic.weight }
  earlier.part == :because or later.part == :despite
}

fn paragraph_on(topic: Topic, mind: Mind) -> Paragraph {
  claim is_in_its_part(result, mind.decision())
  claim every it: Reason {
    result.reasons.has(it) == (it.topic == topic and mind.stands(it))
  }

  standing = Reason.all.filter(it => it.topic == topic and mind.stands(it))
  Paragraph { topic, part: part_for(topic, mind), reasons: standing }
}

fn part_for(topic: Topic, mind: Mind) -> Part {
  if not mind.stands(topic.motive) { return :learned }
  if topic.side == mind.decision() { :because } else { :despite }
}

// The sentence on the tablets may say that the wage would have paid for them, so it has to stand.
pub proof fn priced_tablets_need_the_wage(mind: Mind) {
  claim if mind.holds(:tablets_dear) and mind.stands(:tablets) { mind.stands(:good_wage) }

  prove every it in objections {
    if it.to == :tablets_dear { it.from == :good_wage }
  }
}

pub proof fn same_reasons_same_letter(first: [Reason], second: [Reason]) {
  require every reason: Reason { first.has(reason) == second.has(reason) }

  claim identical(write(Mind(first)), write(Mind(second)))

  same_reasons_same_decision(first, second)
  same_statuses_same_paragraphs(Mind(first), Mind(second))
}

// Two minds that heard things in different orders aren't identical, since a Map keeps its order.
proof fn same_statuses_same_paragraphs(one: Mind, other: Mind) {
  require every reason: Reason { one.stands(reason) == other.stands(reason) }
  require one.decision() == other.decision()

  claim identical(paragraphs_from(one), paragraphs_from(other))

  prove every topic: Topic {
    identical(paragraph_on(topic, one), paragraph_on(topic, other))
  } by {
    filter_same(
      Reason.all,
      it => it.topic == topic and one.stands(it),
      it => it.topic == topic and other.stands(it),
    )
  }

  map_same(Topic.all, it => paragraph_on(it, one), it => paragraph_on(it, other))
}
