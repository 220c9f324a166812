import ./reasons { question_of }
import ./town { Town }
import ./sample_weeks {
  asking_for_help, asking_rui, asking_whose_dream, every_town, town_from, week_from, week_of,
}

fn said(asked: [Reason], question: Reason, town: Town = [:atlas]) -> Text {
  played = week_of(asked, town: town)
  expect played.can_ask(question)
  forecast(played, question).in_words(played.mind())
}

test "a forecast gives both pulls, and her decision only if that would change" {
  expect said([], :hands_fine) == "The vane would show stay 0, go 3. She would be leaving."
  expect said([], :closing) == "The vane would show stay 3, go 0."
  expect said([:hands_fine], :in_love) == "The vane would show stay 2, go 3."
  expect said([:hands_fine], :irene_helps) == "The vane wouldn’t move."
}

test "on a tie she would be staying" {
  expect said([:hands_fine], :tremor) == "The vane would show stay 3, go 3. She would be staying."
}

test "a forecast counts defeats and rescues under other topics" {
  expect said([:good_wage, :see_the_world], :closing)
    == "The vane would show stay 3, go 2. She would be staying."
  expect said([:hands_fine, :boats_need_me, :papa_covers], :tremor)
    == "The vane would show stay 4, go 3. She would be staying."
}

test "a doubt counts for nothing in a forecast" {
  expect said([:good_wage, :see_the_world, :closing], :reprieve) == "The vane wouldn’t move."
}

test "a forecast goes by the answers that she really got" {
  expect said(asking_for_help[..4], :irene_helps, town: [:tablets])
    == "The vane would show stay 0, go 5."
  expect said(asking_for_help[..4], :irene_helps, town: [:atlas]) == "The vane wouldn’t move."
}

test "where it matters which answer she gets, a forecast gives both, in any town" {
  town = each<Town>([], [:tablets], [:nobody_else, :atlas])
  expect said([:hands_fine, :tremor, :boats_need_me], :tablets, town: town)
    == "It depends on the answer. The vane might show stay 1, go 3, and she would be leaving. Or it might not move."
  expect said(asking_rui[..7], :nobody_else, town: town)
    == "It depends on the answer. The vane might not move. Or it might show stay 1, go 6."
  expect said(asking_whose_dream[..6], :atlas, town: town)
    == "It depends on the answer. The vane might show stay 1, go 5. Or it might not move."
}

test "where both answers would leave the vane in one place, a forecast is the ordinary one" {
  town = each<Town>([:tablets], [:atlas])
  expect said([:hands_fine, :tremor, :irene_helps], :tablets, town: town)
    == "The vane wouldn’t move."
}

// She asks three of the six, and then could ask Rui if he's engaged.
const three_asked: List<Reason> =
  asking_for_help + [:irene_helps, :in_love, :irene_moving, :engaged, :courting, :running_away]

test "after three second answers there can't be a fourth, so a forecast doesn't allow for one" {
  expect said(three_asked, :nobody_else, town: [:courting, :tablets, :cottage])
    == "The vane would show stay 5, go 3."
  expect said(three_asked, :nobody_else, town: [:courting, :tablets, :atlas])
    == "It depends on the answer. The vane might show stay 5, go 4, and she would be staying. Or it might not move."
}

// Asks the question in every town that would have given her the same answers so far.
fn readings_by_asking(played: Week, question: Reason) -> Set<Reading> {
  var found = Set<Reading>()
  heard = played.heard()
  for town in every_town {
    if heard.any(it => town.has(question_of(it)) == it.is_question()) { continue }
    found.add(reading_of(week_of(played.asked + [question], town: town).mind()))
  }

  found
}

fn expect_exact_forecasts(played: Week) {
  for question in Reason.all.filter(it => played.can_ask(it)) {
    told = forecast(played, question)
    found = readings_by_asking(played, question)
    expect found.has(told.usual) and found.has(told.otherwise else told.usual)
    expect found.size == if told.otherwise is none { 1 } else { 2 }
  }
}

test "a forecast has just the readings that asking gives in the towns that she could be in" {
  (asked, town) = each<(List<Reason>, Town)>(
    (three_asked, [:courting, :tablets, :cottage]),
    (three_asked, [:courting, :tablets, :atlas]),
    (asking_whose_dream[..6], [:atlas]),
  )
  expect_exact_forecasts(week_of(asked, town: town))
}

test "so does every forecast, at any hour of any week" (
  picks: [u8; 14],
  town_pick: u8,
  errand: u8,
) {
  town = town_from(town_pick)
  asked = week_from(picks, town: town).asked
  expect_exact_forecasts(week_of(asked[..Int(errand) % 14], town: town))
}
