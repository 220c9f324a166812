import test_tabs { css, wait }
import ./playing { ask_about, forecast_at_door, open_after, saved_text, signs }
import ./reasons { Reason, question_of }
import ./sample_weeks {
  asking_for_help, asking_rui, asking_whose_dream, every_town, town_from, week_from, week_of,
}
import ./town { Person, Town }

fn said(asked: [Question], question: Question, town: Town = [:atlas]) -> Text {
  played = week_of(asked, town: town)
  expect played.can_ask(question)
  forecast(played, question).in_words(played.mind())
}

test "a forecast gives both pulls, and her decision only if that would change" {
  expect said([], :hands_fine) == "The vane would show stay 0, go 3. She would be leaving."
  expect said([], :closing) == "The vane would show stay 3, go 0."
  expect said([:hands_fine], :in_love) == "The vane would show stay 2, go 3."
  expect said([:hands_fine], :irene_helps) == "The vane wouldn’t move."
}

test "on a tie she would be staying" {
  expect said([:hands_fine], :tremor) == "The vane would show stay 3, go 3. She would be staying."
}

test "a forecast counts defeats and rescues under other topics" {
  expect said([:good_wage, :see_the_world], :closing)
    == "The vane would show stay 3, go 2. She would be staying."
  expect said([:hands_fine, :boats_need_me, :papa_covers], :tremor)
    == "The vane would show stay 4, go 3. She would be staying."
}

test "a doubt counts for nothing in a forecast" {
  expect said([:good_wage, :see_the_world, :closing], :reprieve) == "The vane wouldn’t move."
}

test "a forecast goes by the answers that she really got" {
  expect said(asking_for_help[..4], :irene_helps, town: [:tablets])
    == "The vane would show stay 0, go 5."
  expect said(asking_for_help[..4], :irene_helps, town: [:atlas]) == "The vane wouldn’t move."
}

test "where it matters which answer she gets, a forecast gives both, in any town" {
  town = each<Town>([], [:tablets], [:nobody_else, :atlas])
  expect said([:hands_fine, :tremor, :boats_need_me], :tablets, town: town)
    == "It depends on the answer. The vane might show stay 1, go 3, and she would be leaving. Or it might not move."
  expect said(asking_rui[..7], :nobody_else, town: town)
    == "It depends on the answer. The vane might not move. Or it might show stay 1, go 6."
  expect said(asking_whose_dream[..6], :atlas, town: town)
    == "It depends on the answer. The vane might show stay 1, go 5. Or it might not move."
}

test "where both answers would leave the vane in one place, a forecast is the ordinary one" {
  town = each<Town>([:tablets], [:atlas])
  expect said([:hands_fine, :tremor, :irene_helps], :tablets, town: town)
    == "The vane wouldn’t move."
}

// She asks three of the six, and then could ask Rui if he's engaged.
const three_asked: List<Question> =
  asking_for_help + [:irene_helps, :in_love, :irene_moving, :engaged, :courting, :running_away]

test "after three second answers there can't be a fourth, so a forecast doesn't allow for one" {
  expect said(three_asked, :nobody_else, town: [:courting, :tablets, :cottage])
    == "The vane would show stay 5, go 3."
  expect said(three_asked, :nobody_else, town: [:courting, :tablets, :atlas])
    == "It depends on the answer. The vane might show stay 5, go 4, and she would be staying. Or it might not move."
}

// Asks the question in every town that would have given her the same answers so far.
fn readings_by_asking(played: Week, question: Question) -> Set<Reading> {
  var found = Set<Reading>()
  heard = played.heard()
  for town in every_town {
    if heard.any(it => town.has(question_of(it)) == it.is_question()) { continue }
    found.add(reading_of(week_of(played.asked + [question], town: town).mind()))
  }

  found
}

fn expect_exact_forecasts(played: Week) {
  for question in Reason.all.filter(it => played.can_ask(it)) {
    told = forecast(played, question)
    found = readings_by_asking(played, question)
    expect found.has(told.usual) and found.has(told.otherwise else told.usual)
    expect found.size == if told.otherwise is none { 1 } else { 2 }
  }
}

test "a forecast has just the readings that asking gives in the towns that she could be in" {
  (asked, town) = each<(List<Question>, Town)>(
    (three_asked, [:courting, :tablets, :cottage]),
    (three_asked, [:courting, :tablets, :atlas]),
    (asking_whose_dream[..6], [:atlas]),
  )
  expect_exact_forecasts(week_of(asked, town: town))
}

test "so does every forecast, at any hour of any week" (
  picks: [u8; 14],
  town_pick: u8,
  errand: u8,
) {
  town = town_from(town_pick)
  asked = week_from(picks, town: town).asked
  expect_exact_forecasts(week_of(asked[..Int(errand) % 14], town: town))
}

test "a question has its hint and then its forecast, and a screen reader gets both" with test_tabs {
  tab = open_after([], town: [:atlas])
  expect signs(tab) == ["stay 3", "go 3"]
  expect forecast_at_door(tab, :closing) == "The vane would show stay 3, go 0."
  tab.click("Visit Papa")
  lines: List<Text> = [
    "Tests “Papa needs me here”",
    "The vane would show stay 0, go 3. She would be leaving.",
  ]
  expect tab.texts(css(".question > *")) == ["“How are your hands, really?”"] + lines
  ids = tab.attribute("How are your hands, really?", "aria-describedby") else ""
  expect ids.split(' ').list().flat_map(id => tab.texts(css("#{id}"))) == lines
}

test "the forecasts follow each answer" with test_tabs {
  tab = open_after([], town: [:atlas])
  ask_about(tab, :hands_fine)
  tab.click("Walk on")
  expect signs(tab) == ["stay 0", "go 3"]
  expect forecast_at_door(tab, :irene_helps) == "The vane wouldn’t move."
  expect forecast_at_door(tab, :tremor) == "The vane would show stay 3, go 3. She would be staying."
  expect forecast_at_door(tab, :in_love) == "The vane would show stay 2, go 3."
}

test "once she has asked, the vane shows what the door promised" with test_tabs {
  tab = open_after([:good_wage, :see_the_world], town: [:atlas])
  expect signs(tab) == ["stay 3", "go 6"]
  expect forecast_at_door(tab, :closing)
    == "The vane would show stay 3, go 2. She would be staying."
  ask_about(tab, :closing)
  expect signs(tab) == ["stay 3", "go 2"]
  tab.click("Walk on")
  expect forecast_at_door(tab, :reprieve) == "The vane wouldn’t move."
  ask_about(tab, :reprieve)
  expect signs(tab) == ["stay 3", "go 2"]
}

test "a door's forecast counts all that she holds, with the answers that her town gave"
    with test_tabs {
  (asked, town, stay, go, question, line) = each<(
    List<Question>,
    Question,
    Int,
    Int,
    Question,
    Text,
  )>(
    (
      [:hands_fine, :boats_need_me, :papa_covers],
      :atlas,
      0,
      3,
      :tremor,
      "The vane would show stay 4, go 3. She would be staying.",
    ),
    (asking_for_help[..4], :tablets, 3, 5, :irene_helps, "The vane would show stay 0, go 5."),
    (asking_for_help[..4], :atlas, 0, 5, :irene_helps, "The vane wouldn’t move."),
  )
  tab = open_after(asked, town: [town])
  expect signs(tab) == ["stay {stay}", "go {go}"]
  expect forecast_at_door(tab, question) == line
}

test "a door gives both outcomes if the answer matters, and the vane then shows one of them"
    with test_tabs {
  (town, stay) = each((Reason.atlas, "stay 3"), (Reason.nobody_else, "stay 1"))
  tab = open_after(asking_rui[..7], town: [town])
  expect signs(tab) == ["stay 3", "go 6"]
  expect forecast_at_door(tab, :nobody_else)
    == "It depends on the answer. The vane might not move. Or it might show stay 1, go 6."
  ask_about(tab, :nobody_else)
  expect signs(tab) == [stay, "go 6"]
}

test "on a phone, every forecast is whole and under its hint, and looking at them is free"
    with test_tabs {
  (asked, left, stay, questions) = each<(List<Question>, Int, Int, Int)>(
    ([], 14, 3, 5),
    ([:hands_fine, :tremor, :boats_need_me], 11, 4, 6),  // The doctor's is of the longest kind.
  )
  tab = open_after(asked, town: [:atlas])
  tab.set_reduced_motion(true)
  tab.resize(390, 800)
  save = saved_text(tab)
  var seen = 0
  for person in Person.all {
    if tab.is_disabled("Visit {person.title}") { continue }
    tab.click("Visit {person.title}")
    expect not tab.overflows_horizontally(css("html, .journal, .question, .forecast"))
    for at in 1..=tab.count(css(".question")) {
      question = ".scene > :nth-child({at} of .question)"
      [button, hint, line] = tab.bounding_boxes(css("{question}, {question} > [id]"))
        else panic("a question has a hint and a forecast")
      expect line.y >= hint.y + hint.height and line.y + line.height <= button.y + button.height
      expect 0.0 <= line.x and line.x + line.width <= 390.0 and line.height >= 18.0
      expect tab.texts(css("{question} .forecast"))[0].contains("The vane ")
      seen += 1
    }

    expect signs(tab) == ["stay {stay}", "go 3"]
    tab.click("Visit someone else")
  }

  expect seen == questions and tab.is_visible("{left} errands left")
  expect signs(tab) == ["stay {stay}", "go 3"] and saved_text(tab) == save
}

test "in a conversation, a face forecasts her next errand, unless that person will be out"
    with test_tabs {
  tab = open_after([], town: [:atlas])
  ask_about(tab, :hands_fine)
  tip = "Ask Dr. Sequeira: “Papa says his hands are fine. Are they?” The vane would show stay 3, go 3. She would be staying."
  expect tab.texts(css("#scene")) == ["Papa"] and tab.attribute(tip, "data-tip") == tip
  expect tab.attribute(css(".knot[data-tip^='Senhor Lobo']"), "data-tip")
    == "Senhor Lobo would know, but not in the afternoon. At lunch, at length."
}

test "a face has a forecast if she can go and find that person, though it's their hour to be out"
    with test_tabs {
  tab = open_after([
    :hands_fine, :in_love, :irene_helps, :irene_moving, :tremor, :courting, :closing,
    :boats_need_me, :papa_covers, :reprieve, :see_the_world,
  ])
  expect tab.texts(css(".now")) == ["Thursday evening"]
  expect tab.attribute(css(".knot[data-tip*='say about Rui']"), "data-tip")
    == "Ask Bia: “What do people say about Rui?” The vane would show stay 1, go 2. She would be leaving."
}

test "on a phone, the longest kind of tip is whole" with test_tabs {
  tab = open_after([:hands_fine, :tremor, :boats_need_me], town: [:atlas])
  tab.resize(390, 800)
  tab.hover(css(".knot[data-tip*='for the tremor']"))
  wait(1s)
  expect tab.texts(css("[role=tooltip]")) == [
    "Ask Dr. Sequeira: “Is there nothing to be done for the tremor?” It depends on the answer. The vane might show stay 1, go 3, and she would be leaving. Or it might not move.",
  ]
  tip = tab.bounding_box(css("[role=tooltip]"))
  expect 0.0 <= tip.x and tip.x + tip.width <= 390.0
  expect not tab.overflows_horizontally(css("html, [role=tooltip]"))
}
