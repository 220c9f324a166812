import test_tabs { css, open_tab }
import ./playing {
  ask_about, calendar_words, changes_told, forecast_at_door, open_after, saved_text, signs,
}
import ./sample_weeks { asking_for_help, asking_rui }

with test_tabs

test "Monday morning shows who's in, and how much there is to ask them" {
  tab = open_tab("/")
  expect calendar_words(tab) == ["Monday morning", "14 errands left"]
  expect tab.texts(css(".door .note")) == [
    "1 question", "At early Mass", "1 question", "Across the river", "1 question", "1 question",
    "1 question",
  ]
  expect tab.is_disabled("Visit Dona Irene") and not tab.is_disabled("Visit Papa")
}

test "a question takes an errand, and turning back at the door doesn't" {
  tab = open_tab("/")
  tab.click("Visit Bia")
  expect tab.texts(css(".question small")) == ["May give her a reason to go"]
  tab.click("Visit someone else")
  ask_about(tab, :hands_fine)
  expect calendar_words(tab) == ["Monday morning", "13 errands left"]
  tab.click("Walk on")
  expect calendar_words(tab) == ["Monday afternoon", "13 errands left"]
}

test "a conversation says what it defeated and rescued, and which way the vane went" {
  tab = open_after([:good_wage])
  ask_about(tab, :irene_helps)
  expect tab.is_visible("On the roof, the swallow swings toward the sea.")
  tab.click("Walk on")
  ask_about(tab, :irene_moving)
  expect changes_told(tab) == [
    "new irene is moving inland",
    "defeated irene can look in on him",
    "rescued papa needs me here",
  ]
  expect tab.is_visible("On the roof, the swallow swings toward the town.")
}

test "a conversation that closes a circle says what it has put in doubt" {
  tab = open_after([:closing, :good_wage])
  ask_about(tab, :reprieve)
  expect changes_told(tab) == [
    "new the minister will keep it open",
    "in doubt the minister will keep it open",
    "in doubt the observatory is closing",
    "in doubt this could be my life’s work",
    "in doubt i could send money home",
  ]
  expect tab.is_visible("On the roof, the swallow holds its course.")
}

test "the focus follows the scene" {
  tab = open_tab("/")
  tab.click("Visit Papa")
  expect tab.is_focused(css("h2", text: "Papa"))
}

test "a reason that's defeated as soon as she hears it says so" {
  tab = open_after([:hands_fine, :tremor, :in_love, :tablets, :good_wage, :see_the_world])
  ask_about(tab, :tablets_dear)
  expect changes_told(tab)
    == ["new we could never afford them", "defeated we could never afford them"]
}

test "midweek, the calendar and the doors count right, and each question names what it tests" {
  tab = open_after([:closing, :irene_helps, :in_love])
  expect calendar_words(tab) == ["Tuesday morning", "11 errands left"]
  expect (tab.count(css(".calendar i")), tab.count(css(".calendar .spent"))) == (14, 3)
  expect tab.texts(css("#door-lobo")) == ["2 questions"]
  tab.click("Visit Senhor Lobo")
  expect tab.texts(css(".question small"))
    == ["Tests “Irene can look in on him”", "Tests “The observatory is closing”"]
}

test "a question has its hint and then its forecast, and a screen reader gets both" {
  tab = open_after([], town: [:atlas])
  expect signs(tab) == ["stay 3", "go 3"]
  expect forecast_at_door(tab, :closing) == "The vane would show stay 3, go 0."
  tab.click("Visit Papa")
  lines: List<Text> = [
    "Tests “Papa needs me here”",
    "The vane would show stay 0, go 3. She would be leaving.",
  ]
  expect tab.texts(css(".question > *")) == ["“How are your hands, really?”"] + lines
  ids = tab.attribute("How are your hands, really?", "aria-describedby") else ""
  expect ids.split(' ').list().flat_map(id => tab.texts(css("#{id}"))) == lines
}

test "the forecasts follow each answer" {
  tab = open_after([], town: [:atlas])
  ask_about(tab, :hands_fine)
  tab.click("Walk on")
  expect signs(tab) == ["stay 0", "go 3"]
  expect forecast_at_door(tab, :irene_helps) == "The vane wouldn’t move."
  expect forecast_at_door(tab, :tremor) == "The vane would show stay 3, go 3. She would be staying."
  expect forecast_at_door(tab, :in_love) == "The vane would show stay 2, go 3."
}

test "once she has asked, the vane shows what the door promised" {
  tab = open_after([:good_wage, :see_the_world], town: [:atlas])
  expect signs(tab) == ["stay 3", "go 6"]
  expect forecast_at_door(tab, :closing)
    == "The vane would show stay 3, go 2. She would be staying."
  ask_about(tab, :closing)
  expect signs(tab) == ["stay 3", "go 2"]
  tab.click("Walk on")
  expect forecast_at_door(tab, :reprieve) == "The vane wouldn’t move."
  ask_about(tab, :reprieve)
  expect signs(tab) == ["stay 3", "go 2"]
}

test "a door's forecast counts all that she holds, with the answers that her town gave" {
  (asked, town, stay, go, question, line) = each<(List<Reason>, Reason, Int, Int, Reason, Text)>(
    (
      [:hands_fine, :boats_need_me, :papa_covers],
      :atlas,
      0,
      3,
      :tremor,
      "The vane would show stay 4, go 3. She would be staying.",
    ),
    (asking_for_help[..4], :tablets, 3, 5, :irene_helps, "The vane would show stay 0, go 5."),
    (asking_for_help[..4], :atlas, 0, 5, :irene_helps, "The vane wouldn’t move."),
  )
  tab = open_after(asked, town: [town])
  expect signs(tab) == ["stay {stay}", "go {go}"]
  expect forecast_at_door(tab, question) == line
}

test "a door gives both outcomes if the answer matters, and the vane then shows one of them" {
  (town, stay) = each((Reason.atlas, "stay 3"), (Reason.nobody_else, "stay 1"))
  tab = open_after(asking_rui[..7], town: [town])
  expect signs(tab) == ["stay 3", "go 6"]
  expect forecast_at_door(tab, :nobody_else)
    == "It depends on the answer. The vane might not move. Or it might show stay 1, go 6."
  ask_about(tab, :nobody_else)
  expect signs(tab) == [stay, "go 6"]
}

test "on a phone, every forecast is whole and under its hint, and looking at them is free" {
  (asked, left, stay, questions) = each<(List<Reason>, Int, Int, Int)>(
    ([], 14, 3, 5),
    ([:hands_fine, :tremor, :boats_need_me], 11, 4, 6),  // The doctor's is of the longest kind.
  )
  tab = open_after(asked, town: [:atlas])
  tab.set_reduced_motion(true)
  tab.resize(390, 800)
  save = saved_text(tab)
  var seen = 0
  for person in Person.all {
    if tab.is_disabled("Visit {person.title}") { continue }
    tab.click("Visit {person.title}")
    expect not tab.overflows_horizontally(css("html, .journal, .question, .forecast"))
    for at in 1..=tab.count(css(".question")) {
      question = ".scene > :nth-child({at} of .question)"
      [button, hint, line] = tab.bounding_boxes(css("{question}, {question} > [id]"))
        else panic("a question has a hint and a forecast")
      expect line.y >= hint.y + hint.height and line.y + line.height <= button.y + button.height
      expect 0.0 <= line.x and line.x + line.width <= 390.0 and line.height >= 18.0
      expect tab.texts(css("{question} .forecast"))[0].contains("The vane ")
      seen += 1
    }

    expect signs(tab) == ["stay {stay}", "go 3"]
    tab.click("Visit someone else")
  }

  expect seen == questions and tab.is_visible("{left} errands left")
  expect signs(tab) == ["stay {stay}", "go 3"] and saved_text(tab) == save
}
