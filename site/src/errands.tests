import test_tabs { BrowserTab, css, open_tab }
import ./playing {
  ask_about, calendar_words, changes_told, go_back_to_monday, open_after, open_with_save,
  save_behind_its_back, save_of, saved_text, signs,
}
import ./sample_weeks { asking_for_help, asking_rui, leaving }

with test_tabs

test "Monday morning shows who's in, and how much there is to ask them" {
  tab = open_tab("/")
  expect calendar_words(tab) == ["Monday morning", "14 errands left"]
  expect tab.texts(css(".door .note")) == [
    "1 question", "At early Mass", "1 question", "Across the river", "1 question", "1 question",
    "1 question",
  ]
  expect tab.is_disabled("Visit Dona Irene") and not tab.is_disabled("Visit Papa")
}

test "a question takes an errand, and turning back at the door doesn't" {
  tab = open_tab("/")
  tab.click("Visit Bia")
  expect tab.texts(css(".question small")) == ["May give her a reason to go"]
  tab.click("Visit someone else")
  ask_about(tab, :hands_fine)
  expect calendar_words(tab) == ["Monday morning", "13 errands left"]
  tab.click("Walk on")
  expect calendar_words(tab) == ["Monday afternoon", "13 errands left"]
}

test "a conversation says what it defeated and rescued, and which way the vane went" {
  tab = open_after([:good_wage])
  ask_about(tab, :irene_helps)
  expect tab.is_visible("On the roof, the swallow swings toward the sea.")
  tab.click("Walk on")
  ask_about(tab, :irene_moving)
  expect changes_told(tab) == [
    "new irene is moving inland",
    "defeated irene can look in on him",
    "rescued papa needs me here",
  ]
  expect tab.is_visible("On the roof, the swallow swings toward the town.")
}

test "a conversation that closes a circle says what it has put in doubt" {
  tab = open_after([:closing, :good_wage])
  ask_about(tab, :reprieve)
  expect changes_told(tab) == [
    "new the minister will keep it open",
    "in doubt the minister will keep it open",
    "in doubt the observatory is closing",
    "in doubt this could be my life’s work",
    "in doubt i could send money home",
  ]
  expect tab.is_visible("On the roof, the swallow holds its course.")
}

test "a reload in the middle of a conversation keeps what she heard" {
  tab = open_tab("/")
  ask_about(tab, :hands_fine)
  tab.reload()
  expect calendar_words(tab) == ["Monday afternoon", "13 errands left"]
}

test "two tabs share one week, and can't both spend the same hour" {
  (first, second) = (open_tab("/"), open_tab("/"))
  second.click("Visit Papa")
  ask_about(first, :good_wage)
  expect second.is_visible("Monday afternoon") and second.is_disabled("Visit Papa")
}

test "a damaged save gives a new week" {
  tab = open_with_save(each(`{"asked":["atlas"]}`, "nonsense"))
  expect tab.is_visible("14 errands left")
}

const apology = "The saved week couldn’t be read, so this is a new one."

test "a player whose save was cut short is told that the week is lost" {
  tab = open_with_save(`{"asked":["hands_fine","tremor","clos`)
  expect tab.is_visible(apology)
}

test "whatever is saved, the player gets that week or else is told, until the next one is saved" {
  whole = save_of([:hands_fine, :tremor])
  (text, left, is_lost) = each<(Text?, Int, Bool)>(
    (none, 14, false),
    (save_of([]), 14, false),
    (whole, 12, false),
    (whole.replace("]}", ""), 14, true),
    (whole.replace("tremor", "hands_fine"), 14, true),
    (whole.replace("tremor", "atlas"), 14, true),
    (whole.replace("tremor", "from_a_later_version"), 14, true),
    (whole.replace("asked", "heard"), 14, true),
  )
  tab = open_with_save(text)
  expect tab.is_visible("{left} errands left") and tab.is_visible(apology) == is_lost
  ask_about(tab, :see_the_world)
  go_back_to_monday(tab, :new_town)
  expect not tab.is_visible(apology)
}

test "the week goes on when nothing can be saved" {
  tab = open_tab("/")
  tab.set_storage_full(true)
  ask_about(tab, :hands_fine)
  tab.click("Walk on")
  ask_about(tab, :tremor)
  expect tab.is_visible("12 errands left")
}

test "the focus follows the scene" {
  tab = open_tab("/")
  tab.click("Visit Papa")
  expect tab.is_focused(css("h2", text: "Papa"))
}

test "a reason that's defeated as soon as she hears it says so" {
  tab = open_after([:hands_fine, :tremor, :in_love, :tablets, :good_wage, :see_the_world])
  ask_about(tab, :tablets_dear)
  expect changes_told(tab)
    == ["new we could never afford them", "defeated we could never afford them"]
}

test "midweek, the calendar and the doors count right, and each question names what it tests" {
  tab = open_after([:closing, :irene_helps, :in_love])
  expect calendar_words(tab) == ["Tuesday morning", "11 errands left"]
  expect (tab.count(css(".calendar i")), tab.count(css(".calendar .spent"))) == (14, 3)
  expect tab.texts(css("#door-lobo")) == ["2 questions"]
  tab.click("Visit Senhor Lobo")
  expect tab.texts(css(".question small"))
    == ["Tests “Irene can look in on him”", "Tests “The observatory is closing”"]
}

test "a tab that's behind can't repeat a question, wake Papa or add a fifteenth errand" {
  others: List<List<Reason>> = [[:hands_fine], [:good_wage], leaving]
  elsewhere = save_of(others[each(0..3)])
  tab = open_tab("/")
  tab.click("Visit Papa")
  save_behind_its_back(tab, elsewhere)
  tab.click("How are your hands, really?")
  expect saved_text(tab) == elsewhere
  expect tab.count(css(".host")) == 0
}

test "a tab that's behind adds its errand to the other's, and doesn't erase it" {
  tab = open_after([:hands_fine])
  tab.click("Visit Mama")
  expect tab.texts(css(".forecast")) == ["The vane would show stay 0, go 5."]
  elsewhere = save_of([:hands_fine, :irene_helps], town: [:atlas])
  save_behind_its_back(tab, elsewhere)
  tab.click("What’s out there, Mama?")
  expect saved_text(tab)
    == `{"asked":["hands_fine","irene_helps","see_the_world"],"town":["atlas"]}`
  expect tab.texts(css(".host h2")) == ["Mama"] and tab.is_visible("11 errands left")
  expect signs(tab) == ["stay 0", "go 5"]
}

test "a tab that's behind catches up, and spends no errand on a forecast that's no longer true" {
  tab = open_tab("/")
  tab.click("Visit Mama")
  expect tab.texts(css(".forecast")) == ["The vane would show stay 3, go 5. She would be leaving."]
  elsewhere = save_of([:hands_fine], town: [:atlas])
  save_behind_its_back(tab, elsewhere)
  tab.click("What’s out there, Mama?")
  expect saved_text(tab) == elsewhere and tab.is_visible("13 errands left")
  expect forecast_at_door(tab, :see_the_world) == "The vane would show stay 0, go 5."
  ask_about(tab, :see_the_world)
  expect signs(tab) == ["stay 0", "go 5"]
}

test "a conversation ends if another tab goes back to Monday" {
  (tab, other) = (open_tab("/"), open_tab("/"))
  ask_about(tab, :hands_fine)
  go_back_to_monday(other, :new_town)
  expect calendar_words(tab) == ["Monday morning", "14 errands left"]
  expect tab.is_visible("Whom should she visit?")
}

// Goes to the door, reads the forecast inside this question's button, and comes away.
fn forecast_at_door(tab: BrowserTab, question: Reason) -> Text {
  tab.click("Visit {teller(question).title}")
  lines = tab.texts(css(".question[aria-label='{conversation(question).question}'] .forecast"))
  tab.click("Visit someone else")
  lines.join("\n")
}

test "a question has its hint and then its forecast, and a screen reader gets both" {
  tab = open_after([], town: [:atlas])
  expect signs(tab) == ["stay 3", "go 3"]
  expect forecast_at_door(tab, :closing) == "The vane would show stay 3, go 0."
  tab.click("Visit Papa")
  lines: List<Text> = [
    "Tests “Papa needs me here”",
    "The vane would show stay 0, go 3. She would be leaving.",
  ]
  expect tab.texts(css(".question > *")) == ["“How are your hands, really?”"] + lines
  ids = tab.attribute("How are your hands, really?", "aria-describedby") else ""
  expect ids.split(' ').list().flat_map(id => tab.texts(css("#{id}"))) == lines
}

test "the forecasts follow each answer" {
  tab = open_after([], town: [:atlas])
  ask_about(tab, :hands_fine)
  tab.click("Walk on")
  expect signs(tab) == ["stay 0", "go 3"]
  expect forecast_at_door(tab, :irene_helps) == "The vane wouldn’t move."
  expect forecast_at_door(tab, :tremor) == "The vane would show stay 3, go 3. She would be staying."
  expect forecast_at_door(tab, :in_love) == "The vane would show stay 2, go 3."
}

test "once she has asked, the vane shows what the door promised" {
  tab = open_after([:good_wage, :see_the_world], town: [:atlas])
  expect signs(tab) == ["stay 3", "go 6"]
  expect forecast_at_door(tab, :closing)
    == "The vane would show stay 3, go 2. She would be staying."
  ask_about(tab, :closing)
  expect signs(tab) == ["stay 3", "go 2"]
  tab.click("Walk on")
  expect forecast_at_door(tab, :reprieve) == "The vane wouldn’t move."
  ask_about(tab, :reprieve)
  expect signs(tab) == ["stay 3", "go 2"]
}

test "a door's forecast counts all that she holds, with the answers that her town gave" {
  (asked, town, stay, go, question, line) = each<(List<Reason>, Reason, Int, Int, Reason, Text)>(
    (
      [:hands_fine, :boats_need_me, :papa_covers],
      :atlas,
      0,
      3,
      :tremor,
      "The vane would show stay 4, go 3. She would be staying.",
    ),
    (asking_for_help[..4], :tablets, 3, 5, :irene_helps, "The vane would show stay 0, go 5."),
    (asking_for_help[..4], :atlas, 0, 5, :irene_helps, "The vane wouldn’t move."),
  )
  tab = open_after(asked, town: [town])
  expect signs(tab) == ["stay {stay}", "go {go}"]
  expect forecast_at_door(tab, question) == line
}

test "a door gives both outcomes if the answer matters, and the vane then shows one of them" {
  (town, stay) = each((Reason.atlas, "stay 3"), (Reason.nobody_else, "stay 1"))
  tab = open_after(asking_rui[..7], town: [town])
  expect signs(tab) == ["stay 3", "go 6"]
  expect forecast_at_door(tab, :nobody_else)
    == "It depends on the answer. The vane might not move. Or it might show stay 1, go 6."
  ask_about(tab, :nobody_else)
  expect signs(tab) == [stay, "go 6"]
}

test "on a phone, every forecast is whole and under its hint, and looking at them is free" {
  (asked, left, stay, questions) = each<(List<Reason>, Int, Int, Int)>(
    ([], 14, 3, 5),
    ([:hands_fine, :tremor, :boats_need_me], 11, 4, 6),  // The doctor's is of the longest kind.
  )
  tab = open_after(asked, town: [:atlas])
  tab.set_reduced_motion(true)
  tab.resize(390, 800)
  save = saved_text(tab)
  var seen = 0
  for person in Person.all {
    if tab.is_disabled("Visit {person.title}") { continue }
    tab.click("Visit {person.title}")
    expect not tab.overflows_horizontally(css("html, .journal, .question, .forecast"))
    for at in 1..=tab.count(css(".question")) {
      question = ".scene > :nth-child({at} of .question)"
      [button, hint, line] = tab.bounding_boxes(css("{question}, {question} > [id]"))
        else panic("a question has a hint and a forecast")
      expect line.y >= hint.y + hint.height and line.y + line.height <= button.y + button.height
      expect 0.0 <= line.x and line.x + line.width <= 390.0 and line.height >= 18.0
      expect tab.texts(css("{question} .forecast"))[0].contains("The vane ")
      seen += 1
    }

    expect signs(tab) == ["stay {stay}", "go 3"]
    tab.click("Visit someone else")
  }

  expect seen == questions and tab.is_visible("{left} errands left")
  expect signs(tab) == ["stay {stay}", "go 3"] and saved_text(tab) == save
}
