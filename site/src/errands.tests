import json
import test_tabs { css, open_tab }
import ./playing { ask_about, open_after }
import ./weeks { leaving, week_of }

with test_tabs

test "Monday morning shows who's in, and how much there is to ask them" {
  tab = open_tab("/")
  expect tab.texts(css(".calendar p > *")) == ["Monday morning", "14 errands left"]
  expect tab.texts(css(".door .note")) == [
    "1 question", "At early Mass", "1 question", "Across the river", "1 question", "1 question",
    "1 question",
  ]
  expect tab.is_disabled("Visit Dona Irene") and not tab.is_disabled("Visit Papa")
}

test "a question takes an errand, and turning back at the door doesn't" {
  tab = open_tab("/")
  tab.click("Visit Bia")
  expect tab.texts(css(".question small")) == ["May give her a reason to go"]
  tab.click("Visit someone else")
  ask_about(tab, :hands_fine)
  expect tab.texts(css(".calendar p > *")) == ["Monday morning", "13 errands left"]
  tab.click("Walk on")
  expect tab.texts(css(".calendar p > *")) == ["Monday afternoon", "13 errands left"]
}

test "a conversation says what it defeated and rescued, and which way the vane went" {
  tab = open_after([:good_wage])
  ask_about(tab, :irene_helps)
  expect tab.is_visible("On the roof, the swallow swings toward the sea.")
  tab.click("Walk on")
  ask_about(tab, :irene_moving)
  expect tab.texts(css(".outcome li")).map(it => it.lower_ascii()) == [
    "new irene is moving inland",
    "defeated irene can look in on him",
    "rescued papa needs me here",
  ]
  expect tab.is_visible("On the roof, the swallow swings toward the town.")
}

test "a conversation that closes a circle says what it has put in doubt" {
  tab = open_after([:closing, :good_wage])
  ask_about(tab, :reprieve)
  expect tab.texts(css(".outcome li")).map(it => it.lower_ascii()) == [
    "new the minister will keep it open",
    "in doubt the minister will keep it open",
    "in doubt the observatory is closing",
    "in doubt this could be my life’s work",
    "in doubt i could send money home",
  ]
  expect tab.is_visible("On the roof, the swallow holds its course.")
}

test "a reload in the middle of a conversation keeps what she heard" {
  tab = open_tab("/")
  ask_about(tab, :hands_fine)
  tab.reload()
  expect tab.texts(css(".calendar p > *")) == ["Monday afternoon", "13 errands left"]
}

test "two tabs share one week, and can't both spend the same hour" {
  (first, second) = (open_tab("/"), open_tab("/"))
  second.click("Visit Papa")
  ask_about(first, :good_wage)
  expect second.is_visible("Monday afternoon") and second.is_disabled("Visit Papa")
}

test "a damaged save gives a new week" {
  tab = open_after([:hands_fine])
  tab.store(:local, "week", each(`{"asked":["atlas"]}`, "nonsense"))
  tab.reload()
  expect tab.is_visible("14 errands left")
}

const apology = "The saved week couldn’t be read, so this is a new one."

test "a player whose save was cut short is told that the week is lost" {
  tab = open_tab("/")
  tab.store(:local, "week", `{"asked":["hands_fine","tremor","clos`)
  tab.reload()
  expect tab.is_visible(apology)
}

test "whatever is saved, the player gets that week or else is told, until the next one is saved" {
  whole = json.encode(week_of([:hands_fine, :tremor]))
  (text, left, is_lost) = each<(Text?, Int, Bool)>(
    (none, 14, false),
    (json.encode(week_of([])), 14, false),
    (whole, 12, false),
    (whole.replace("]}", ""), 14, true),
    (whole.replace("tremor", "hands_fine"), 14, true),
    (whole.replace("tremor", "atlas"), 14, true),
    (whole.replace("tremor", "from_a_later_version"), 14, true),
    (whole.replace("asked", "heard"), 14, true),
  )
  tab = open_tab("/")
  tab.store(:local, "week", text)
  tab.reload()
  expect tab.is_visible("{left} errands left") and tab.is_visible(apology) == is_lost
  ask_about(tab, :see_the_world)
  tab.click("Back to Monday")
  tab.click("A new town")
  expect not tab.is_visible(apology)
}

test "the week goes on when nothing can be saved" {
  tab = open_tab("/")
  tab.set_storage_full(true)
  ask_about(tab, :hands_fine)
  tab.click("Walk on")
  ask_about(tab, :tremor)
  expect tab.is_visible("12 errands left")
}

test "the focus follows the scene" {
  tab = open_tab("/")
  tab.click("Visit Papa")
  expect tab.is_focused(css("h2", text: "Papa"))
}

test "a reason that's defeated as soon as she hears it says so" {
  tab = open_after([:hands_fine, :tremor, :in_love, :tablets, :good_wage, :see_the_world])
  ask_about(tab, :tablets_dear)
  expect tab.texts(css(".outcome li")).map(it => it.lower_ascii())
    == ["new we could never afford them", "defeated we could never afford them"]
}

test "midweek, the calendar and the doors count right, and each question names what it tests" {
  tab = open_after([:closing, :irene_helps, :in_love])
  expect tab.texts(css(".calendar p > *")) == ["Tuesday morning", "11 errands left"]
  expect (tab.count(css(".calendar i")), tab.count(css(".calendar .spent"))) == (14, 3)
  expect tab.texts(css("#door-lobo")) == ["2 questions"]
  tab.click("Visit Senhor Lobo")
  expect tab.texts(css(".question small"))
    == ["Tests “Irene can look in on him”", "Tests “The observatory is closing”"]
}

test "a tab that's behind can't repeat a question, wake Papa or add a fifteenth errand" {
  others: List<List<Reason>> = [[:hands_fine], [:good_wage], leaving]
  elsewhere = json.encode(week_of(others[each(0..3)]))
  tab = open_tab("/")
  tab.click("Visit Papa")
  tab.store(:local, "week", elsewhere, is_heard: false)
  tab.click("How are your hands, really?")
  expect tab.stored(:local, "week") == elsewhere
  expect tab.count(css(".host")) == 0
}

test "a tab that's behind adds its errand to the other's, and doesn't erase it" {
  tab = open_tab("/")
  tab.click("Visit Mama")
  tab.store(:local, "week", json.encode(week_of([:hands_fine], town: [:atlas])), is_heard: false)
  tab.click("What’s out there, Mama?")
  expect tab.stored(:local, "week") == `{"asked":["hands_fine","see_the_world"],"town":["atlas"]}`
  expect tab.texts(css(".host h2")) == ["Mama"] and tab.is_visible("12 errands left")
}

test "a conversation ends if another tab goes back to Monday" {
  (tab, other) = (open_tab("/"), open_tab("/"))
  ask_about(tab, :hands_fine)
  other.click("Back to Monday")
  other.click("A new town")
  expect tab.texts(css(".calendar p > *")) == ["Monday morning", "14 errands left"]
  expect tab.is_visible("Whom should she visit?")
}
