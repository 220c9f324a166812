import test_tabs { css, open_tab }
import ./playing { ask_about, calendar_words, go_back_to_monday, open_after }

with test_tabs

test "Monday morning shows who's in, and how much there is to ask them" {
  tab = open_tab("/")
  expect calendar_words(tab) == ["Monday morning", "14 errands left"]
  expect tab.texts(css(".door .note")) == [
    "1 question", "At early Mass", "1 question", "Across the river", "1 question", "1 question",
    "1 question",
  ]
  expect tab.is_disabled("Visit Dona Irene") and not tab.is_disabled("Visit Papa")
}

test "the premise shows, and “Back to Monday” doesn't, just while she has asked nothing" {
  tab = open_tab("/")
  premise = "Marta mends barometers in Porto Manso"
  expect tab.texts(css(".scene > p"))[0].starts_with(premise)
  expect not tab.is_visible("Back to Monday")
  tab.click("Visit Mama")
  expect tab.texts(css(".scene > p"))[0]
    .starts_with("The path climbs through gorse to the cemetery.")
  tab.click("What’s out there, Mama?")
  tab.click("Walk on")
  expect not tab.has_text(css(".scene"), premise) and tab.is_visible("Back to Monday")
  expect tab.is_disabled("Visit Mama") and tab.texts(css("#door-mama")) == ["Nothing to ask"]
  expect tab.is_disabled("Visit Papa") and tab.texts(css("#door-papa")) == ["Asleep in his chair"]

  go_back_to_monday(tab, :same_town)
  expect tab.texts(css(".scene > p"))[0].starts_with(premise)
  expect not tab.is_visible("Back to Monday")
}

test "a question takes an errand, and turning back at the door doesn't" {
  tab = open_tab("/")
  tab.click("Visit Bia")
  expect tab.texts(css(".question small")) == ["May give her a reason to go"]
  tab.click("Visit someone else")
  ask_about(tab, :hands_fine)
  expect calendar_words(tab) == ["Monday morning", "13 errands left"]
  tab.click("Walk on")
  expect calendar_words(tab) == ["Monday afternoon", "13 errands left"]
}

test "midweek, the calendar and the doors count right, and each question names what it tests" {
  tab = open_after([:closing, :irene_helps, :in_love])
  expect calendar_words(tab) == ["Tuesday morning", "11 errands left"]
  expect (tab.count(css(".calendar i")), tab.count(css(".calendar .spent"))) == (14, 3)
  expect tab.texts(css("#door-lobo")) == ["2 questions"]
  tab.click("Visit Senhor Lobo")
  expect tab.texts(css(".question small"))
    == ["Tests “Irene can look in on him”", "Tests “The observatory is closing”"]
}

test "a double click on a door doesn't ask the question that appears under the pointer" {
  tab = open_after([:hands_fine, :in_love, :irene_helps])
  tab.resize(1440, 860)
  door = tab.bounding_box("Visit Bia")
  tab.double_click("Visit Bia")
  expect tab.is_visible("11 errands left")

  // The test shows nothing unless a question really is where the middle of the door was.
  question = tab.bounding_box("What does this wage come to in our money?")
  expect question.y < door.y + door.height / 2.0 < question.y + question.height
}
