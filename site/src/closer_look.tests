import test_tabs { css }
import ./playing { in_lower_case, listed, open_after }
import ./sample_weeks { asking_rui, going_anyway }

with test_tabs

test "a card explains itself, and its objections can be followed down the chain" {
  tab = open_after([:good_wage, :irene_helps, :irene_moving])
  tab.click("Papa needs me here: standing")
  expect tab.texts(css(".why"))
    == ["It stands, because every objection to it has been defeated. It counts 3 toward “stay”."]
  expect listed(tab, "Objections to it") == ["defeated irene can look in on him"]

  tab.click(css("dialog .mention"))
  expect tab.texts(css(".why")) == ["It’s defeated, because an objection to it stands."]
  expect listed(tab, "Objections to it") == ["standing irene is moving inland"]
  expect listed(tab, "It objects to") == ["standing papa needs me here"]
  expect tab.texts(css("dialog h3"))[2].lower_ascii() == "where it came from: dona irene"
  expect tab.has_text(css(".source"), "I already cook for four")
  tab.press("escape")
  expect tab.count(css(".why")) == 0
}

test "it gives away nothing that she hasn't heard" {
  tab = open_after([:good_wage])
  tab.click("I could send money home: standing")
  expect tab.texts(css(".why"))
    == ["It stands, because she has heard nothing against it. It counts 1 toward “go”."]
  expect tab.count(css("dialog .mention")) == 0
}

test "a motive in doubt says what it would count" {
  tab = open_after([:closing, :good_wage, :reprieve])
  tab.click("This could be my life’s work: in doubt")
  expect tab.has_text(css(".why"), "nothing settles. If it stood, it would count 3 toward “go”.")
}

test "a reason that's left out of the letter says why, and closes to the letter" {
  tab = open_after(going_anyway, town: [:atlas])
  letter = tab.texts(css(".letter"))
  tab.click(
    css("ul[aria-label='Left out of the letter'] button", showing: "I could send money home")
  )
  expect tab.texts(css(".why")) == [
    "It’s defeated, because an objection to it stands. If it stood, it would count 1 toward “go”.",
  ]
  expect listed(tab, "Objections to it") == ["standing the observatory is closing"]
  expect in_lower_case(tab, "dialog h3").last() == "where it came from: bia"
  tab.click("Close")
  expect tab.count(css("dialog")) == 0 and letter.size == 1 and tab.texts(css(".letter")) == letter
}

test "a second answer's card has its own objections and its own conversation" {
  tab = open_after(asking_rui, town: [:nobody_else])
  tab.click("Rui has given his word: standing")
  expect tab.texts(css(".why")) == ["It stands, because she has heard nothing against it."]
  expect listed(tab, "It objects to")
    == ["defeated i may be in love with rui", "defeated bia’s gossip is never right"]
  expect in_lower_case(tab, "dialog h3") == ["it objects to", "where it came from: rui"]
  expect tab.texts(css(".source p"))[0].ends_with("I’ve given my word.”")
}
