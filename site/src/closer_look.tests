import test_tabs { css }
import ./layout
import ./playing { ask_about, cards, listed, open_after, signs }

with test_tabs

test "a card explains itself, and its objections can be followed down the chain" {
  tab = open_after([:good_wage, :irene_helps, :irene_moving])
  tab.click("Papa needs me here: standing")
  expect tab.texts(css(".why"))
    == ["It stands, because every objection to it has been defeated. It counts 3 toward “stay”."]
  expect listed(tab, "Objections to it") == ["defeated irene can look in on him"]

  tab.click(css("dialog .mention"))
  expect tab.texts(css(".why")) == ["It’s defeated, because an objection to it stands."]
  expect listed(tab, "Objections to it") == ["standing irene is moving inland"]
  expect listed(tab, "It objects to") == ["standing papa needs me here"]
  expect tab.texts(css("dialog h3"))[2].lower_ascii() == "where it came from: dona irene"
  expect tab.has_text(css(".source"), "I already cook for four")
  tab.press("escape")
  expect tab.count(css(".why")) == 0
}

test "it gives away nothing that she hasn't heard" {
  tab = open_after([:good_wage])
  tab.click("I could send money home: standing")
  expect tab.texts(css(".why"))
    == ["It stands, because she has heard nothing against it. It counts 1 toward “go”."]
  expect tab.count(css("dialog .mention")) == 0
}

test "a motive in doubt says what it would count" {
  tab = open_after([:closing, :good_wage, :reprieve])
  tab.click("This could be my life’s work: in doubt")
  expect tab.has_text(css(".why"), "nothing settles. If it stood, it would count 3 toward “go”.")
}

test "the closing objects to the wage as it does to the work, until it's all signed" {
  tab = open_after([:good_wage, :irene_helps, :closing])
  expect signs(tab) == ["stay 0", "go 0"]
  expect tab.count(css(".objection.standing [d='{layout.thread(:closing, :good_wage).path()}']"))
    == 1
  tab.click("I could send money home: defeated")
  expect listed(tab, "Objections to it") == ["standing the observatory is closing"]
  tab.click(css("dialog .mention"))
  expect listed(tab, "It objects to")
    == ["defeated this could be my life’s work", "defeated i could send money home"]
  tab.click("Close")

  ask_about(tab, :reprieve)
  expect signs(tab) == ["stay 0", "go 0"]
  expect cards(tab, :in_doubt) == [
    "I could send money home",
    "This could be my life’s work",
    "The observatory is closing",
    "The minister will keep it open",
  ]

  for reason in [Reason.minister_gone, :signed] {
    tab.click("Walk on")
    ask_about(tab, reason)
  }

  expect tab.is_visible("The observatory is closing: defeated")
  expect signs(tab) == ["stay 0", "go 4"]
}
