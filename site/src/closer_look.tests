import test_tabs { css }
import ./playing { listed, open_after }

with test_tabs

test "a card explains itself, and its objections can be followed down the chain" {
  tab = open_after([:good_wage, :irene_helps, :irene_moving])
  tab.click("Papa needs me here: standing")
  expect tab.texts(css(".why"))
    == ["It stands, because every objection to it has been defeated. It counts 3 toward “stay”."]
  expect listed(tab, "Objections to it") == ["defeated irene can look in on him"]

  tab.click(css("dialog .mention"))
  expect tab.texts(css(".why")) == ["It’s defeated, because an objection to it stands."]
  expect listed(tab, "Objections to it") == ["standing irene is moving inland"]
  expect listed(tab, "It objects to") == ["standing papa needs me here"]
  expect tab.texts(css("dialog h3"))[2].lower_ascii() == "where it came from: dona irene"
  expect tab.has_text(css(".source"), "I already cook for four")
  tab.press("escape")
  expect tab.count(css(".why")) == 0
}

test "it gives away nothing that she hasn't heard" {
  tab = open_after([:good_wage])
  tab.click("I could send money home: standing")
  expect tab.texts(css(".why"))
    == ["It stands, because she has heard nothing against it. It counts 1 toward “go”."]
  expect tab.count(css("dialog .mention")) == 0
}

test "a motive in doubt says what it would count" {
  tab = open_after([:closing, :good_wage, :reprieve])
  tab.click("This could be my life’s work: in doubt")
  expect tab.has_text(css(".why"), "nothing settles. If it stood, it would count 3 toward “go”.")
}
