import test_tabs { css, open_tab }
import ./playing { ask_about, listed, open_after }
import ./weeks { leaving, staying }

with test_tabs

test "a whole week, played by hand, ends in a letter made of what stands" {
  tab = open_tab("/")
  for reason in leaving {
    expect tab.count(css(".letter")) == 0
    ask_about(tab, reason)
    tab.click(if reason == :always_wanted { "Go home and write" } else { "Walk on" })
  }

  standing: List<Reason> = [
    :see_the_world, :always_wanted, :good_wage, :cottage, :irene_helps, :courting, :in_love,
    :nobody_else,
  ]
  expect tab.is_visible("Marta is leaving town") and tab.count(css(".knot")) == 0
  expect tab.texts(css(".sentence")) == standing.map(it => "{wording.sentence(it)}")
  expect listed(tab, "Left out of the letter") == [
    "defeated they say rui is engaged",
    "defeated papa needs me here",
    "defeated irene is moving inland",
    "defeated rent would eat the wage",
    "in doubt this could be my life’s work",
    "in doubt the observatory is closing",
    "in doubt the minister will keep it open",
    "defeated i’m just running from grief",
  ]
}

test "the letter that's copied is the one that shows" {
  tab = open_after(staying)
  expect tab.is_visible("Marta is staying") and tab.has_text(css(".letter"), "I must decline")
  tab.click("Copy the letter")
  expect tab.copied() == tab.texts(css(".letter p")).join("\n\n")
  expect tab.is_visible("The letter is copied.")
}

test "pointing at a sentence lights its reason in the web" {
  tab = open_after(staying)
  tab.hover(css(".sentence", text: "My father is seventy-four, and he needs me."))
  expect tab.texts(css(".lit .label")) == ["Papa needs me here"]
}
