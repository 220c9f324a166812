import test_tabs { css }
import ./argument { Status }
import ./playing { ask_about, cards, expect_copy_is_whole, listed, open_after, signs }
import ./reasons { objections }
import ./sample_weeks { leaving, staying, week_from }

with test_tabs

test "a whole week, played by hand, ends in a letter made of what stands" {
  tab = open_after([])
  for question in leaving {
    expect tab.count(css(".letter")) == 0
    ask_about(tab, question)
    tab.click(if question == :always_wanted { "Go home and write" } else { "Walk on" })
  }

  standing: List<Reason> = [
    :see_the_world, :always_wanted, :irene_helps, :courting, :engaged, :cottage, :boats_need_me,
  ]
  expect tab.is_visible("Marta is leaving town") and tab.count(css(".knot")) == 0
  expect tab.texts(css(".sentence")) == standing.map(it => "{wording.usual_sentence(it)}")
  expect listed(tab, "Left out of the letter") == [
    "defeated i may be in love with rui",
    "defeated papa needs me here",
    "defeated irene is moving inland",
    "in doubt i could send money home",
    "defeated rent would eat the wage",
    "in doubt this could be my life’s work",
    "in doubt the observatory is closing",
    "in doubt the minister will keep it open",
    "defeated i’m just running from grief",
  ]
}

test "on the last night, the web, the vane and the letter all show the same mind" {
  // A tie, and then staying and going, each with doubts and without.
  (pick, lean) = each((0, 0), (2, -2), (1, -1), (11, 2), (10, 3))
  played = week_from([u8(pick); 14])
  (tab, mind) = (open_after(played.asked), played.mind())
  expect mind.lean() == lean
  for status in Status.all {
    reasons = Reason.all.filter(it => mind.status(it) == status)
    expect cards(tab, status) == reasons.map(it => "{it.label}")
    threads = objections.count(it => reasons.has(it.from) and mind.holds(it.to))
    expect tab.count(css(".objection.{status.name}")) == threads
  }

  (stay, go) = (mind.pull(:stay), mind.pull(:go))
  expect signs(tab) == ["stay {stay}", "go {go}"]
  expect tab.is_visible(if go > stay { "Marta is leaving town" } else { "Marta is staying" })
  expect tab.has_text(css(".letter"), "I accept") == (go > stay)
  expect tab.has_text(css(".letter"), "out to sea") == (go > stay)
  expect tab.has_text(css(".letter"), "up the street") == (go < stay)

  standing = Reason.all.filter(it => mind.stands(it))
  expect tab.texts(css(".sentence")).sorted()
    == standing.map(it => "{wording.sentence(it, write(mind))}").sorted()
  expect listed(tab, "Left out of the letter").size == 16 - standing.size
  expect_copy_is_whole(tab)
}

test "the letter that's copied is the one that shows" {
  tab = open_after(staying)
  expect tab.is_visible("Marta is staying") and tab.has_text(css(".letter"), "I must decline")
  expect_copy_is_whole(tab)
  expect tab.is_visible("The letter is copied.")
}
