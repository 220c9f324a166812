import test_tabs { css, open_tab }
import ./argument { Status }
import ./playing { ask_about, listed, open_after, signs }
import ./reasons { objections }
import ./weeks { leaving, staying, wage_lost, week_from, week_of }

with test_tabs

test "a whole week, played by hand, ends in a letter made of what stands" {
  tab = open_tab("/")
  for reason in leaving {
    expect tab.count(css(".letter")) == 0
    ask_about(tab, reason)
    tab.click(if reason == :always_wanted { "Go home and write" } else { "Walk on" })
  }

  standing: List<Reason> = [
    :see_the_world, :always_wanted, :irene_helps, :courting, :engaged, :cottage, :boats_need_me,
  ]
  expect tab.is_visible("Marta is leaving town") and tab.count(css(".knot")) == 0
  expect tab.texts(css(".sentence")) == standing.map(it => "{wording.sentence(it)}")
  expect listed(tab, "Left out of the letter") == [
    "defeated i may be in love with rui",
    "defeated papa needs me here",
    "defeated irene is moving inland",
    "in doubt i could send money home",
    "defeated rent would eat the wage",
    "in doubt this could be my life’s work",
    "in doubt the observatory is closing",
    "in doubt the minister will keep it open",
    "defeated i’m just running from grief",
  ]
}

test "on the last night, the web, the vane and the letter all show the same mind" {
  // A tie, and then staying and going, each with doubts and without.
  (pick, lean) = each((0, 0), (2, -2), (1, -1), (11, 2), (10, 3))
  played = week_from([u8(pick); 14])
  (tab, mind) = (open_after(played.asked), played.mind())
  expect mind.lean() == lean
  for status in Status.all {
    cards = Reason.all.filter(it => mind.status(it) == status)
    expect tab.texts(css(".{status.name} > .label")) == cards.map(it => "{it.label}")
    threads = objections.count(it => cards.has(it.from) and mind.holds(it.to))
    expect tab.count(css(".objection.{status.name}")) == threads
  }

  (stay, go) = (mind.pull(:stay), mind.pull(:go))
  expect signs(tab) == ["stay {stay}", "go {go}"]
  expect tab.is_visible(if go > stay { "Marta is leaving town" } else { "Marta is staying" })
  expect tab.has_text(css(".letter"), "I accept") == (go > stay)
  expect tab.has_text(css(".letter"), "out to sea") == (go > stay)
  expect tab.has_text(css(".letter"), "up the street") == (go < stay)

  standing = Reason.all.filter(it => mind.stands(it))
  expect tab.texts(css(".sentence")).sorted()
    == standing.map(it => "{wording.sentence(it)}").sorted()
  expect listed(tab, "Left out of the letter").size == 16 - standing.size
  tab.click("Copy the letter")
  expect tab.copied() == tab.texts(css(".letter p")).join("\n\n")
}

test "a saved week that would send her for the wage keeps her home, since the post is closing" {
  tab = open_after(wage_lost)
  expect tab.is_visible("Marta is staying") and signs(tab) == ["stay 3", "go 2"]
  for card in [
    "I could send money home: defeated", "We could never afford them: standing",
    "New tablets could steady it: defeated", "The tremor will get worse: standing",
    "The boats rely on my repairs: standing", "I want to see the world: standing",
  ] {
    expect tab.is_visible(card)
  }
}

test "the letter that's copied is the one that shows" {
  tab = open_after(staying)
  expect tab.is_visible("Marta is staying") and tab.has_text(css(".letter"), "I must decline")
  tab.click("Copy the letter")
  expect tab.copied() == tab.texts(css(".letter p")).join("\n\n")
  expect tab.is_visible("The letter is copied.")
}

test "pointing at a sentence lights its reason in the web" {
  tab = open_after(staying)
  tab.hover(css(".sentence", text: "My father is seventy-four, and he needs me."))
  expect tab.texts(css(".lit .label")) == ["Papa needs me here"]
}

test "the keyboard can find out which reason a sentence stands for" {
  tab = open_after(staying)
  tab.focus(css("#scene"))
  tab.press("tab")
  expect tab.texts(css(".lit .label")) == ["Papa needs me here"]
}

type Means = mouse | keyboard | finger

test "each sentence lights its own card and no other, by mouse, keyboard or finger" {
  set_time_limit(120s)
  (means, asked) = (Means.all[each(0..3)], each(leaving, staying))
  tab = open_after(asked)
  tab.set_frame_rate(2)
  tab.focus(css("#scene"))
  for reason in write(week_of(asked).mind()).paragraphs.flat_map(it => it.reasons) {
    sentence = css(".sentence", text: wording.sentence(reason))
    match means {
      :mouse => tab.hover(sentence)
      :keyboard => tab.press("tab")
      :finger => tab.tap(sentence)
    }

    expect tab.texts(css(".lit .label")) == ["{reason.label}"]
  }

  match means {
    :mouse => tab.hover(css(".signature"))
    :keyboard => tab.press("tab")
    :finger => tab.tap(css(".signature"))
  }

  expect tab.count(css(".lit")) == 0
}
