import test_tabs { BrowserTab, css }
import ./argument { Status }
import ./playing { ask_about, cards, expect_copy_is_whole, listed, lit_cards, open_after, signs }
import ./reasons { objections }
import ./sample_weeks {
  going_anyway, grieving, leaving, price_unheard, staying, wage_forgone, wage_lost, wage_taken,
  week_from, week_of,
}

with test_tabs

test "a whole week, played by hand, ends in a letter made of what stands" {
  tab = open_after([])
  for reason in leaving {
    expect tab.count(css(".letter")) == 0
    ask_about(tab, reason)
    tab.click(if reason == :always_wanted { "Go home and write" } else { "Walk on" })
  }

  standing: List<Reason> = [
    :see_the_world, :always_wanted, :irene_helps, :courting, :engaged, :cottage, :boats_need_me,
  ]
  expect tab.is_visible("Marta is leaving town") and tab.count(css(".knot")) == 0
  expect tab.texts(css(".sentence")) == standing.map(it => "{wording.usual_sentence(it)}")
  expect listed(tab, "Left out of the letter") == [
    "defeated i may be in love with rui",
    "defeated papa needs me here",
    "defeated irene is moving inland",
    "in doubt i could send money home",
    "defeated rent would eat the wage",
    "in doubt this could be my life’s work",
    "in doubt the observatory is closing",
    "in doubt the minister will keep it open",
    "defeated i’m just running from grief",
  ]
}

test "on the last night, the web, the vane and the letter all show the same mind" {
  // A tie, and then staying and going, each with doubts and without.
  (pick, lean) = each((0, 0), (2, -2), (1, -1), (11, 2), (10, 3))
  played = week_from([u8(pick); 14])
  (tab, mind) = (open_after(played.asked), played.mind())
  expect mind.lean() == lean
  for status in Status.all {
    reasons = Reason.all.filter(it => mind.status(it) == status)
    expect cards(tab, status) == reasons.map(it => "{it.label}")
    threads = objections.count(it => reasons.has(it.from) and mind.holds(it.to))
    expect tab.count(css(".objection.{status.name}")) == threads
  }

  (stay, go) = (mind.pull(:stay), mind.pull(:go))
  expect signs(tab) == ["stay {stay}", "go {go}"]
  expect tab.is_visible(if go > stay { "Marta is leaving town" } else { "Marta is staying" })
  expect tab.has_text(css(".letter"), "I accept") == (go > stay)
  expect tab.has_text(css(".letter"), "out to sea") == (go > stay)
  expect tab.has_text(css(".letter"), "up the street") == (go < stay)

  standing = Reason.all.filter(it => mind.stands(it))
  expect tab.texts(css(".sentence")).sorted()
    == standing.map(it => "{wording.sentence(it, write(mind))}").sorted()
  expect listed(tab, "Left out of the letter").size == 16 - standing.size
  expect_copy_is_whole(tab)
}

test "a saved week that would send her for the wage keeps her home, since the post is closing" {
  tab = open_after(wage_lost)
  expect tab.is_visible("Marta is staying") and signs(tab) == ["stay 3", "go 2"]
  for card in [
    "I could send money home: defeated", "We could never afford them: standing",
    "New tablets could steady it: defeated", "The tremor will get worse: standing",
    "The boats rely on my repairs: standing", "I want to see the world: standing",
  ] {
    expect tab.is_visible(card)
  }
}

test "when she accepts, she knows that she's coming in spite of the closing and of her misgivings" {
  tab = open_after(going_anyway)
  expect signs(tab) == ["stay 1", "go 2"] and not tab.has_text(css(".letter"), "wage")
  expect_sentence(
    tab,
    :closing,
    "The newspaper says that your observatory is to close, so I am coming for as long as it lasts.",
  )
  expect_sentence(
    tab,
    :not_good_enough,
    "I have no diploma, and I do not believe I am equal to the post, but I mean to try.",
  )
  expect_sentence(tab, :tablets, "There are new tablets that can keep him steady for years.")
}

test "when she declines, she knows that the wage would have paid for the tablets" {
  tab = open_after(wage_forgone)
  expect signs(tab) == ["stay 3", "go 3"]
  expect_sentence(
    tab,
    :tablets,
    "There are new tablets that could keep him steady for years, and your wage would have paid for them.",
  )
}

test "when she takes the wage, she can count on the tablets" {
  tab = open_after(wage_taken)
  expect signs(tab) == ["stay 0", "go 3"]
  expect_sentence(tab, :tablets, "There are new tablets that can keep him steady for years.")
  expect_sentence(
    tab,
    :not_good_enough,
    "I have no diploma, and I do not believe I am equal to the post, but I mean to try.",
  )
}

test "when she declines, she doesn't speak of coming, or of a price that she never heard" {
  asked = each(wage_lost, price_unheard)
  tab = open_after(asked)
  expect_sentence(tab, :closing, "The newspaper says that your observatory is to close.")
  expect_sentence(
    tab,
    :not_good_enough,
    "I have no diploma, and I do not believe I am equal to the post.",
  )
  if asked == price_unheard {
    expect signs(tab) == ["stay 2", "go 2"]
    expect_sentence(tab, :tablets, "There are new tablets that can keep him steady for years.")
  }
}

test "when she accepts, she knows that grief will follow her" {
  tab = open_after(grieving + [:good_wage], town: [:courting, :tablets, :atlas])
  expect signs(tab) == ["stay 0", "go 1"] and tab.has_text(css(".letter"), "I accept the post.")
  expect_sentence(
    tab,
    :running_away,
    "I buried my mother last winter, and I know that grief will follow me aboard.",
  )
}

test "when she declines, grief would only follow her" {
  tab = open_after(grieving + [:nobody_else], town: [:courting, :tablets, :atlas])
  expect signs(tab) == ["stay 2", "go 0"] and tab.has_text(css(".letter"), "I must decline")
  expect_sentence(
    tab,
    :running_away,
    "I buried my mother last winter, and grief would only follow me aboard.",
  )
}

test "once she knows that she isn't running from grief, her acceptance leaves it out" {
  tab = open_after(grieving + [:always_wanted], town: [:courting, :tablets, :atlas])
  expect signs(tab) == ["stay 0", "go 2"] and tab.has_text(css(".letter"), "I accept the post.")
  expect not tab.has_text(css(".letter"), "grief")
}

// These words are one whole sentence of the letter, light this reason's card, and get copied.
fn expect_sentence(tab: BrowserTab, reason: Reason, words: Str) {
  expect tab.texts(css(".sentence")).has(words)
  tab.hover(css(".sentence", text: words))
  expect lit_cards(tab) == ["{reason.label}"]
  expect_copy_is_whole(tab)
}

test "the letter that's copied is the one that shows" {
  tab = open_after(staying)
  expect tab.is_visible("Marta is staying") and tab.has_text(css(".letter"), "I must decline")
  expect_copy_is_whole(tab)
  expect tab.is_visible("The letter is copied.")
}

test "pointing at a sentence lights its reason in the web" {
  tab = open_after(staying)
  tab.hover(css(".sentence", text: "My father is seventy-four, and he needs me."))
  expect lit_cards(tab) == ["Papa needs me here"]
}

test "the keyboard can find out which reason a sentence stands for" {
  tab = open_after(staying)
  tab.focus(css("#scene"))
  tab.press("tab")
  expect lit_cards(tab) == ["Papa needs me here"]
}

type Means = mouse | keyboard | finger

test "each sentence lights its own card and no other, by mouse, keyboard or finger" {
  (means, asked) = (Means.all[each(0..3)], each(leaving, staying))
  tab = open_after(asked)
  tab.focus(css("#scene"))
  written = write(week_of(asked).mind())
  for reason in written.paragraphs.flat_map(it => it.reasons) {
    sentence = css(".sentence", text: wording.sentence(reason, written))
    match means {
      :mouse => tab.hover(sentence)
      :keyboard => tab.press("tab")
      :finger => tab.tap(sentence)
    }

    expect lit_cards(tab) == ["{reason.label}"]
  }

  match means {
    :mouse => tab.hover(css(".signature"))
    :keyboard => tab.press("tab")
    :finger => tab.tap(css(".signature"))
  }

  expect tab.count(css(".lit")) == 0
}

test "a letter that's printed from a phone is whole, down to her name" {
  tab = open_after(price_unheard)
  tab.resize(390, 800)
  tab.set_printing(true)
  (name, journal) = (tab.bounding_box(css(".signature")), tab.bounding_box(css(".journal")))
  expect tab.texts(css(".signature")) == ["Marta Varela"]
  expect name.y + name.height <= journal.y + journal.height
}

type Occasion = just_written | copied | at_a_card | at_the_rules | at_the_question | at_her_reasons

test "paper gets the whole letter and nothing else, from any window and whatever is open" {
  occasion = Occasion.all[each(0..Occasion.all.size)]
  tab = open_after(going_anyway)
  written = tab.texts(css(".letter p"))
  match occasion {
    :just_written => {}
    :copied => tab.click("Copy the letter")
    :at_a_card => tab.click("I want to see the world: standing")
    :at_the_rules => tab.click("How she thinks")
    :at_the_question => tab.click("Back to Monday")
    :at_her_reasons => tab.click("Her reasons")
  }

  tab.set_printing(true)
  for (width, height) in [(1440, 860), (390, 800), (720, 500), (320, 256)] {
    tab.resize(width, height)
    expect tab.texts(css("body")) == [written.join(" ")]
    expect not tab.is_visible(css("button, svg, dialog"))
    expect not tab.overflows_horizontally(css("html"))

    // A box that's shorter than the letter would cut it off.
    letter = tab.bounding_box(css(".letter"))
    for box in tab.bounding_boxes(css(":has(.letter)")) {
      expect box.y <= letter.y and letter.y + letter.height <= box.y + box.height
    }
  }
}

test "when the letter isn't showing, paper gets the page as it is" {
  asked = each(0, 13, 14)
  tab = open_after(leaving[..asked])
  if asked == 13 { ask_about(tab, :always_wanted) }
  if asked == 14 { tab.click("Shuffle the week") }
  tab.resize(1440, 860)
  parts = css(".journal, h1, #scene, .menu, .sky, .web")
  on_screen = tab.bounding_boxes(parts)
  tab.set_printing(true)
  expect on_screen.size == 6 and tab.bounding_boxes(parts) == on_screen
}
