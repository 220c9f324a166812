import test_tabs { css, open_tab }
import ./playing { ask_about, cards, in_lower_case, lit_cards, open_after }
import ./sample_weeks { week_from }

with test_tabs

test "she begins with two motives and no objections" {
  tab = open_tab("/")
  expect tab.texts(css(".standing[data-pull=stay] .label")) == ["Papa needs me here"]
  expect tab.texts(css(".standing[data-pull=go] .label")) == ["This could be my life’s work"]
  expect (tab.count(css(".reason")), tab.count(css(".objection")), tab.count(css(".knot")))
    == (2, 0, 8)
}

test "cards and threads show what stands, what has fallen and what's in doubt" {
  tab = open_after([:closing, :irene_helps, :irene_moving, :reprieve])
  ask_about(tab, :good_wage)
  expect cards(tab, :standing) == ["Papa needs me here", "Irene is moving inland"]
  expect cards(tab, :defeated) == ["Irene can look in on him"]
  expect cards(tab, :in_doubt) == [
    "I could send money home",
    "This could be my life’s work",
    "The observatory is closing",
    "The minister will keep it open",
  ]
  expect in_lower_case(tab, ".weight") == ["stay ●●●", "go ●", "go ●●●"]
  expect lit_cards(tab) == ["I could send money home"]

  expect tab.attribute(css(".objection.standing path"), "d")
    == layout.thread(:irene_moving, :irene_helps).path()
  expect tab.attribute(css(".objection.standing polygon"), "points")
    == layout.thread(:irene_moving, :irene_helps).arrowhead()
  expect tab.attribute(css(".objection.defeated path"), "d")
    == layout.thread(:irene_helps, :papa_needs_me).path()
  expect tab.count(css(".objection.in_doubt")) == 4
  for motive in [Reason.good_wage, :real_work] {
    expect tab.count(css(".tether.in_doubt[d='{layout.tether(motive).path()}']")) == 1
  }

  expect tab.attribute(css(".tether.stay"), "d") == layout.tether(:papa_needs_me).path()
}

test "a loose end leads to whoever can answer it, if they're in" {
  tab = open_tab("/")
  irene = "Dona Irene would know, but not in the morning. At early Mass."
  expect tab.attribute(irene, "aria-disabled") == "true"
  tab.press_in(irene, "enter")
  expect tab.is_visible("Whom should she visit?")
  tab.click(
    "Ask Papa: “How are your hands, really?” The vane would show stay 0, go 3. She would be leaving."
  )
  expect tab.texts(css("#scene")) == ["Papa"] and tab.is_visible("14 errands left")
}

test "while she's talking to someone, his face doesn't say that he's out now" {
  tab = open_tab("/")
  ask_about(tab, :closing)
  expect tab.texts(css(".now")) == ["Monday morning"]
    and tab.texts(css("#scene")) == ["Senhor Lobo"]
  expect tab.attribute(css(".knot[data-tip^='Senhor Lobo']"), "data-tip")
    == "Senhor Lobo would know, but not in the afternoon. At lunch, at length."
}

type EarlierErrand = Int where 0 <= it < 13

test "in any conversation, each face says what she will find at that door on her next errand" (
  picks: [u8; 14],
  errand: EarlierErrand,
) {
  asked = week_from(picks).asked
  tab = open_after(asked[..errand])
  ask_about(tab, asked[errand])
  hints = List.filled_by(tab.count(css(".knot")), at => {
    tab.name_of(css(".web > :nth-child({at + 1} of .knot)"))
  })

  tab.click("Walk on")
  hour = tab.texts(css(".now"))[0].cut(' ').1 else panic("the calendar gives a day and an hour")
  for person in town.Person.all {
    note = tab.texts(css("#door-{person.name}"))[0]
    offers = hints.count(it => it.starts_with("Ask {person.title}: "))
    expect offers == (note.cut(' ').0.to_int() else 0)
    for hint in hints.filter(it => it.starts_with(person.title)) {
      expect hint == "{person.title} would know, but not in the {hour}. {note}."
    }
  }
}
