// What a second answer changes once she has heard it, and that nothing gives it away before.
import test_tabs { BrowserTab, css }
import ./playing { ask_about, cards, changes_told, open_after, signs }
import ./reasons { Question, Reason, second_answer }
import ./sample_weeks {
  asking_for_help, asking_rui, asking_whose_dream, going_rightly, going_wrongly, week_of,
}
import ./town { Town, teller }

test "a second answer takes the usual one's place, and what would have followed never opens" {
  played = week_of(asking_for_help, town: [:tablets, :cottage])
  expect played.heard()
    == [:hands_fine, :tremor, :see_the_world, :nothing_steadies, :good_wage, :high_rent, :no_house]
  elsewhere = week_of(asking_for_help, town: [:atlas])
  expect elsewhere.heard() == asking_for_help
  expect elsewhere.loose_ends().filter(it => not played.loose_ends().has(it))
    == [:tablets_dear, :married_men]
  expect played.loose_ends().all(it => elsewhere.loose_ends().has(it))
}

test "Rui may have given his word, which rescues the rumor and defeats her love" with test_tabs {
  tab = open_after(asking_rui[..7], town: [:nobody_else])
  expect signs(tab) == ["stay 3", "go 6"]
  ask_about(tab, :nobody_else)
  expect tab.texts(css("#scene, .asked")) == ["Rui", "“Rui, are you engaged?”"]
  expect tab.has_text(css(".scene"), "I’ve given my word.")
  expect changes_told(tab) == [
    "new rui has given his word",
    "defeated bia’s gossip is never right",
    "rescued they say rui is engaged",
    "defeated i may be in love with rui",
  ]
  expect tab.texts(css(".lit.standing .label")) == ["Rui has given his word"]
  expect signs(tab) == ["stay 1", "go 6"] and not tab.has_text(css("body"), "nobody else")
}

test "in another town, the same question finds that there's nobody else" with test_tabs {
  tab = open_after(asking_rui[..7], town: [:atlas])
  ask_about(tab, :nobody_else)
  expect changes_told(tab) == ["new there is nobody else"]
  expect signs(tab) == ["stay 3", "go 6"] and not tab.has_text(css("body"), "given his word")
}

test "the price of the tablets and the rule on cottages can be asked only after the usual answers"
    with test_tabs {
  is_usual = each(false, true)
  tab = open_after(
    asking_for_help[..6],
    town: if is_usual { [:atlas] } else { [:tablets, :cottage] },
  )
  ask_about(tab, :cottage)
  tab.click("Walk on")
  for _ in 0..2 {
    expect signs(tab) == if is_usual { ["stay 0", "go 6"] } else { ["stay 3", "go 5"] }
    for label in [
      "The tremor will get worse",
      "Nothing can steady his hands",
      "Rent would eat the wage",
      "No house comes with the post",
    ] {
      expect cards(tab, :standing).has(label) != is_usual
    }

    for (door, question) in [
      ("Visit Bia", "Help me work out what the tablets would cost."),
      ("Visit Rui", "What do the sailors say about government cottages?"),
    ] {
      expect (tab.count(css(".knot[data-tip*='{question}']")) == 1) == is_usual
      if tab.is_enabled(door) {
        tab.click(door)
        expect tab.is_visible(question) == is_usual
        tab.click("Visit someone else")
      } else {
        expect not is_usual
      }
    }

    tab.reload()
  }
}

test "either answer about the atlas settles her doubts, one way or the other" with test_tabs {
  is_mamas = each(true, false)
  tab = open_after(asking_whose_dream[..6], town: if is_mamas { [:atlas] } else { [:signed] })
  expect cards(tab, :in_doubt).size == 4 and signs(tab) == ["stay 1", "go 3"]
  ask_about(tab, :atlas)
  expect cards(tab, :in_doubt).is_empty()
  expect tab.is_visible("It was Mama’s dream, not mine: standing") == is_mamas
  expect tab.is_visible("I’m just running from grief: standing") == is_mamas
  expect tab.is_visible("I want to see the world: {if is_mamas { "defeated" } else { "standing" }}")
  expect signs(tab) == ["stay 1", if is_mamas { "go 3" } else { "go 5" }]
}

test "her letter has the answer that she got, and not the usual one" with test_tabs {
  tab = open_after(going_wrongly, town: [:courting, :signed])
  expect tab.has_text(css(".letter"), "I accept") and signs(tab) == ["stay 1", "go 2"]
  expect tab.has_text(css(".letter"), "Dona Irene has sold her house")
  expect not tab.has_text(css(".letter"), "marry")
}

// All the words on the page, and where each card, face and loose thread is.
fn sight(tab: BrowserTab) -> List<Text?> {
  var seen: List<Text?> = [tab.screen()]
  for (selector, names) in [("button", "class style data-tip"), (".loose", "d")] {
    for at in 1..=tab.count(css(".web {selector}")) {
      for name in names.split(' ') {
        seen.push(tab.attribute(css(".web :nth-child({at} of {selector})"), name))
      }
    }
  }

  seen
}

// What shows in the street, and then at the door of whoever can answer the last of these questions.
fn sights_before(asked: [Question], town: Town) -> List<Text?> {
  tab = open_after(asked[..asked.size - 1], town: town)
  tab.set_reduced_motion(true)
  street = sight(tab)
  tab.click("Visit {teller(asked[asked.size - 1]).title}")
  door = tab.screen()
  tab.close()
  street + [door]
}

test "until she asks one of the six, the page is the same whichever answer she would get"
    with test_tabs {
  set_time_limit(120s)
  (asked, other) = each<(List<Question>, Question)>(
    (asking_rui, :atlas),
    (going_wrongly[..13], :signed),
    (asking_for_help[..4], :cottage),
    (asking_for_help, :courting),
    (going_rightly[..6], :nobody_else),
    (asking_whose_dream, :tablets),
  )
  question = asked[asked.size - 1]
  expect second_answer(question) is not none
  expect sights_before(asked, [question]) == sights_before(asked, [other])
}
