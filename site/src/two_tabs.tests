// Two tabs share one week, even when one of them hasn't yet heard what the other did. Going back to
// Monday from another tab is in begin_again.tests.
import test_tabs { css, open_tab, wait }
import ./playing {
  ask_about, forecast_at_door, open_after, save_behind_its_back, save_of, saved_text, signs,
}
import ./reasons { Question }
import ./sample_weeks { leaving }

with test_tabs

test "two tabs share one week, and can't both spend the same hour" {
  (first, second) = (open_tab("/"), open_tab("/"))
  second.click("Visit Papa")
  ask_about(first, :good_wage)
  expect second.is_visible("Monday afternoon") and second.is_disabled("Visit Papa")
}

test "a tab that's behind can't repeat a question, wake Papa or add a fifteenth errand" {
  others: List<List<Question>> = [[:hands_fine], [:good_wage], leaving]
  elsewhere = save_of(others[each(0..3)])
  tab = open_tab("/")
  tab.click("Visit Papa")
  save_behind_its_back(tab, elsewhere)
  tab.click("How are your hands, really?")
  expect saved_text(tab) == elsewhere
  expect tab.count(css(".host")) == 0
}

test "a tab that's behind adds its errand to the other's, and doesn't erase it" {
  tab = open_after([:hands_fine])
  tab.click("Visit Mama")
  expect tab.texts(css(".forecast")) == ["The vane would show stay 0, go 5."]
  elsewhere = save_of([:hands_fine, :irene_helps], town: [:atlas])
  save_behind_its_back(tab, elsewhere)
  tab.click("What’s out there, Mama?")
  expect saved_text(tab)
    == `{"asked":["hands_fine","irene_helps","see_the_world"],"town":["atlas"]}`
  expect tab.texts(css(".host h2")) == ["Mama"] and tab.is_visible("11 errands left")
  expect signs(tab) == ["stay 0", "go 5"]
}

test "a tab that's behind catches up, and spends no errand on a forecast that's no longer true" {
  tab = open_tab("/")
  tab.click("Visit Mama")
  expect tab.texts(css(".forecast")) == ["The vane would show stay 3, go 5. She would be leaving."]
  elsewhere = save_of([:hands_fine], town: [:atlas])
  save_behind_its_back(tab, elsewhere)
  tab.click("What’s out there, Mama?")
  expect saved_text(tab) == elsewhere and tab.is_visible("13 errands left")
  expect forecast_at_door(tab, :see_the_world) == "The vane would show stay 0, go 5."
  ask_about(tab, :see_the_world)
  expect signs(tab) == ["stay 0", "go 5"]
}

test "an open tip doesn't keep its old forecast when another tab runs an errand" {
  (tab, other) = (open_tab("/"), open_tab("/"))
  (mama, asking) = (css(".knot[data-tip^='Ask Mama']"), "Ask Mama: “What’s out there, Mama?”")
  before = "{asking} The vane would show stay 3, go 5. She would be leaving."
  tab.hover(mama)
  wait(1s)
  expect tab.texts(css("[role=tooltip]")) == [before]
  ask_about(other, :hands_fine)
  expect not tab.texts(css("[role=tooltip]")).has(before)
  tab.hover(css("h1"))
  tab.hover(mama)
  wait(1s)
  expect tab.texts(css("[role=tooltip]")) == ["{asking} The vane would show stay 0, go 5."]
}
