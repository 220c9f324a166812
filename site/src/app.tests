import test_tabs { css, open_tab }
import ./playing { changes_told, open_after, signs }
import ./sample_weeks { every_town, leaving }

with test_tabs

test "the first two errands in README.md go as it says, in any town" {
  tab = open_after([], town: each(every_town))
  expect signs(tab) == ["stay 3", "go 3"]
  tab.click("Visit Papa")
  tab.click("How are your hands, really?")
  expect changes_told(tab) == ["new papa’s hands are fine", "defeated papa needs me here"]
  expect signs(tab) == ["stay 0", "go 3"]

  tab.click("Walk on")
  tab.click("Visit Dr. Sequeira")
  tab.click("Papa says his hands are fine. Are they?")
  expect changes_told(tab) == [
    "new the tremor will get worse",
    "defeated papa’s hands are fine",
    "rescued papa needs me here",
  ]
  expect signs(tab) == ["stay 3", "go 3"]
}

test "pressing things at random breaks nothing, early in the week or at its end" {
  set_time_limit(120s)
  tab = open_after(leaving[..each(0, 12, 14)])
  tab.run_random_steps(40)
}

test "the focus follows the scene" {
  tab = open_tab("/")
  tab.click("Visit Papa")
  expect tab.is_focused(css("h2", text: "Papa"))
}
