import test_tabs { css, open_tab }
import ./playing { open_after }
import ./sample_weeks { leaving }

with test_tabs

test "pressing things at random breaks nothing, early in the week or at its end" {
  set_time_limit(120s)
  tab = open_after(leaving[..each(0, 12, 14)])
  tab.run_random_steps(40)
}

test "the focus follows the scene" {
  tab = open_tab("/")
  tab.click("Visit Papa")
  expect tab.is_focused(css("h2", text: "Papa"))
}
