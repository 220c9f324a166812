// The calendar and the sky keep the same time.
import test_tabs { css, open_tab }
import ./playing { ask_about, calendar_words, open_after }
import ./sample_weeks { going_anyway }

with test_tabs

test "the sky keeps its hour until she leaves the conversation" {
  tab = open_tab("/")
  ask_about(tab, :hands_fine)
  expect tab.count(css(".sky.morning")) == 1
  tab.click("Walk on")
  expect tab.count(css(".sky.afternoon")) == 1
}

test "Friday afternoon lasts through her last conversation, and then it's night" {
  tab = open_after(going_anyway[..13], town: [:atlas])
  expect calendar_words(tab) == ["Friday afternoon", "1 errand left"]

  ask_about(tab, :lobo_jilted)
  expect calendar_words(tab) == ["Friday afternoon", "0 errands left"]
  expect (tab.count(css(".calendar i")), tab.count(css(".calendar .current"))) == (14, 1)
  expect tab.count(css(".calendar li:last-child > .current:last-child")) == 1
  expect tab.count(css(".sky.afternoon:not(.night)")) == 1

  tab.click("Go home and write")
  expect calendar_words(tab) == ["Friday evening", "0 errands left"]
  expect (tab.count(css(".calendar .current")), tab.count(css(".sky.night"))) == (0, 1)
}
