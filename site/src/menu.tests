import test_tabs { css, open_tab }

with test_tabs

test "reading the rules leaves her where she was" {
  tab = open_tab("/")
  tab.click("Visit Papa")
  tab.click("How she thinks")
  expect tab.has_text(css("dialog"), "On a tie, she stays.")
  expect tab.has_text(css("dialog"), "may confirm a fear")
    and tab.has_text(css("dialog"), "Towns differ")
  expect tab.has_text(css("dialog"), "a forecast of where it would leave the vane")
  tab.click("Close")
  expect tab.count(css("dialog")) == 0 and tab.texts(css("#scene")) == ["Papa"]
}
