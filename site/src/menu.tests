import test_tabs { css, open_tab }
import ./playing { ask_about, open_after }
import ./weeks { staying }

with test_tabs

test "going back to Monday asks first, and then forgets the week for good" {
  tab = open_after(staying)
  tab.click("Back to Monday")
  tab.click("Keep this week")
  expect tab.is_visible("Marta is staying")
  tab.click("Back to Monday")
  tab.click("Begin again")
  expect tab.is_visible("14 errands left")
  tab.reload()
  expect tab.is_visible("14 errands left") and tab.count(css(".reason")) == 2
}

test "she can begin again from the middle of a conversation" {
  tab = open_tab("/")
  ask_about(tab, :hands_fine)
  tab.click("Back to Monday")
  tab.click("Begin again")
  expect tab.is_visible("Monday morning") and tab.is_visible("Whom should she visit?")
}

test "reading the rules leaves her where she was" {
  tab = open_tab("/")
  tab.click("Visit Papa")
  tab.click("How she thinks")
  expect tab.has_text(css("dialog"), "On a tie, she stays.")
  tab.click("Close")
  expect tab.count(css("dialog")) == 0 and tab.texts(css("#scene")) == ["Papa"]
}
