// Going back to Monday, in the same town or a new one.
import test_tabs { css, open_tab, wait }
import ./playing {
  ask_about, calendar_words, go_back_to_monday, open_after, run_errands, save_behind_its_back,
  save_of, saved_text, saved_town, signs,
}
import ./sample_weeks { asking_for_help, staying }
import ./town { Town }
import ./week { Beginning }

with test_tabs

test "going back to Monday asks first, and then forgets the week for good" {
  tab = open_after(staying)
  tab.click("Back to Monday")
  tab.click("Keep this week")
  expect tab.is_visible("Marta is staying")
  go_back_to_monday(tab, :new_town)
  expect tab.is_visible("14 errands left")
  tab.reload()
  expect tab.is_visible("14 errands left") and tab.count(css(".reason")) == 2
}

test "keeping this week changes nothing, by its button, Escape or a stray Enter" {
  tab = open_after(asking_for_help[..6], town: [:tablets, :cottage])
  ask_about(tab, :cottage)
  before = (tab.screen(), saved_text(tab))
  for key in ["", "escape", "enter"] {
    tab.click("Back to Monday")
    expect tab.texts(css("dialog button"))
      == ["A new town", "The same town again", "Keep this week"]
    if key == "" { tab.click("Keep this week") } else { tab.press(key) }
    expect (tab.screen(), saved_text(tab)) == before
  }
}

test "an earlier yes doesn't answer for the player the next time" {
  tab = open_after([:hands_fine])
  go_back_to_monday(tab, :same_town)
  ask_about(tab, :hands_fine)
  tab.click("Back to Monday")
  tab.press("escape")
  expect tab.is_visible("13 errands left")
}

test "in the same town again, the same questions get the same answers, even after a reload" {
  tab = open_after(asking_for_help, town: [:tablets, :cottage])
  web = tab.texts(css(".reason"))
  go_back_to_monday(tab, :same_town)
  tab.reload()
  expect tab.is_visible("14 errands left") and saved_town(tab) == [:tablets, :cottage]
  run_errands(tab, asking_for_help)
  expect tab.texts(css(".reason")) == web and signs(tab) == ["stay 3", "go 5"]
}

test "a new town differs from the last, and has second answers even after an older save" {
  tab = open_after([], town: each<Town>([], [:tablets, :cottage]))
  for _ in 0..6 {
    last = saved_town(tab)
    ask_about(tab, :hands_fine)
    go_back_to_monday(tab, :new_town)
    expect saved_town(tab) != last and 1 <= saved_town(tab).size <= 3
  }
}

test "a tab that's behind doesn't bring back its own town as the same one" {
  tab = open_after([:hands_fine], town: [:atlas])
  tab.click("Back to Monday")
  save_behind_its_back(tab, save_of([], town: [:signed]))
  tab.click("The same town again")
  expect saved_town(tab) == [:signed]
}

test "she can begin again from the middle of a conversation" {
  tab = open_tab("/")
  ask_about(tab, :hands_fine)
  go_back_to_monday(tab, :new_town)
  expect tab.is_visible("Monday morning") and tab.is_visible("Whom should she visit?")
}

test "a conversation ends if another tab goes back to Monday" {
  (tab, other) = (open_tab("/"), open_tab("/"))
  ask_about(tab, :hands_fine)
  go_back_to_monday(other, :new_town)
  expect calendar_words(tab) == ["Monday morning", "14 errands left"]
  expect tab.is_visible("Whom should she visit?")
}

test "a new week stops a replay, whichever tab begins it" {
  tab = open_after(staying)
  other = if each(true, false) { tab } else { open_tab("/") }
  tab.click("Shuffle the week")
  go_back_to_monday(other, :new_town)
  wait(2s)
  expect tab.is_visible("Monday morning") and tab.count(css(".reason")) == 2
}

test "going back to Monday leaves the year behind, whichever tab does it" {
  tab = open_after(staying, town: [:atlas])
  other = if each(true, false) { tab } else { open_tab("/") }
  tab.click("A year later")
  go_back_to_monday(other, each(Beginning.all))
  expect tab.is_visible("Monday morning") and not tab.is_visible("A year later")
  expect tab.count(css(".fate")) == 0
}
