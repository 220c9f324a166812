import test_tabs { BrowserTab, css }
import ./playing { ask_about, older_save_of, open_after, open_with_save, signs }
import ./sample_weeks { going_anyway, going_rightly, going_wrongly, staying, wage_forgone }
import ./town { Town }

with test_tabs

// Each motive's topic, what she thought on Friday, and whether it held.
fn fates(tab: BrowserTab) -> List<Text> {
  tab.texts(css(".fate :is(h3, dd)")).chunks(3).map(it => it.join(", ").lower_ascii())
}

fn reckoning(tab: BrowserTab) -> List<Text> { tab.texts(css(".reckoning p")) }

const regrets_going =
  "Knowing everything, she would have answered differently. She would have stayed."

const was_right_to_go = "Knowing everything, she would have answered the same. She would have gone."

test "a year later she knows that she should have stayed, while the web goes on showing Friday" {
  tab = open_after(going_wrongly, town: [:courting, :signed])
  (letter, cards) = (tab.texts(css(".letter")), tab.texts(css(".reason")))
  threads = tab.count(css(".objection"))
  tab.click("A year later")
  expect tab.is_focused(css("h2", text: "A year later"))
  expect fates(tab) == [
    "rui, never thought of, held",
    "her father, defeated, held",
    "the boats, standing, held",
    "the wage, never thought of, fell",
    "the work, in doubt, fell",
    "the world, standing, held",
  ]
  expect reckoning(tab) == ["Stay 6, go 2.", regrets_going]

  passages = tab.texts(css(".passage"))
  expect passages.size == 6
    and passages.all(it => it.contains("Wellington") or it.contains("sailed"))
  expect passages[1].contains("went inland") and passages[4].contains("observatory closed")
  expect signs(tab) == ["stay 1", "go 2"] and tab.count(css(".knot")) == 0
  expect tab.texts(css(".reason")) == cards and tab.count(css(".objection")) == threads
  expect tab.is_visible("Papa needs me here: defeated")

  tab.click("Back to the letter")
  expect tab.texts(css(".letter")) == letter
}

test "she may have been right to go, with only the world to go for" {
  tab = open_after(going_rightly, town: [:nobody_else, :cottage, :signed])
  tab.click("A year later")
  expect fates(tab).filter(it => it.ends_with("held"))
    == ["the boats, standing, held", "the world, standing, held"]
  expect reckoning(tab) == ["Stay 1, go 2.", was_right_to_go]
}

test "an older save has the same letter and web in other towns, but not the same year" {
  tab = open_with_save(older_save_of(going_anyway))
  friday = tab.screen()
  expect tab.has_text(css(".letter"), "I accept") and signs(tab) == ["stay 1", "go 2"]
  tab.click("A year later")
  expect reckoning(tab) == ["Stay 2, go 6.", was_right_to_go]

  (town, pulls) = each<(Town, Text)>(
    ([:courting, :signed, :atlas], "Stay 6, go 0."),
    ([:cottage, :atlas], "Stay 3, go 3. On a tie, she stays."),
  )
  elsewhere = open_after(going_anyway, town: town)
  expect elsewhere.screen() == friday
  elsewhere.click("A year later")
  expect reckoning(elsewhere) == [pulls, regrets_going]
}

test "a Marta who declined is told of as one who stayed, whether or not she was right" {
  (town, pulls, ending) = each<(Town, Text, Text)>(
    ([:nobody_else], "Stay 0, go 6.", "answered differently. She would have gone."),
    ([:signed], "Stay 3, go 2.", "answered the same. She would have stayed."),
  )
  tab = open_after(staying, town: town)
  tab.click("A year later")
  expect reckoning(tab) == [pulls, "Knowing everything, she would have {ending}"]
  expect tab.texts(css(".passage")).count(it => it.contains("stayed")) == 6
}

test "in one town, the year has the same pulls whether she stayed on a tie or sailed" {
  (asked, opening) = each((wage_forgone, "Marta stayed."), (going_anyway, "Marta sailed."))
  tab = open_after(asked, town: [:atlas])
  tab.click("A year later")
  expect tab.texts(css(".scene > p"))[0].starts_with(opening)
  expect reckoning(tab)[0] == "Stay 2, go 4."
}

test "there's no way to a year later until the letter is showing" {
  tab = open_after(going_wrongly[..13], town: [:courting, :signed])
  expect not tab.is_visible("A year later")
  ask_about(tab, :boats_need_me)
  expect not tab.is_visible("A year later")
  tab.click("Go home and write")
  expect tab.is_visible("A year later")
}
