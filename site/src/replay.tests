import test_tabs { css, wait }
import ./playing { cards, open_after, signs }
import ./sample_weeks { going_rightly, leaving, staying, wage_forgone }

with test_tabs

test "a shuffled week takes another course, and ends in the same web" {
  tab = open_after(leaving)
  (standing, in_doubt) = (tab.texts(css(".reason.standing")), tab.texts(css(".reason.in_doubt")))
  tab.click("Shuffle the week")
  expect tab.count(css(".reason")) == 2

  // Her leans were 0, -3, 0, -3, 0, -2, -2, -2, 0, -1, 1, 1, 1, -1 and 1.
  lived = "0,0 24,42 48,0 72,42 96,0 120,28 144,28 168,28 192,0 216,14 240,-14 264,-14 288,-14 312,14 336,-14"
  expect tab.attribute(css("polyline.lived"), "points") == lived

  wait(11s)
  shuffled = tab.attribute(css("polyline.shuffled"), "points") else ""
  expect shuffled != lived and shuffled.ends_with(" 336,-14")
  expect tab.texts(css(".progress")) == ["Stay 1, go 2. She would go, just the same."]
  expect tab.texts(css(".reason.standing")) == standing
  expect tab.texts(css(".reason.in_doubt")) == in_doubt
}

test "a replay can be restarted or left halfway, and the letter is as it was" {
  tab = open_after(staying)
  written = tab.texts(css(".letter"))
  tab.click("Shuffle the week")
  wait(2500ms)
  expect tab.count(css(".reason")) == 5
  tab.click("Shuffle again")
  wait(1s)
  expect tab.count(css(".reason")) == 3
  tab.click("Back to the letter")
  wait(2s)
  expect tab.texts(css(".letter")) == written and tab.count(css(".reason")) == 16
}

test "a replay of a week in which she stays counts its way to the same answer" {
  tab = open_after(staying)
  tab.click("Shuffle the week")
  wait(1s)
  expect tab.texts(css(".progress"))[0].starts_with("1 of 14: ")
  wait(10s)
  expect tab.texts(css(".progress")) == ["Stay 6, go 0. She would stay, just the same."]
}

test "a replay of a tie ends with her staying" {
  tab = open_after(wage_forgone, town: [:atlas])
  expect signs(tab) == ["stay 3", "go 3"] and tab.has_text(css(".letter"), "on a tie")
  tab.click("Shuffle the week")
  wait(11s)
  expect tab.texts(css(".progress")) == ["Stay 3, go 3. She would stay, just the same."]
}

test "the shuffle replays the answers that she really got" {
  tab = open_after(going_rightly, town: [:nobody_else, :cottage, :signed])
  expect tab.has_text(css(".letter"), "for as long as it lasts")
    and signs(tab) == ["stay 1", "go 2"]
  web = (cards(tab, :standing), cards(tab, :defeated), cards(tab, :in_doubt))
  expect web.0.has("Rui has given his word") and web.0.has("Nothing was put in writing")
  tab.click("Shuffle the week")

  // The usual answers would have ended this line at a lean of 2.
  expect (tab.attribute(css("polyline.lived"), "points") else "").ends_with(" 336,-14")
  wait(11s)
  expect (cards(tab, :standing), cards(tab, :defeated), cards(tab, :in_doubt)) == web
  expect tab.texts(css(".progress")) == ["Stay 1, go 2. She would go, just the same."]
}
