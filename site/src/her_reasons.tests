import test_tabs { BrowserTab, css, wait }
import ./argument { Status }
import ./playing { ask_about, cards, in_lower_case, listed, open_after }
import ./sample_weeks { asking_whose_dream, going_wrongly }

with test_tabs

fn lines(tab: BrowserTab) -> List<Text> { in_lower_case(tab, "dialog :is(h3, li)") }

test "on a phone, her reasons are listed by topic in ordinary type, and a tap opens a card" {
  tab = open_after(asking_whose_dream[..5], town: [:atlas])
  tab.resize(390, 800)
  ask_about(tab, :boats_need_me)
  expect tab.bounding_box("Her reasons").y < 800.0 and not tab.is_visible("A year later")
  tab.tap("Her reasons")
  wait(1s)
  expect lines(tab) == [
    "her father",
    "defeated papa needs me here",
    "standing papa’s hands are fine",
    "the boats",
    "standing the boats rely on my repairs",
    "the work",
    "standing this could be my life’s work",
    "the world",
    "in doubt i want to see the world",
    "in doubt i’m just running from grief",
    "in doubt i have always wanted this",
    "in doubt it was mama’s dream, not mine",
  ]
  expect not tab.overflows_horizontally(css("html, dialog"))
  expect tab.bounding_boxes(css(".mention"))
    .all(it => it.height > 32.0 and 0.0 < it.x and it.x + it.width < 390.0)

  tab.tap(css("ul[aria-label='The world'] li:last-child button"))
  expect tab.is_focused(css("h2", text: "“It was Mama’s dream, not mine”"))
  expect listed(tab, "It objects to") == ["in doubt i have always wanted this"]

  // The card closes first, and leaves the list open behind it.
  tab.press("escape")
  expect tab.count(css(".why")) == 0 and lines(tab).size == 12
  tab.press("escape")
  expect tab.count(css("dialog")) == 0 and tab.is_visible("Walk on")
}

// The list has the same reasons as the web, with the same statuses.
fn expect_list_like_web(tab: BrowserTab, size: Int) {
  words = [(Status.standing, "standing"), (:defeated, "defeated"), (:in_doubt, "in doubt")]
  in_web =
    words.flat_map(((status, word)) => cards(tab, status).map(it => "{word} {it.lower_ascii()}"))

  tab.click("Her reasons")
  rows = in_lower_case(tab, "dialog li")
  expect rows.size == size and rows.sorted() == in_web.sorted()
  tab.click("Close")
}

test "her reasons can be listed in every scene, and a year later they're still Friday's" {
  tab = open_after(going_wrongly[..13], town: [:courting, :signed])
  expect_list_like_web(tab, 15)
  for (button, size) in [
    ("Visit Rui", 15),
    ("Would the fleet manage without me?", 16),
    ("Go home and write", 16),
    ("A year later", 16),
    ("Back to the letter", 16),
    ("Shuffle the week", 2),
  ] {
    tab.click(button)
    expect_list_like_web(tab, size)
  }
}
