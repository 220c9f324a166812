import test_tabs { BoundingBox, BrowserTab, css, wait }
import ./playing { ask_about, open_after }
import ./weeks { leaving, wage_lost }

with test_tabs

test "on a phone, the page fits and a new reason is shown large enough to read" {
  set_time_limit(120s)
  tab = open_after([:good_wage, :irene_helps, :irene_moving])
  tab.resize(390, 720)
  ask_about(tab, :courting)
  wait(1s)
  (card, frame) = (tab.bounding_box(css(".lit")), tab.bounding_box(css(".attic")))
  expect card.width > 85.0
  expect frame.x <= card.x and card.x + card.width <= frame.x + frame.width
  expect frame.y <= card.y and card.y + card.height <= frame.y + frame.height
  expect not tab.overflows_horizontally(css("html"))
    and not tab.overflows_horizontally(css(".journal"))

  tab.click("She is staying to marry Papa: standing")
  expect tab.count(css(".why")) == 1
}

test "on a phone, the web can be zoomed to follow a replay" {
  set_time_limit(120s)
  tab = open_after(leaving)
  tab.resize(390, 720)
  tab.set_frame_rate(4)
  tab.click("Shuffle the week")
  tab.click("Zoom in")
  wait(2s)
  expect tab.bounding_box(css(".web")).width == 780.0
}

test "only a conversation moves the player's zoom, and it shows the whole web when it ends" {
  set_time_limit(120s)
  tab = open_after(leaving[..13])
  tab.resize(390, 720)
  tab.set_frame_rate(4)
  zoom_and_press(tab, ["Visit Mama", "Visit someone else", "How she thinks", "Close"])
  ask_about(tab, :always_wanted)
  tab.click("Go home and write")
  wait(1s)
  expect tab.bounding_box(css(".web")).width == 390.0
  zoom_and_press(tab, [
    "Shuffle the week", "Shuffle again", "Back to the letter", "Copy the letter",
  ])
}

// Zooms in, and expects the web to stay just there through each of these presses.
fn zoom_and_press(tab: BrowserTab, buttons: [Str]) {
  tab.click("Zoom in")
  wait(1s)
  chosen = tab.bounding_box(css(".web"))
  expect chosen.width == 780.0
  for button in buttons {
    tab.click(button)
    wait(1s)
    expect tab.bounding_box(css(".web")) == chosen
  }
}

test "in a web that's zoomed in twice, Tab shows each card that it reaches" {
  set_time_limit(120s)
  tab = open_after(wage_lost)
  tab.resize(1440, 860)
  tab.click("Zoom in")
  tab.click("Zoom in")
  wait(1s)
  width = tab.bounding_box(css(".web")).width
  tab.focus("Her reasons")
  for _ in 0..16 {
    tab.press("tab")
    expect is_within(tab.bounding_box(css(".reason:focus")), tab.bounding_box(css(".attic")))
    expect (tab.bounding_box(css(".web")).width - width).abs() < 0.01
  }
}

fn is_within(inner: BoundingBox, outer: BoundingBox) -> Bool {
  outer.x <= inner.x
    and inner.x + inner.width <= outer.x + outer.width
    and outer.y <= inner.y
    and inner.y + inner.height <= outer.y + outer.height
}

test "the web is still there on a 1280 by 1024 screen that's magnified to 400%" {
  set_time_limit(120s)
  tab = open_after(leaving)
  tab.resize(320, 256)
  expect not tab.overflows_horizontally(css("html"))
  expect tab.bounding_box(css(".web")).width > 200.0
}

test "in a small, square window, the key doesn't lie over a card" {
  set_time_limit(120s)
  tab = open_after([:closing, :in_love, :reprieve, :hands_fine, :minister_gone, :signed])
  tab.resize(720, 700)
  card = tab.bounding_box("It’s all signed, in my name: standing")
  expect not (tab.is_visible(css(".legend")) and tab.bounding_box(css(".legend")).overlaps(card))
}

test "in a window of any shape, the web and the vane have room and nothing covers a card" {
  set_time_limit(120s)
  tab = open_after(leaving[..6])
  tab.set_frame_rate(2)
  height = each(256, 400, 500, 700, 900)
  for width in [320, 420, 540, 568, 640, 720, 800, 880, 1024, 1440] {
    tab.resize(width, height)
    expect not tab.overflows_horizontally(css("html, .journal"))
    web = tab.bounding_box(css(".web"))
    expect web.width > 200.0 and tab.bounding_box(css(".sky")).height > 70.0

    var overlays = tab.bounding_boxes(css(".attic button:not(.plain)"))
    if tab.is_visible(css(".legend")) {
      key = tab.bounding_box(css(".legend"))
      expect not overlays.any(it => it.overlaps(key))
      overlays.push(key)
    }

    expect Reason.all.filter(reason => overlays.any(it => it.overlaps(place_in(web, reason)))) == []
  }
}

// Where a reason's card is, or would be once she had heard it.
fn place_in(web: BoundingBox, reason: Reason) -> BoundingBox {
  (middle, scale) = (layout.place(reason), web.width / layout.width)
  BoundingBox {
    x: web.x + scale * (middle.x - layout.card_width / 2.0),
    y: web.y + scale * (middle.y - layout.card_height / 2.0),
    width: scale * layout.card_width,
    height: scale * layout.card_height,
  }
}
