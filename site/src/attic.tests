import test_tabs { BoundingBox, BrowserTab, css, open_tab, wait }
import ./playing { ask_about, go_back_to_monday, open_after }
import ./sample_weeks { leaving, wage_lost }
import ./wording

with test_tabs

test "on a phone, the page fits and a new reason is shown large enough to read" {
  tab = open_after([:good_wage, :irene_helps, :irene_moving])
  tab.resize(390, 720)
  ask_about(tab, :courting)
  wait(1s)
  (card, frame) = (tab.bounding_box(css(".lit")), tab.bounding_box(css(".attic")))
  expect card.width > 85.0
  expect is_within(card, frame)
  expect not tab.overflows_horizontally(css("html"))
    and not tab.overflows_horizontally(css(".journal"))

  tab.click("She is staying to marry Papa: standing")
  expect tab.count(css(".why")) == 1
}

test "on a phone, the web can be zoomed to follow a replay" {
  tab = open_after(leaving)
  tab.resize(390, 720)
  tab.click("Shuffle the week")
  tab.click("Zoom in")
  wait(2s)
  expect tab.bounding_box(css(".web")).width == 780.0
}

test "only a conversation moves the player's zoom, and it shows the whole web when it ends" {
  tab = open_after(leaving[..13])
  tab.resize(390, 720)
  zoom_and_press(tab, ["Visit Mama", "Visit someone else", "How she thinks", "Close"])
  ask_about(tab, :always_wanted)
  tab.click("Go home and write")
  wait(1s)
  expect tab.bounding_box(css(".web")).width == 390.0
  zoom_and_press(tab, [
    "Shuffle the week", "Shuffle again", "Back to the letter", "Copy the letter",
  ])
}

// Zooms in, and expects the web to stay just there through each of these presses.
fn zoom_and_press(tab: BrowserTab, buttons: [Str]) {
  tab.click("Zoom in")
  wait(1s)
  chosen = tab.bounding_box(css(".web"))
  expect chosen.width == 780.0
  for button in buttons {
    tab.click(button)
    wait(1s)
    expect tab.bounding_box(css(".web")) == chosen
  }
}

test "a conversation's zoom ends with it, though a tablet was turned meanwhile" {
  tab = open_after([])
  tab.resize(600, 960)
  ask_about(tab, :hands_fine)
  expect magnification(tab) == "2.2"
  tab.resize(960, 600)
  tab.click("Walk on")
  expect magnification(tab) == "1.0"
  ask_about(tab, :see_the_world)
  expect magnification(tab) == "1.0"
  tab.click("Walk on")
  expect magnification(tab) == "1.0"
}

test "a conversation that didn't zoom leaves the player's zoom, even if the tablet is turned" {
  tab = open_after([])
  tab.resize(960, 600)
  tab.click("Zoom in")
  expect magnification(tab) == "2.0"
  chosen = tab.bounding_box(css(".web"))
  ask_about(tab, :hands_fine)
  expect magnification(tab) == "2.0" and tab.bounding_box(css(".web")) == chosen
  is_turned = each(false, true)
  if is_turned { tab.resize(600, 960) }
  tab.click("Walk on")
  expect magnification(tab) == "2.0"
  if not is_turned { expect tab.bounding_box(css(".web")) == chosen }
}

type Parting = walk_on | face | monday | other_tab

test "however a conversation ends, and on whatever screen, it undoes a zoom only if it made one" {
  set_time_limit(120s)
  parting = Parting.all[each(0..Parting.all.size)]
  (first_width, first_height, zooms) = each((600, 960, true), (800, 390, true), (960, 600, false))
  tab = open_after([])

  // Two conversations run one after the other, so the first can't leave anything for the second.
  for (question, start, end, does_zoom) in [
    (Reason.hands_fine, (first_width, first_height), (960, 600), zooms),
    (Reason.see_the_world, (960, 600), (first_width, first_height), false),
  ] {
    tab.resize(start.0, start.1)
    tab.press_in("The web of her reasons", "0")
    tab.click("Zoom in")
    ask_about(tab, question)
    expect magnification(tab) == if does_zoom { "2.2" } else { "2.0" }
    tab.resize(end.0, end.1)
    match parting {
      :walk_on => tab.click("Walk on")
      :face => {
        tab.press_in(css(".web > :nth-child(1 of [data-tip^=Ask])"), "enter")
        tab.click("Visit someone else")
      }
      :monday => go_back_to_monday(tab, :same_town)
      :other_tab => go_back_to_monday(open_tab("/"), :same_town)
    }

    expect tab.is_visible("Whom should she visit?")
    expect magnification(tab) == if does_zoom { "1.0" } else { "2.0" }
  }
}

// How many times the web is magnified, once it has stopped gliding.
fn magnification(tab: BrowserTab) -> Text {
  wait(1s)
  (tab.bounding_box(css(".hanging")).width / tab.bounding_box(css(".attic")).width).to_fixed(1)
}

test "in a web that's zoomed in twice, Tab shows each card that it reaches" {
  tab = open_after(wage_lost)
  tab.resize(1440, 860)
  tab.click("Zoom in")
  tab.click("Zoom in")
  wait(1s)
  width = tab.bounding_box(css(".web")).width
  tab.focus("The web of her reasons")
  for _ in 0..16 {
    tab.press("tab")
    expect is_within(tab.bounding_box(css(".reason:focus")), tab.bounding_box(css(".attic")))
    expect (tab.bounding_box(css(".web")).width - width).abs() < 0.01
  }
}

test "the keyboard pans to any card or face that's out of the frame, and to no other" {
  set_time_limit(120s)
  (width, height, scale) = each((1440, 860, 2), (1024, 500, 4), (390, 800, 4), (320, 256, 2))
  tab = open_after(wage_lost[..13])
  tab.resize(width, height)
  for _ in 0..scale / 2 { tab.click("Zoom in") }
  wait(1s)
  tab.focus("The web of her reasons")
  count = tab.count(css(".web > button"))
  window = BoundingBox { x: 0.0, y: 0.0, width: F64(width), height: F64(height) }
  for stop in 0..count { expect_shown_by(tab, "tab", stop, window) }
  for stop in reverse 0..count - 1 { expect_shown_by(tab, "shift+tab", stop, window) }
}

// Presses a key that brings the focus to the card or face that's at this place among them.
fn expect_shown_by(tab: BrowserTab, key: Str, stop: Int, window: BoundingBox) {
  button = ".web > :nth-child({stop + 1} of button)"
  before = look_at(tab, button)
  tab.press(key)
  after = look_at(tab, "{button}:focus")
  expect is_within(after.button, after.frame) and is_within(after.button, window)
  expect (after.pan.width - before.pan.width).abs() < 0.01
  expect (after.pan == before.pan) == is_within(before.button, before.frame)
}

// `pan` is where the web is in its frame, however the page has scrolled.
data Sight { frame: BoundingBox, pan: BoundingBox, button: BoundingBox }

fn look_at(tab: BrowserTab, selector: Str) -> Sight {
  [frame, web, button] = tab.bounding_boxes(css(".attic, .web, {selector}"))
    else panic("{selector} should match one button")
  Sight { frame, pan: BoundingBox { ..web, x: web.x - frame.x, y: web.y - frame.y }, button }
}

test "a click or a tap on a card that's partly out of the frame doesn't pan" {
  tab = open_after(wage_lost)
  tab.resize(1440, 860)
  tab.click("Zoom in")
  wait(1s)
  tablets = ".reason[aria-label^='New tablets']"
  before = look_at(tab, tablets)
  (card, frame) = (before.button, before.frame)
  expect card.overlaps(frame) and not is_within(card, frame)

  (x, y) = (card.x + card.width / 2.0 - frame.x, card.y + 20.0 - frame.y)
  if each(true, false) {
    tab.point_at(css(".attic"), x, y)
    tab.pointer_down()
    tab.pointer_up()
  } else {
    tab.finger_down(css(".attic"), x, y)
    tab.finger_up()
  }

  wait(1s)
  expect tab.count(css(".why")) == 1 and look_at(tab, tablets) == before
  tab.click("Close")
  expect look_at(tab, "{tablets}:focus") == before
}

test "lighting a card that's out of the frame from its sentence doesn't pan" {
  tab = open_after(wage_lost)
  tab.resize(1440, 860)
  tab.click("Zoom in")
  wait(1s)
  before = tab.bounding_box(css(".web"))
  if each(true, false) {
    tab.hover(css(".sentence", text: wording.usual_sentence(:in_love)))
  } else {
    tab.focus(css("#scene"))
    tab.press("tab")
  }

  expect not is_within(tab.bounding_box(css(".lit")), tab.bounding_box(css(".attic")))
  expect tab.bounding_box(css(".web")) == before
}

fn is_within(inner: BoundingBox, outer: BoundingBox) -> Bool {
  outer.x <= inner.x
    and inner.x + inner.width <= outer.x + outer.width
    and outer.y <= inner.y
    and inner.y + inner.height <= outer.y + outer.height
}

test "the web is still there on a 1280 by 1024 screen that's magnified to 400%" {
  tab = open_after(leaving)
  tab.resize(320, 256)
  expect not tab.overflows_horizontally(css("html"))
  expect tab.bounding_box(css(".web")).width > 200.0
}

test "in a small, square window, the key doesn't lie over a card" {
  tab = open_after([:closing, :in_love, :reprieve, :hands_fine, :minister_gone, :signed])
  tab.resize(720, 700)
  card = tab.bounding_box("It’s all signed, in my name: standing")
  expect not (tab.is_visible(css(".legend")) and tab.bounding_box(css(".legend")).overlaps(card))
}

test "in a window of any shape, the web and the vane have room and nothing covers a card" {
  set_time_limit(120s)
  tab = open_after(leaving[..6])
  height = each(256, 400, 500, 700, 900)
  for width in [320, 420, 540, 568, 640, 720, 800, 880, 1024, 1440] {
    tab.resize(width, height)
    expect not tab.overflows_horizontally(css("html, .journal"))
    web = tab.bounding_box(css(".web"))
    expect web.width > 200.0 and tab.bounding_box(css(".sky")).height > 70.0

    opener = tab.bounding_box("Her reasons")
    expect is_within(opener, tab.bounding_box(css(".sky"))) == (width <= min(height, 1000))
    expect not tab.bounding_boxes(css(".swallow, .ring, .sign")).any(it => it.overlaps(opener))

    var overlays = tab.bounding_boxes(css(".attic button:not(.plain)"))
    if tab.is_visible(css(".legend")) {
      key = tab.bounding_box(css(".legend"))
      expect not overlays.any(it => it.overlaps(key))
      overlays.push(key)
    }

    expect Reason.all.filter(reason => overlays.any(it => it.overlaps(place_in(web, reason)))) == []
  }
}

// Where a reason's card is, or would be once she had heard it.
fn place_in(web: BoundingBox, reason: Reason) -> BoundingBox {
  (middle, scale) = (layout.place(reason), web.width / layout.width)
  BoundingBox {
    x: web.x + scale * (middle.x - layout.card_width / 2.0),
    y: web.y + scale * (middle.y - layout.card_height / 2.0),
    width: scale * layout.card_width,
    height: scale * layout.card_height,
  }
}
