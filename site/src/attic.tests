// What zooms and pans the web, and what leaves it alone.
import test_tabs { BoundingBox, BrowserTab, css, open_tab, wait }
import ./playing {
  ask_about, go_back_to_monday, is_within, let_it_settle, magnification, open_after,
}
import ./sample_weeks { going_anyway, leaving, wage_lost }
import ./wording

with test_tabs

test "the buttons zoom in as far as four times, and out again" {
  tab = open_after(going_anyway, town: [:atlas])
  tab.resize(1440, 860)
  whole = tab.bounding_box(css(".web"))
  for (button, zoom) in [
    ("Zoom in", 2.0), ("Zoom in", 4.0), ("Zoom in", 4.0), ("Zoom out", 2.0), ("Show all", 1.0),
  ] {
    tab.click(button)
    let_it_settle()
    expect magnification(tab) == zoom
  }

  expect tab.bounding_box(css(".web")) == whole
    and is_within(whole, tab.bounding_box(css(".attic")))
}

test "on a phone, the page fits and a new reason is shown large enough to read" {
  tab = open_after([:good_wage, :irene_helps, :irene_moving])
  tab.resize(390, 720)
  expect tab.bounding_box(css(".web")).width == tab.bounding_box(css("html")).width
  ask_about(tab, :courting)
  let_it_settle()
  (card, frame) = (tab.bounding_box(css(".lit")), tab.bounding_box(css(".attic")))
  expect card.width > 85.0
  expect is_within(card, frame)
  expect not tab.overflows_horizontally(css("html"))
    and not tab.overflows_horizontally(css(".journal"))

  tab.click("She is staying to marry Papa: standing")
  expect tab.count(css(".why")) == 1
}

type Parting = walk_on | face | monday | other_tab

// The first two are small screens, and the third is the first one turned.
const upright_tablet = (600, 960)
const turned_phone = (800, 390)
const turned_tablet = (960, 600)

test "however a conversation ends, and on whatever screen, it undoes a zoom only if it made one" {
  set_time_limit(120s)
  parting = each(Parting.all)
  (own_zoom, first_screen, last_screen) = each(
    (1.0, upright_tablet, turned_tablet),
    (2.0, upright_tablet, upright_tablet),
    (2.0, turned_phone, turned_phone),
    (2.0, turned_tablet, turned_tablet),
  )
  tab = open_after([])

  // Two conversations run one after the other, so the first can't leave anything for the second.
  for (question, start, end) in [
    (Reason.hands_fine, first_screen, turned_tablet),
    (Reason.see_the_world, turned_tablet, last_screen),
  ] {
    tab.resize(start.0, start.1)
    if own_zoom == 2.0 {
      tab.press_in("The web of her reasons", "0")
      tab.click("Zoom in")
      let_it_settle()
    }

    expect magnification(tab) == own_zoom
    (chosen, does_zoom) = (tab.bounding_box(css(".web")), start != turned_tablet)
    ask_about(tab, question)
    let_it_settle()
    expect magnification(tab) == if does_zoom { 2.2 } else { own_zoom }
    if not does_zoom { expect tab.bounding_box(css(".web")) == chosen }

    tab.resize(end.0, end.1)
    end_conversation(tab, parting)
    let_it_settle()
    expect tab.is_visible("Whom should she visit?")
    expect magnification(tab) == if does_zoom { 1.0 } else { own_zoom }

    // The keyboard may have panned to the face.
    if start == end and parting != :face { expect tab.bounding_box(css(".web")) == chosen }
  }
}

fn end_conversation(tab: BrowserTab, parting: Parting) {
  match parting {
    :walk_on => tab.click("Walk on")
    :face => {
      tab.press_in(css(".web > :nth-child(1 of [data-tip^=Ask])"), "enter")
      tab.click("Visit someone else")
    }
    :monday => go_back_to_monday(tab, :same_town)
    :other_tab => go_back_to_monday(open_tab("/"), :same_town)
  }
}

test "only a conversation moves the player's zoom, and her last shows the whole web when it ends" {
  set_time_limit(120s)
  tab = open_after(leaving[..13])
  tab.resize(390, 720)
  zoom_and_press(tab, ["Visit Mama", "Visit someone else", "How she thinks", "Close"])
  ask_about(tab, :always_wanted)
  tab.click("Go home and write")
  let_it_settle()
  expect magnification(tab) == 1.0
  zoom_and_press(tab, [
    "Shuffle the week", "Shuffle again", "Back to the letter", "Copy the letter",
  ])
}

// Zooms in, and expects the web to stay just there through each of these presses.
fn zoom_and_press(tab: BrowserTab, buttons: [Str]) {
  tab.click("Zoom in")
  let_it_settle()
  expect magnification(tab) == 2.0
  chosen = tab.bounding_box(css(".web"))
  for button in buttons {
    tab.click(button)
    let_it_settle()
    expect tab.bounding_box(css(".web")) == chosen
  }
}

test "on a phone, the web can be zoomed to follow a replay" {
  tab = open_after(leaving)
  tab.resize(390, 720)
  tab.click("Shuffle the week")
  tab.click("Zoom in")
  wait(2s)
  expect magnification(tab) == 2.0
}

test "in a web that's zoomed in twice, Tab shows each card that it reaches" {
  set_time_limit(120s)
  tab = open_after(wage_lost)
  tab.resize(1440, 860)
  tab.click("Zoom in")
  tab.click("Zoom in")
  let_it_settle()
  tab.focus("The web of her reasons")
  for _ in 0..16 {
    tab.press("tab")
    expect is_within(tab.bounding_box(css(".reason:focus")), tab.bounding_box(css(".attic")))
    expect magnification(tab) == 4.0
  }
}

test "the keyboard pans to any card or face that's out of the frame, and to no other" {
  set_time_limit(120s)
  (width, height, scale) = each((1440, 860, 2), (1024, 500, 4), (390, 800, 4), (320, 256, 2))
  tab = open_after(wage_lost[..13])
  tab.resize(width, height)
  for _ in 0..scale / 2 { tab.click("Zoom in") }
  let_it_settle()
  tab.focus("The web of her reasons")
  count = tab.count(css(".web > button"))
  window = BoundingBox { x: 0.0, y: 0.0, width: F64(width), height: F64(height) }
  for stop in 0..count { expect_shown_by(tab, "tab", stop, window, F64(scale)) }
  for stop in reverse 0..count - 1 { expect_shown_by(tab, "shift+tab", stop, window, F64(scale)) }
}

// Presses a key that brings the focus to the card or face that's at this place among them.
fn expect_shown_by(tab: BrowserTab, key: Str, stop: Int, window: BoundingBox, zoom: F64) {
  button = ".web > :nth-child({stop + 1} of button)"
  before = look_at(tab, button)
  tab.press(key)
  after = look_at(tab, "{button}:focus")
  expect is_within(after.button, after.frame) and is_within(after.button, window)
  expect magnification(tab) == zoom
  expect (after.pan == before.pan) == is_within(before.button, before.frame)
}

// `pan` is where the web is in its frame, however the page has scrolled.
data Sight { frame: BoundingBox, pan: BoundingBox, button: BoundingBox }

fn look_at(tab: BrowserTab, selector: Str) -> Sight {
  [frame, web, button] = tab.bounding_boxes(css(".attic, .web, {selector}"))
    else panic("{selector} should match one button")
  Sight { frame, pan: BoundingBox { ..web, x: web.x - frame.x, y: web.y - frame.y }, button }
}

test "a click or a tap on a card that's partly out of the frame doesn't pan" {
  tab = open_after(wage_lost)
  tab.resize(1440, 860)
  tab.click("Zoom in")
  let_it_settle()
  tablets = ".reason[aria-label^='New tablets']"
  before = look_at(tab, tablets)
  (card, frame) = (before.button, before.frame)
  expect card.overlaps(frame) and not is_within(card, frame)

  (x, y) = (card.x + card.width / 2.0 - frame.x, card.y + 20.0 - frame.y)
  if each(true, false) {
    tab.point_at(css(".attic"), x, y)
    tab.pointer_down()
    tab.pointer_up()
  } else {
    tab.finger_down(css(".attic"), x, y)
    tab.finger_up()
  }

  let_it_settle()
  expect tab.count(css(".why")) == 1 and look_at(tab, tablets) == before
  tab.click("Close")
  expect look_at(tab, "{tablets}:focus") == before
}

test "lighting a card that's out of the frame from its sentence doesn't pan" {
  tab = open_after(wage_lost)
  tab.resize(1440, 860)
  tab.click("Zoom in")
  let_it_settle()
  before = tab.bounding_box(css(".web"))
  if each(true, false) {
    tab.hover(css(".sentence", text: wording.usual_sentence(:in_love)))
  } else {
    tab.focus(css("#scene"))
    tab.press("tab")
  }

  expect not is_within(tab.bounding_box(css(".lit")), tab.bounding_box(css(".attic")))
  expect tab.bounding_box(css(".web")) == before
}
