// The page has room for its parts in a window of any shape.
import test_tabs { BoundingBox, css }
import ./layout
import ./playing { ask_about, is_within, let_it_settle, magnification, open_after }
import ./reasons { Reason }
import ./sample_weeks { leaving }

with test_tabs

test "the web is still there on a 1280 by 1024 screen that's magnified to 400%" {
  tab = open_after(leaving)
  tab.resize(320, 256)
  expect not tab.overflows_horizontally(css("html"))
  expect tab.bounding_box(css(".web")).width > 200.0
}

test "in a small, square window, the key doesn't lie over a card" {
  tab = open_after([:closing, :in_love, :reprieve, :hands_fine, :minister_gone, :signed])
  tab.resize(720, 700)
  card = tab.bounding_box("It’s all signed, in my name: standing")
  expect not (tab.is_visible(css(".legend")) and tab.bounding_box(css(".legend")).overlaps(card))
}

test "a conversation's zoom and the key agree on which screens are small" {
  (width, height, is_small) =
    each((700, 900, true), (701, 900, false), (1440, 480, true), (1440, 481, false))
  tab = open_after([])
  tab.resize(width, height)
  ask_about(tab, :hands_fine)
  let_it_settle()
  expect magnification(tab) == if is_small { 2.2 } else { 1.0 }
  expect tab.is_visible(css(".legend")) == not is_small
}

test "“Her reasons” and the sky agree on which screens are upright" {
  (width, height, is_upright) =
    each((1000, 1200, true), (1001, 1200, false), (800, 800, true), (801, 800, false))
  tab = open_after([])
  tab.resize(width, height)
  (sky, story) = (tab.bounding_box(css(".sky")), tab.bounding_box(css(".journal")))
  expect (sky.y < story.y) == is_upright
  expect is_within(tab.bounding_box("Her reasons"), sky) == is_upright
}

test "in a window of any shape, the web and the vane have room and nothing covers a card" {
  set_time_limit(120s)
  tab = open_after(leaving[..6])
  height = each(256, 400, 500, 700, 900)
  for width in [320, 420, 540, 568, 640, 720, 800, 880, 1024, 1440] {
    tab.resize(width, height)
    expect not tab.overflows_horizontally(css("html, .journal"))
    web = tab.bounding_box(css(".web"))
    expect web.width > 200.0 and tab.bounding_box(css(".sky")).height > 70.0

    opener = tab.bounding_box("Her reasons")
    expect is_within(opener, tab.bounding_box(css(".sky"))) == (width <= min(height, 1000))
    expect not tab.bounding_boxes(css(".swallow, .ring, .sign")).any(it => it.overlaps(opener))

    var overlays = tab.bounding_boxes(css(".attic button:not(.plain)"))
    if tab.is_visible(css(".legend")) {
      key = tab.bounding_box(css(".legend"))
      expect not overlays.any(it => it.overlaps(key))
      overlays.push(key)
    }

    expect Reason.all.filter(reason => overlays.any(it => it.overlaps(place_in(web, reason)))) == []
  }
}

// Where a reason's card is, or would be once she had heard it.
fn place_in(web: BoundingBox, reason: Reason) -> BoundingBox {
  (middle, scale) = (layout.place(reason), web.width / layout.width)
  BoundingBox {
    x: web.x + scale * (middle.x - layout.card_width / 2.0),
    y: web.y + scale * (middle.y - layout.card_height / 2.0),
    width: scale * layout.card_width,
    height: scale * layout.card_height,
  }
}
