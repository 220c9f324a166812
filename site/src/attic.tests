import test_tabs { css, wait }
import ./playing { ask_about, open_after }
import ./weeks { leaving }

with test_tabs

test "on a phone, the page fits and a new reason is shown large enough to read" {
  set_time_limit(120s)
  tab = open_after([:good_wage, :irene_helps, :irene_moving])
  tab.resize(390, 720)
  ask_about(tab, :courting)
  wait(1s)
  (card, frame) = (tab.bounding_box(css(".lit")), tab.bounding_box(css(".attic")))
  expect card.width > 85.0
  expect frame.x <= card.x and card.x + card.width <= frame.x + frame.width
  expect frame.y <= card.y and card.y + card.height <= frame.y + frame.height
  expect not tab.overflows_horizontally(css("html"))
    and not tab.overflows_horizontally(css(".journal"))

  tab.click("She is staying to marry Papa: standing")
  expect tab.count(css(".why")) == 1
}

test "on a phone, the web can be zoomed to follow a replay" {
  set_time_limit(120s)
  tab = open_after(leaving)
  tab.resize(390, 720)
  tab.set_frame_rate(4)
  tab.click("Shuffle the week")
  tab.click("Zoom in")
  wait(2s)
  expect tab.bounding_box(css(".web")).width == 780.0
}
