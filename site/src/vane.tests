import test_tabs { BrowserTab, css, open_tab, wait }
import ./playing { ask_about, open_after, signs }
import ./reasons { Question, Reason }

with test_tabs

// The vane moves a little at each frame, so its motion needs more of them than `open_after` gives.
// Twenty are enough to tell whether it's moving at all.
fn open_in_motion(asked: [Question], frames_a_second: Int = 60) -> BrowserTab {
  tab = open_after(asked)
  tab.set_frame_rate(frames_a_second)
  tab
}

// How far the arrow's tip is to the right of the pole. It's 118 long, so that's 118 sin(heading).
fn tip(tab: BrowserTab) -> F64 {
  points = tab.attribute(css(".arrow"), "points") else panic("the arrow has no points")
  points.cut(',').0.to_float() else panic("the arrow's tip isn't a number")
}

test "the vane swings to the sea when the neighbor can help, and back when she's moving" {
  tab = open_in_motion([:not_good_enough])
  expect signs(tab) == ["stay 3", "go 0"]
  expect tip(tab) == -102.2

  ask_about(tab, :irene_helps)
  wait(5s)
  expect tip(tab) == 0.0
  tab.click("Walk on")
  ask_about(tab, :see_the_world)
  wait(5s)
  expect signs(tab) == ["stay 0", "go 2"]
  expect tip(tab) == 90.4
  tab.click("Walk on")
  ask_about(tab, :irene_moving)
  wait(5s)
  expect tip(tab) == -75.8
}

test "a swing that's interrupted ends where the latest reason puts it" {
  tab = open_tab("/")
  ask_about(tab, :hands_fine)
  wait(200ms)
  tab.click("Walk on")
  ask_about(tab, :in_love)
  wait(5s)
  expect tip(tab) == 75.8
}

test "a doubt makes the vane tremble, but it stays nearest to its own mark" {
  tab = open_in_motion([:closing, :good_wage, :reprieve])
  var tips = List<F64>()
  for _ in 0..20 {
    wait(150ms)
    tips.push(tip(tab))
  }

  // Her lean is -3, whose mark is at -60°, and these are the tips at -65° and -55°.
  expect tips.all(it => -106.9 < it < -96.7) and tips.any(it => it != tips[0])
}

test "the sign for going is on the right, where the arrow points when she leans that way" {
  tab = open_after([:hands_fine])
  expect tip(tab) == 102.2
  expect tab.attribute(css(".sign.go"), "transform") == "translate(162 -54)"
  expect (tab.count(css(".stud.go")), tab.count(css(".stud.go[cx^='-']"))) == (6, 0)
}

test "with reduced motion the swallow goes straight to its mark, and a doubt doesn't shake it" {
  tab = open_in_motion([:closing, :see_the_world, :reprieve])
  tab.set_reduced_motion(true)
  ask_about(tab, :hands_fine)
  expect tip(tab) == 90.4
  wait(300ms)
  expect tip(tab) == 90.4
  expect tab.attribute(css(".swallow polygon:first-child"), "points")
    == swallow.facets(50.0)[0].outline
}

test "the vane still settles when frames are far apart" {
  tab = open_in_motion([], frames_a_second: 2)
  ask_about(tab, :hands_fine)
  wait(1m)
  expect tip(tab) == 102.2
}

test "a screen reader is told what the signs say" {
  tab = open_after([:good_wage])
  expect tab.name_of(css(".sky > svg")) == "The weathervane: 3 for staying, 4 for going"
}

// Where the tip is at six moments in the next second or so.
fn tips_over_time(tab: BrowserTab) -> List<F64> {
  List.filled_by(6, _ => {
    wait(150ms)
    tip(tab)
  })
}

test "turning on reduced motion stills a trembling vane, and turning it off sets it going again" {
  tab = open_in_motion([:good_wage, :irene_helps, :closing, :reprieve], frames_a_second: 20)
  expect tips_over_time(tab).any(it => it != 0.0)
  tab.set_reduced_motion(true)
  expect tips_over_time(tab).all(it => it == 0.0)
  tab.set_reduced_motion(false)
  expect tips_over_time(tab).any(it => it != 0.0)
}

test "the vane follows the motion setting at once, whatever it was doing and however the page began" {
  set_time_limit(120s)
  (last, mark, has_doubts) = each((Reason.irene_helps, 90.4, false), (Reason.reprieve, -75.8, true))
  tab = open_in_motion([:closing, :see_the_world], frames_a_second: 20)
  tab.set_reduced_motion(each(false, true))
  tab.reload()
  ask_about(tab, last)
  wait(200ms)
  for _ in 0..2 {
    tab.set_reduced_motion(true)
    expect tip(tab) == mark and tips_over_time(tab).all(it => it == mark)
    tab.set_reduced_motion(false)
    expect tips_over_time(tab).any(it => it != mark) == has_doubts
  }
}
