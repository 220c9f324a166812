import random
import test_tabs { BrowserTab, css, wait }
import ./letter { write }
import ./playing { lit_cards, open_after }
import ./reasons { Reason }
import ./sample_weeks { going_anyway, leaving, staying, week_of }
import ./wording

with test_tabs

// Opens her letter, and waits until she has written it all.
fn open_letter(width: Int, height: Int) -> BrowserTab {
  tab = open_after(going_anyway, town: [:atlas])
  tab.resize(width, height)
  wait(5s)
  tab
}

fn words_for(reason: Reason) -> Text {
  wording.sentence(reason, write(week_of(going_anyway, town: [:atlas]).mind()))
}

fn sentence_on(reason: Reason) -> Text { css(".sentence", text: words_for(reason)) }

fn expect_chosen(tab: BrowserTab, expected: Reason?) {
  reasons = Reason.all.filter(it => it == expected)
  expect lit_cards(tab) == reasons.map(it => "{it.label}")
  expect tab.texts(css(".chosen")) == reasons.map(words_for)
}

test "pointing at a sentence lights its reason in the web" {
  tab = open_after(staying)
  tab.hover(css(".sentence", text: "My father is seventy-four, and he needs me."))
  expect lit_cards(tab) == ["Papa needs me here"]
}

test "the keyboard can find out which reason a sentence stands for" {
  tab = open_after(staying)
  tab.focus(css("#scene"))
  tab.press("tab")
  expect lit_cards(tab) == ["Papa needs me here"]
}

type Means = mouse | keyboard | finger

test "each sentence lights its own card and no other, by mouse, keyboard or finger" {
  (means, asked) = (Means.all[each(0..3)], each(leaving, staying))
  tab = open_after(asked)
  tab.focus(css("#scene"))
  written = write(week_of(asked).mind())
  for reason in written.paragraphs.flat_map(it => it.reasons) {
    sentence = css(".sentence", text: wording.sentence(reason, written))
    match means {
      :mouse => tab.hover(sentence)
      :keyboard => tab.press("tab")
      :finger => tab.tap(sentence)
    }

    expect lit_cards(tab) == ["{reason.label}"]
  }

  match means {
    :mouse => tab.hover(css(".signature"))
    :keyboard => tab.press("tab")
    :finger => tab.tap(css(".signature"))
  }

  expect tab.count(css(".lit")) == 0
}

test "a sentence's card stays lit through more taps, and while a finger scrolls the letter" {
  tab = open_letter(390, 800)
  for _ in 0..3 {
    tab.tap(sentence_on(:see_the_world))
    wait(1s)
    expect_chosen(tab, :see_the_world)
  }

  // A paragraph is a plain box, and the last line of this one begins within its sentence.
  boats = ".letter p:nth-last-child(3)"
  expect tab.has_text(css(boats), "Thirty boats put to sea")
  last_line = tab.bounding_box(css(boats)).height - 10.0
  tab.finger_down(css(boats), 10.0, last_line)
  before = tab.bounding_box(css(".letter")).y
  tab.finger_move(css(boats), 10.0, last_line - 60.0)
  tab.finger_up()
  expect tab.bounding_box(css(".letter")).y < before
  expect_chosen(tab, :see_the_world)

  tab.tap(sentence_on(:boats_need_me))
  expect_chosen(tab, :boats_need_me)
  tab.tap(css(".signature"))
  expect_chosen(tab, none)
}

test "Tab lights each sentence's card while the letter scrolls under a resting mouse" {
  tab = open_letter(1280, 720)
  tab.click(sentence_on(:hands_fine))
  before = tab.bounding_box(css(".letter")).y
  for reason in [
    Reason.tablets,
    :closing,
    :minister_gone,
    :not_good_enough,
    :engaged,
    :lobo_jilted,
    :boats_need_me,
  ] {
    tab.press("tab")
    wait(1s)
    expect tab.is_focused(sentence_on(reason))
    expect_chosen(tab, reason)
  }

  expect tab.bounding_box(css(".letter")).y < before
}

test "when the mouse moves off the letter, the sentence that has the focus is chosen again" {
  tab = open_letter(1280, 720)
  tab.focus(sentence_on(:boats_need_me))
  tab.hover(sentence_on(:engaged))
  expect_chosen(tab, :engaged)
  expect tab.is_focused(sentence_on(:boats_need_me))
  tab.hover(css(".sky"))
  expect_chosen(tab, :boats_need_me)
}

test "the mouse lets go of its sentence wherever it goes next, even after the letter has scrolled" {
  tab = open_letter(1280, 720)
  tab.hover(sentence_on(:closing))
  tab.scroll_by(sentence_on(:closing), 0.0, 100.0)
  wait(1s)
  expect_chosen(tab, :closing)
  match each("card", "dialog", "outside") {
    "card" => tab.hover("I want to see the world: standing")
    "dialog" => {
      tab.press_in("How she thinks", "enter")
      tab.hover(css("dialog h2"))
    }
    else => tab.fire_event(css("main"), "pointerleave")
  }

  expect_chosen(tab, none)
}

test "a mouse that stirs within its sentence doesn't take the choice back from Tab, but a click does" {
  tab = open_letter(1280, 720)
  tab.click(sentence_on(:see_the_world))
  tab.press("tab")
  tab.point_at(sentence_on(:see_the_world), 30.0, 10.0)
  expect_chosen(tab, :hands_fine)
  tab.click(sentence_on(:see_the_world))
  expect_chosen(tab, :see_the_world)
}

test "nothing is still chosen when she comes back to the letter" {
  tab = open_after(going_anyway, town: [:atlas])
  tab.hover(sentence_on(:closing))
  expect_chosen(tab, :closing)
  tab.press_in("A year later", "enter")
  expect_chosen(tab, none)
  tab.press_in("Back to the letter", "enter")
  expect_chosen(tab, none)
}

type Step = tap | tab | shift_tab | mouse_onto | mouse_off | wheel | swipe | tap_signature

test "by any mix of finger, keyboard and mouse, the last sentence chosen is the one that's lit" {
  set_time_limit(120s)
  (width, height, seed) = each((1280, 720, 1), (1366, 650, 2), (390, 800, 3), (600, 960, 4))
  tab = open_letter(width, height)
  cited = write(week_of(going_anyway, town: [:atlas]).mind()).paragraphs.flat_map(it => it.reasons)
  var chance = random.new(seed)
  var expected: Reason? = none, with_focus: Reason? = none, last_moved_onto: Reason? = none
  var did_mouse_choose = false
  for _ in 0..60 {
    reason = cited[chance.below(cited.size)]
    distance = F64(chance.below(240) - 120)
    step = Step.all[chance.below(Step.all.size)]
    match step {
      :tap => {
        tab.tap(sentence_on(reason))
        (expected, with_focus, did_mouse_choose) = (reason, reason, false)
      }
      :tab | :shift_tab => {
        if with_focus is none {
          tab.focus(css(if step == :tab { "#scene" } else { ".primary" }))
        }

        tab.press(if step == :tab { "tab" } else { "shift+tab" })
        with_focus = cited.first_where(it => tab.is_focused(sentence_on(it)))
        if with_focus is not none or not did_mouse_choose {
          (expected, did_mouse_choose) = (with_focus, false)
        }
      }
      :mouse_onto | :wheel => {
        if reason == last_moved_onto { tab.hover(css(".sky")) }
        tab.hover(sentence_on(reason))
        if step == :wheel { tab.scroll_by(sentence_on(reason), 0.0, distance) }
        (expected, last_moved_onto, did_mouse_choose) = (reason, reason, true)
      }
      :mouse_off => {
        tab.hover(css(".sky"))
        if did_mouse_choose { expected = with_focus }
        (last_moved_onto, did_mouse_choose) = (none, false)
      }
      :swipe => {
        tab.finger_down(css(".journal"), 150.0, 200.0)
        tab.finger_move(css(".journal"), 150.0, if distance < 0.0 { 100.0 } else { 300.0 })
        tab.finger_up()
      }
      :tap_signature => {
        tab.tap(css(".signature"))
        (expected, with_focus, did_mouse_choose) = (none, none, false)
      }
    }

    wait(1s)
    expect_chosen(tab, expected)
    expect tab.texts(css(".sentence:focus")) == cited.filter(it => it == with_focus).map(words_for)
  }
}
