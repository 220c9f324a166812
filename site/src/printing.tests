// What paper gets.
import test_tabs { css }
import ./playing { ask_about, open_after }
import ./sample_weeks { going_anyway, leaving, price_unheard }

with test_tabs

test "a letter that's printed from a phone is whole, down to her name" {
  tab = open_after(price_unheard)
  tab.resize(390, 800)
  tab.set_printing(true)
  (name, journal) = (tab.bounding_box(css(".signature")), tab.bounding_box(css(".journal")))
  expect tab.texts(css(".signature")) == ["Marta Varela"]
  expect name.y + name.height <= journal.y + journal.height
}

type Occasion = just_written | copied | at_a_card | at_the_rules | at_the_question | at_her_reasons

test "paper gets the whole letter and nothing else, from any window and whatever is open" {
  occasion = Occasion.all[each(0..Occasion.all.size)]
  tab = open_after(going_anyway)
  written = tab.texts(css(".letter p"))
  match occasion {
    :just_written => {}
    :copied => tab.click("Copy the letter")
    :at_a_card => tab.click("I want to see the world: standing")
    :at_the_rules => tab.click("How she thinks")
    :at_the_question => tab.click("Back to Monday")
    :at_her_reasons => tab.click("Her reasons")
  }

  tab.set_printing(true)
  for (width, height) in [(1440, 860), (390, 800), (720, 500), (320, 256)] {
    tab.resize(width, height)
    expect tab.texts(css("body")) == [written.join(" ")]
    expect not tab.is_visible(css("button, svg, dialog"))
    expect not tab.overflows_horizontally(css("html"))

    // A box that's shorter than the letter would cut it off.
    letter = tab.bounding_box(css(".letter"))
    for box in tab.bounding_boxes(css(":has(.letter)")) {
      expect box.y <= letter.y and letter.y + letter.height <= box.y + box.height
    }
  }
}

test "when the letter isn't showing, paper gets the page as it is" {
  asked = each(0, 13, 14)
  tab = open_after(leaving[..asked])
  if asked == 13 { ask_about(tab, :always_wanted) }
  if asked == 14 { tab.click("Shuffle the week") }
  tab.resize(1440, 860)
  parts = css(".journal, h1, #scene, .menu, .sky, .web")
  on_screen = tab.bounding_boxes(parts)
  tab.set_printing(true)
  expect on_screen.size == 6 and tab.bounding_boxes(parts) == on_screen
}
