import test_tabs
import ./playing { open_after }
import ./sample_weeks { leaving }

with test_tabs

test "pressing things at random breaks nothing, early in the week or at its end" {
  set_time_limit(120s)
  tab = open_after(leaving[..each(0, 12, 14)])
  tab.run_random_steps(40)
}

test "a double click on a door doesn't ask the question that appears under the pointer" {
  tab = open_after([:hands_fine, :in_love, :irene_helps])
  tab.resize(1440, 860)
  door = tab.bounding_box("Visit Bia")
  tab.double_click("Visit Bia")
  expect tab.is_visible("11 errands left")

  // The test shows nothing unless a question really is where the middle of the door was.
  question = tab.bounding_box("What does this wage come to in our money?")
  expect question.y < door.y + door.height / 2.0 < question.y + question.height
}
