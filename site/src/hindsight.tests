import ./argument { Status }
import ./reasons { Topic }
import ./sample_weeks { every_town, leaving, week_from, week_of }
import ./town { Town }

test "hindsight comes only when her errands are over" {
  count = each(0..=14)
  expect (week_of(leaving[..count]).hindsight() is not none) == (count == 14)
}

// This is worked out from the story, and not from the web.
fn holds_in(town: Town, topic: Topic) -> Bool {
  is_wage_good = not town.has(:cottage) and not town.has(:signed)
  are_hands_steady = is_wage_good and not town.has(:tablets)
  match topic {
    :rui => not town.has(:nobody_else)
    :father => town.has(:courting) and not are_hands_steady
    :boats => not are_hands_steady
    :money => is_wage_good
    :work => not town.has(:signed)
    :world => not town.has(:atlas)
  }
}

test "in every town, each motive holds or falls as the story has it, whatever she asked" {
  town = each(every_town)
  whole = week_from([u8(each(0, 7)); 14], town: town).hindsight() else panic("the week is over")
  for topic in Topic.all {
    expect whole.status(topic.motive)
      == if holds_in(town, topic) { Status.standing } else { Status.defeated }
  }

  expect whole.verdict.size == 34 - town.count(it => it == :tablets or it == :cottage)
}
