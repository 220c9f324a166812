import ./argument { Status }
import ./reasons { Topic }
import ./sample_weeks { every_town, leaving, town_from, week_from, week_of }
import ./timetable { day_of }

test "the week begins on Monday morning, evenly balanced" {
  start = Week([])
  expect (day_of(start.asked.size), start.hour(), start.mind().lean()) == (:monday, :morning, 0)
}

test "she can't ask twice, ask someone who's out, or ask what hasn't occurred to her" {
  var played = week_of([:hands_fine])
  refused = each(
    Reason.hands_fine, Reason.papa_needs_me, Reason.closing, Reason.tablets,
    Reason.nothing_steadies,
  )
  expect not played.ask(refused)
  expect played.asked == [:hands_fine]
}

test "every week reaches Friday evening, and then the questions stop" (
  picks: [u8; 14],
  town_pick: u8,
) {
  played = week_from(picks, town: town_from(town_pick))
  expect played.is_over() and (day_of(played.asked.size), played.hour()) == (:friday, :evening)
  expect played.loose_ends().is_empty() and not Reason.all.any(it => played.can_ask(it))
}

test "when nobody who's in has anything to say, she finds those who are out" {
  played = week_of([
    :hands_fine, :in_love, :irene_helps, :irene_moving, :tremor, :courting, :closing,
    :boats_need_me, :papa_covers, :reprieve, :see_the_world,
  ])
  expect played.hour() == :evening
  expect played.questions_for(:bia) == [:engaged, :good_wage]

  found = week_of(played.asked + [:engaged])
  expect json.try_decode<Week>(json.encode(found)) == found
}

test "hindsight comes only when her errands are over" {
  count = each(0..=14)
  expect (week_of(leaving[..count]).hindsight() is not none) == (count == 14)
}

// This is worked out from the story, and not from the web.
fn holds_in(town: Town, topic: Topic) -> Bool {
  is_wage_good = not town.has(:cottage) and not town.has(:signed)
  are_hands_steady = is_wage_good and not town.has(:tablets)
  match topic {
    :rui => not town.has(:nobody_else)
    :father => town.has(:courting) and not are_hands_steady
    :boats => not are_hands_steady
    :money => is_wage_good
    :work => not town.has(:signed)
    :world => not town.has(:atlas)
  }
}

test "in every town, each motive holds or falls as the story has it, whatever she asked" {
  town = each(every_town)
  whole = week_from([u8(each(0, 7)); 14], town: town).hindsight() else panic("the week is over")
  for topic in Topic.all {
    expect whole.status(topic.motive)
      == if holds_in(town, topic) { Status.standing } else { Status.defeated }
  }

  expect whole.verdict.size == 34 - town.count(it => it == :tablets or it == :cottage)
}
