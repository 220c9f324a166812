import ./sample_weeks { town_from, week_from, week_of }
import ./timetable { day_of }

test "the week begins on Monday morning, evenly balanced" {
  start = Week([])
  expect (day_of(start.asked.size), start.hour(), start.mind().lean()) == (:monday, :morning, 0)
}

test "she can't ask twice, ask someone who's out, or ask what hasn't occurred to her" {
  var played = week_of([:hands_fine])
  refused = each(
    Reason.hands_fine, Reason.papa_needs_me, Reason.closing, Reason.tablets,
    Reason.nothing_steadies,
  )
  expect not played.ask(refused)
  expect played.asked == [:hands_fine]
}

test "every week reaches Friday evening, and then the questions stop" (
  picks: [u8; 14],
  town_pick: u8,
) {
  played = week_from(picks, town: town_from(town_pick))
  expect played.is_over() and (day_of(played.asked.size), played.hour()) == (:friday, :evening)
  expect played.loose_ends().is_empty() and not Reason.all.any(it => played.can_ask(it))
}

test "when nobody who's in has anything to say, she finds those who are out" {
  played = week_of([
    :hands_fine, :in_love, :irene_helps, :irene_moving, :tremor, :courting, :closing,
    :boats_need_me, :papa_covers, :reprieve, :see_the_world,
  ])
  expect played.hour() == :evening
  expect played.questions_for(:bia) == [:engaged, :good_wage]

  found = week_of(played.asked + [:engaged])
  expect json.try_decode<Week>(json.encode(found)) == found
}
