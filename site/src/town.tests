import test_tabs { open_tab }
import ./playing { ask_about, saved_town }
import ./reasons { question_of }
import ./sample_weeks { every_town }

fn out_in(hour: Hour) -> List<Person> { Person.all.filter(it => not it.is_in(hour)) }

test out_in {
  :morning   => [:irene, :rui]
  :afternoon => [:papa, :lobo]
  :evening   => [:doctor, :bia]
}

fn told_by(person: Person) -> List<Reason> { Reason.all.filter(it => teller(it) == person) }

// These go by who is speaking in each of script.stet's conversations.
test told_by {
  :papa   => [:papa_needs_me, :courting, :house_sold, :hands_fine, :papa_covers, :only_polished]
  :irene  => [:lobo_jilted, :irene_helps, :high_rent, :mamas_dream]
  :doctor => [:tremor, :tablets, :nothing_steadies, :minister_gone, :not_good_enough, :running_away]
  :rui    => [:in_love, :nobody_else, :given_word, :boats_need_me, :married_men, :papa_helped]
  :bia    => [:engaged, :irene_muddled, :tablets_dear, :good_wage, :atlas, :mamas_pencil]
  :lobo   => [:bia_wrong, :irene_moving, :cottage, :no_house, :real_work, :closing, :reprieve, :signed, :nothing_written, :barograph]
  :mama   => [:see_the_world, :always_wanted]
}

test "both answers to a question come from the same person" {
  expect Reason.all.all(it => teller(it) == teller(question_of(it)))
}

test "a draw is even among the 41 towns with one to three second answers, leaving out the last" {
  expect every_town.size == 42 and Set.of(every_town).size == 42
  for last in every_town {
    var times = Map<Town, Int>()
    for lot in 0..lots { times.get_or_insert(draw(lot, last: last), 0) += 1 }

    (choices, share) = if last.is_empty() { (41, 40) } else { (40, 41) }
    expect times.size == choices and not times.has(last) and not times.has([])
    expect times.all((_, count) => count == share)
  }
}

test "a town is drawn before her first errand, and no reload, second tab or errand changes it"
    with test_tabs {
  tab = open_tab("/")
  town = saved_town(tab)
  expect 1 <= town.size <= 3
  tab.reload()
  other = open_tab("/")
  expect saved_town(other) == town
  ask_about(other, :hands_fine)
  ask_about(tab, :good_wage)
  expect saved_town(tab) == town and tab.is_visible("12 errands left")
}

test "different players get different towns" with test_tabs {
  towns = List.filled_by(6, player => saved_town(open_tab("/", browser: "player{player}")))
  expect Set.of(towns).size >= 4
}
