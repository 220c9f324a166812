import ./reasons { question_of }

fn out_in(hour: Hour) -> List<Person> { Person.all.filter(it => not it.is_in(hour)) }

test out_in {
  :morning   => [:irene, :rui]
  :afternoon => [:papa, :lobo]
  :evening   => [:doctor, :bia]
}

fn told_by(person: Person) -> List<Reason> { Reason.all.filter(it => teller(it) == person) }

// These go by who is speaking in each of script.stet's conversations.
test told_by {
  :papa   => [:papa_needs_me, :courting, :house_sold, :hands_fine, :papa_covers, :only_polished]
  :irene  => [:lobo_jilted, :irene_helps, :high_rent, :mamas_dream]
  :doctor => [:tremor, :tablets, :nothing_steadies, :minister_gone, :not_good_enough, :running_away]
  :rui    => [:in_love, :nobody_else, :given_word, :boats_need_me, :married_men, :papa_helped]
  :bia    => [:engaged, :irene_muddled, :tablets_dear, :good_wage, :atlas, :mamas_pencil]
  :lobo   => [:bia_wrong, :irene_moving, :cottage, :no_house, :real_work, :closing, :reprieve, :signed, :nothing_written, :barograph]
  :mama   => [:see_the_world, :always_wanted]
}

test "both answers to a question come from the same person" {
  expect Reason.all.all(it => teller(it) == teller(question_of(it)))
}
