test "each topic has one motive, and every other reason is raised against an earlier one of its topic" {
  expect Reason.all.filter(it => it.is_motive()) == Topic.all.map(topic => topic.motive)
  expect Topic.all.all(topic => topic.motive.topic == topic)
  for reason in Reason.all {
    earlier = reason.raised_against else continue
    expect earlier.topic == reason.topic and Int(earlier) < Int(reason)
  }
}

test "six questions have a second answer, and it leads back to its question" {
  seconds = Reason.all.filter(it => not it.is_question())
  expect seconds.map(it => (question_of(it), "{it.label}")) == [
    (:nobody_else, "Rui has given his word"),
    (:courting, "Irene has sold the house"),
    (:tablets, "Nothing can steady his hands"),
    (:cottage, "No house comes with the post"),
    (:signed, "Nothing was put in writing"),
    (:atlas, "The pencil in the atlas is Mama’s"),
  ]
  expect Reason.all.filter_map(second_answer) == seconds
  expect seconds.all(it => second_answer(question_of(it)) == it)
}

test "staying and going have the same weight to offer" {
  side = each(Side.stay, Side.go)
  expect Topic.all.filter(topic => topic.side == side).sum(topic => Int(topic.weight)) == 6
}

// The web as the conversations in script.stet tell it. It's written out a second time, and from the
// other end of each arrow, so that reasons.stet can't lose, gain or turn an objection unnoticed.
table told_against(reason: Reason) -> List<Reason> {
  :in_love                                        => [:engaged, :given_word]
  :engaged                                        => [:bia_wrong, :nobody_else]
  :bia_wrong                                      => [:lobo_jilted, :given_word]
  :lobo_jilted                                    => [:irene_muddled]
  :irene_muddled                                  => [:bia_wrong]
  :papa_needs_me                                  => [:irene_helps, :hands_fine]
  :irene_helps                                    => [:irene_moving, :house_sold]
  :irene_moving                                   => [:courting]
  :hands_fine                                     => [:tremor, :nothing_steadies]
  :tremor                                         => [:tablets]
  :tablets                                        => [:tablets_dear]
  :tablets_dear                                   => [:good_wage]
  :boats_need_me                                  => [:papa_covers]
  :papa_covers                                    => [:tremor]
  :good_wage                                      => [:high_rent, :no_house, :closing]
  :high_rent                                      => [:cottage]
  :cottage                                        => [:married_men]
  :married_men                                    => [:signed]
  :real_work                                      => [:closing, :not_good_enough]
  :closing                                        => [:reprieve, :signed]
  :reprieve                                       => [:closing, :minister_gone, :nothing_written]
  :minister_gone                                  => [:signed]
  :not_good_enough                                => [:barograph]
  :barograph                                      => [:papa_helped]
  :papa_helped                                    => [:only_polished]
  :see_the_world                                  => [:running_away]
  :running_away                                   => [:always_wanted]
  :always_wanted                                  => [:mamas_dream, :mamas_pencil]
  :mamas_dream                                    => [:always_wanted, :atlas]
  :nobody_else or :courting or :signed or :only_polished or :atlas => []
  :given_word or :house_sold or :nothing_steadies => []
  :no_house or :nothing_written or :mamas_pencil  => []
}

test "the web has every objection that the story tells, once, and no other" {
  reason = Reason.all[each(0..Reason.all.size)]
  objectors = objections.filter(it => it.to == reason).map(it => it.from)
  expect objectors.sorted_by(it => Int(it)) == told_against(reason)
}
