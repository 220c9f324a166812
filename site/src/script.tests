import ./reasons { question_of }

test "no two questions read alike, and each reads the same whichever answer it gets" {
  questions = Reason.all.filter(it => it.is_question())
  expect Set.of(questions.map(it => conversation(it).question)).size == questions.size
  expect Reason.all.all(it => conversation(it).question == conversation(question_of(it)).question)
}

// Words that belong to one reason's answer, and to its card. The page's tests look both up by the
// reason, so they wouldn't notice if two reasons had changed places.
table words_in_answer_and_card(reason: Reason) -> (Str, Str) {
  :in_love          => ("never once charged you", "in love")
  :engaged          => ("girl from the cannery", "engaged")
  :bia_wrong        => ("believe the opposite", "never right")
  :lobo_jilted      => ("she laughed", "spite")
  :irene_muddled    => ("his brother", "wrong Lobo")
  :nobody_else      => ("no other girl", "nobody else")
  :given_word       => ("I’ve given my word", "given his word")
  :papa_needs_me    => ("seventy-four", "needs me")
  :irene_helps      => ("cook for four", "look in")
  :irene_moving     => ("change of address", "moving")
  :courting         => ("mention marriage", "marry Papa")
  :house_sold       => ("dentist from Braga", "sold the house")
  :hands_fine       => ("needs a nurse", "hands are fine")
  :tremor           => ("manage a button", "tremor")
  :tablets          => ("ten steady years", "New tablets")
  :nothing_steadies => ("not for his kind", "Nothing can steady")
  :tablets_dear     => ("Nobody earns that", "afford")
  :boats_need_me    => ("needles said stay in", "boats")
  :papa_covers      => ("holiday from kettles", "mind the shop")
  :good_wage        => ("send half of it home", "send money")
  :high_rent        => ("one damp room", "Rent")
  :cottage          => ("cottage with the post", "cottage")
  :no_house         => ("blew away", "No house")
  :married_men      => ("go to married men", "married men")
  :real_work        => ("offers you the post", "life’s work")
  :closing          => ("Observatory to close", "closing")
  :reprieve         => ("gave me his word", "keep it open")
  :minister_gone    => ("resigned", "left office")
  :signed           => ("SIGNED ALL", "signed")
  :nothing_written  => ("NOTHING IN WRITING", "in writing")
  :not_good_enough  => ("all have degrees", "not good enough")
  :barograph        => ("forty-one barographs", "beat forty")
  :papa_helped      => ("sat over it till three", "in secret")
  :only_polished    => ("polished the case", "polished")
  :see_the_world    => ("keep it in sight", "see the world")
  :running_away     => ("you applied in March", "grief")
  :always_wanted    => ("She was six", "always wanted")
  :mamas_dream      => ("Your mother was", "Mama’s dream")
  :atlas            => ("DO NOT TELL MAMA", "atlas is mine")
  :mamas_pencil     => ("before Marta was born", "is Mama’s")
}

test "each reason has its own conversation and its own card" {
  reason = Reason.all[each(0..Reason.all.size)]
  answer = conversation(reason).answer
  expect Reason.all.filter(it => answer.contains(words_in_answer_and_card(it).0)) == [reason]
  expect Reason.all.filter(it => reason.label.contains(words_in_answer_and_card(it).1)) == [reason]
}

// The contract may be signed in a town where no house comes with the post.
test "the telegram promises no housing" {
  telegram = conversation(:signed).answer
  expect telegram.contains("WHATEVER GOES WITH IT") and not telegram.contains("HOUS")
}
