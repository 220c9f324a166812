import ./weeks { week_from }
import ./wording { plain_text, sentence }

test "a letter gives her reasons, then what she learned, then what it costs" {
  mind =
    Mind([:papa_needs_me, :real_work, :irene_helps, :boats_need_me, :good_wage, :see_the_world])
  expect plain_text(write(mind)).split_text("\n\n").list() == [
    "Porto Manso, Friday night",
    "Dear Dr. Halloran,",
    "I accept the post. I shall sail for Wellington on the first of the month.",
    "To build instruments, and not only mend them, is the work I was made for.",
    "I want to see what is on the other side of all that water.",
    "On the wage you offer, I could send money home every month.",
    "I have asked a great many questions this week. {sentence(:irene_helps)}",
    "Do not think that this costs me nothing. {sentence(:boats_need_me)}",
    "The swallow on our roof is pointing out to sea. Keep a bench for me by the window.",
    "Marta Varela",
  ]
}

test "she says that it was a tie only if it was" {
  expect plain_text(write(Mind([:papa_needs_me, :real_work]))).contains("on a tie")
  expect not plain_text(write(Mind([:papa_needs_me]))).contains("on a tie")
}

test "the text has each standing reason once, and no other" (picks: [u8; 14]) {
  mind = week_from(picks).mind()
  text = plain_text(write(mind))
  for reason in Reason.all {
    times = text.split_text(sentence(reason)).list().size - 1
    expect times == if mind.stands(reason) { 1 } else { 0 }
  }
}

test "the same reasons heard backward give the same letter, word for word" (held: List<Reason>) {
  expect plain_text(write(Mind(held))) == plain_text(write(Mind(held.reversed())))
}
