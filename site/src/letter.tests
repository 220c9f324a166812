import ./sample_weeks { town_from, week_from }
import ./wording { plain_text, sentence, usual_sentence }

test "a letter gives her reasons, then what she learned, then what it costs" {
  mind =
    Mind([:papa_needs_me, :real_work, :irene_helps, :boats_need_me, :good_wage, :see_the_world])
  expect plain_text(write(mind)).split_text("\n\n").list() == [
    "Porto Manso, Friday night",
    "Dear Dr. Halloran,",
    "I accept the post. I shall sail for Wellington on the first of the month.",
    "To build instruments, and not only mend them, is the work I was made for.",
    "I want to see what is on the other side of all that water.",
    "On the wage you offer, I could send money home every month.",
    "I have asked a great many questions this week. {usual_sentence(:irene_helps)}",
    "Do not think that this costs me nothing. {usual_sentence(:boats_need_me)}",
    "The swallow on our roof is pointing out to sea. Keep a bench for me by the window.",
    "Marta Varela",
  ]
}

test "a letter that declines gives her motives for staying, and counts the job as the cost" {
  mind = Mind([
    :papa_needs_me, :real_work, :in_love, :good_wage, :boats_need_me, :papa_covers, :see_the_world,
    :running_away,
  ])
  expect plain_text(write(mind)).split_text("\n\n").list() == [
    "Porto Manso, Friday night",
    "Dear Dr. Halloran,",
    "Thank you for choosing me. I must decline the post, and you deserve to know why.",
    "My father is seventy-four, and he needs me.",
    "There is a ferryman here called Rui, and I believe I love him.",
    "I have asked a great many questions this week. {usual_sentence(:running_away)}",
    "My father can look after the fleet’s barometers without me.",
    "Do not think that this costs me nothing. {usual_sentence(:real_work)}",
    "On the wage you offer, I could send money home every month.",
    "The swallow on our roof is pointing up the street. Send me a postcard of your wind.",
    "Marta Varela",
  ]
}

test "on a tie she declines too, and the swallow points neither way" {
  expect plain_text(write(Mind([:papa_needs_me, :real_work]))).split_text("\n\n").list() == [
    "Porto Manso, Friday night",
    "Dear Dr. Halloran,",
    "I must decline the post. My reasons have come out even, and I will not cross the world on a tie.",
    "My father is seventy-four, and he needs me.",
    "Do not think that this costs me nothing. {usual_sentence(:real_work)}",
    "The swallow on our roof will not turn either way. Ask me again some year.",
    "Marta Varela",
  ]
}

test "she says that it was a tie only if it was" {
  expect plain_text(write(Mind([:papa_needs_me, :real_work]))).contains("on a tie")
  expect not plain_text(write(Mind([:papa_needs_me]))).contains("on a tie")
}

test "the text has each standing reason once, and no other" (picks: [u8; 14], town_pick: u8) {
  mind = week_from(picks, town: town_from(town_pick)).mind()
  written = write(mind)
  text = plain_text(written)
  for reason in Reason.all {
    times = text.split_text(sentence(reason, written)).list().size - 1
    expect times == if mind.stands(reason) { 1 } else { 0 }
  }
}

test "the same reasons heard backward give the same letter, word for word" (held: List<Reason>) {
  expect plain_text(write(Mind(held))) == plain_text(write(Mind(held.reversed())))
}
