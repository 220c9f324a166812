// The words of Marta's letter.
import ./letter { Letter, same_reasons_same_letter, write }
import ./mind { Mind, first_reasons }
import ./reasons { Reason }
import ./week { Week }

pub const dateline = "Porto Manso, Friday night"
pub const greeting = "Dear Dr. Halloran,"
pub const signature = "Marta Varela"

pub fn opening(letter: Letter) -> Str {
  match letter.decision {
    :go => "I accept the post. I shall sail for Wellington on the first of the month."
    :stay if letter.is_tie => "I must decline the post. My reasons have come out even, and I will not cross the world on a tie."
    :stay => "Thank you for choosing me. I must decline the post, and you deserve to know why."
  }
}

// The words that lead into a paragraph, if it begins a new part of the letter.
pub fn lead_in(letter: Letter, at: Int) -> Str {
  part = letter.paragraphs[at].part
  if at > 0 and letter.paragraphs[at - 1].part == part { return "" }
  match part {
    :because => ""
    :learned => "I have asked a great many questions this week. "
    :despite => "Do not think that this costs me nothing. "
  }
}

pub fn closing(letter: Letter) -> Str {
  match letter.decision {
    :go => "The swallow on our roof is pointing out to sea. Keep a bench for me by the window."
    :stay if letter.is_tie =>
      "The swallow on our roof will not turn either way. Ask me again some year."
    :stay => "The swallow on our roof is pointing up the street. Send me a postcard of your wind."
  }
}

// The whole letter, to copy.
pub fn plain_text(letter: Letter) -> Text {
  var blocks: List<Text> = [dateline, greeting, opening(letter)]
  for at, paragraph in letter.paragraphs {
    blocks.push(lead_in(letter, at) + paragraph.reasons.map(it => sentence(it, letter)).join(" "))
  }

  blocks.push(closing(letter))
  blocks.push(signature)
  blocks.join("\n\n")
}

pub proof fn same_reasons_same_words(first: [Reason], second: [Reason]) {
  require every reason: Reason { first.has(reason) == second.has(reason) }

  claim plain_text(write(Mind(first))) == plain_text(write(Mind(second)))

  same_reasons_same_letter(first, second)
}

// Neither the town nor the order of her errands is in her letter, but only what she heard.
pub proof fn same_answers_same_words(one: Week, other: Week) {
  require every reason: Reason { one.heard().has(reason) == other.heard().has(reason) }

  claim one.mind().decision() == other.mind().decision()
  claim plain_text(write(one.mind())) == plain_text(write(other.mind()))

  same_reasons_same_letter(first_reasons + one.heard(), first_reasons + other.heard())
}

// Four reasons have a second wording, since the usual one would argue with her answer.
pub fn sentence(reason: Reason, letter: Letter) -> Str {
  // A letter that declines never speaks of coming, nor one that accepts of a wage forgone.
  claim if letter.decision == :stay {
    not result.contains("coming") and not result.contains("mean to try")
  }

  claim if letter.decision == :go { not result.contains("would have paid") }

  // Once she accepts, her voyage is no longer something that "would" happen. Only her rent is,
  // since she has it by hearsay. Once she declines, nothing "will" follow her on it.
  claim if letter.decision == :go and result.contains("would") { reason is :high_rent | :cottage }
  claim if letter.decision == :stay { not result.contains("will follow") }

  match (reason, letter.decision) {
    (:closing, :go) => "The newspaper says that your observatory is to close, so I am coming for as long as it lasts."
    (:not_good_enough, :go) =>
      "I have no diploma, and I do not believe I am equal to the post, but I mean to try."
    (:running_away, :go) =>
      "I buried my mother last winter, and I know that grief will follow me aboard."
    (:tablets, :stay) if letter.has_priced_tablets => "There are new tablets that could keep him steady for years, and your wage would have paid for them."
    else => usual_sentence(reason)
  }
}

// Other reasons may have fallen or never been heard. So a sentence has to hold by itself, or refer
// only to one that always stands when it does.
pub table usual_sentence(reason: Reason) -> Str {
  :in_love          => "There is a ferryman here called Rui, and I believe I love him."
  :engaged          => "I am told that Rui, our ferryman, is engaged to be married."
  :bia_wrong        => "There is a rumor about our ferryman, but it comes from the bakery, where they are never right."
  :lobo_jilted      => "The postmaster scoffs at all the bakery’s news, but only out of an old spite."
  :irene_muddled    => "Our postmaster was never jilted. That was his brother."
  :nobody_else      => "I asked Rui outright, and there is nobody else."
  :given_word       => "I asked Rui outright, and he has given his word to a girl from the cannery."
  :papa_needs_me    => "My father is seventy-four, and he needs me."
  :irene_helps      => "Our neighbor, Dona Irene, is glad to look in on my father every day."
  :irene_moving     => "Our neighbor is moving inland, so I cannot lean on her."
  :courting         => "In fact she is going to marry him, and I was the last to know."
  :house_sold       => "Dona Irene has sold her house, and by spring there will be strangers next door."
  :hands_fine       => "My father’s hands can still do what he asks of them."
  :tremor           => "The doctor says that my father’s tremor will get worse."
  :tablets          => "There are new tablets that can keep him steady for years."
  :nothing_steadies => "I asked what could be done for my father, and nothing can steady his hands."
  :tablets_dear     => "His medicine costs more than we can find."
  :boats_need_me    => "Thirty boats put to sea on the word of barometers that I keep honest."
  :papa_covers      => "My father can look after the fleet’s barometers without me."
  :good_wage        => "On the wage you offer, I could send money home every month."
  :high_rent        => "I hear that a room in Wellington would swallow most of what you pay."
  :cottage          => "With the cottage, there would be no rent to find."
  :no_house         => "You told me yourself that no house comes with the post."
  :married_men      => "Your cottage, it seems, is kept for married men."
  :real_work        => "To build instruments, and not only mend them, is the work I was made for."
  :closing          => "The newspaper says that your observatory is to close."
  :reprieve         => "You have the minister’s promise that the observatory will stay open."
  :minister_gone    => "Your minister has resigned, and his promises with him."
  :signed           => "I have your telegram: ten years, signed, and everything in my own name."
  :nothing_written  => "I have your telegram: the minister put nothing in writing."
  :not_good_enough  => "I have no diploma, and I do not believe I am equal to the post."
  :barograph        => "You chose my barograph over forty others, so I may be good enough."
  :papa_helped      => "I must confess that my father worked on my test piece while I slept."
  :only_polished    => "Every wheel in it is mine. My father only polished the case."
  :see_the_world    => "I want to see what is on the other side of all that water."
  :running_away     => "I buried my mother last winter, and grief would only follow me aboard."
  :always_wanted    => "I have wanted it since I was six years old."
  :mamas_dream      => "The longing to travel was my mother’s, and I only inherited it."
  :atlas            => "There is a school atlas with the route drawn in, and the pencil is mine."
  :mamas_pencil     => "There is a school atlas with the route drawn in, and my mother drew it before I was born."
}
