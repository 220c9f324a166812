import test_tabs { BrowserTab, css }
import ./playing { expect_copy_is_whole, lit_cards, open_after, signs }
import ./reasons { Side, question_of }
import ./sample_weeks { going_anyway, grieving, price_unheard, wage_forgone, wage_lost, wage_taken }

// Words that belong to one reason alone. The letter's tests look a reason up by `sentence`, so they
// wouldn't notice if it had been given the sentence of the reason that it defeats.
table words_in_sentence(reason: Reason) -> Str {
  :in_love          => "I love him"
  :engaged          => "is engaged"
  :bia_wrong        => "never right"
  :lobo_jilted      => "old spite"
  :irene_muddled    => "his brother"
  :nobody_else      => "nobody else"
  :given_word       => "given his word"
  :papa_needs_me    => "he needs me"
  :irene_helps      => "look in on my father"
  :irene_moving     => "moving inland"
  :courting         => "going to marry him"
  :house_sold       => "sold her house"
  :hands_fine       => "hands can still"
  :tremor           => "tremor will get worse"
  :tablets          => "new tablets"
  :nothing_steadies => "nothing can steady"
  :tablets_dear     => "costs more"
  :boats_need_me    => "Thirty boats"
  :papa_covers      => "barometers without me"
  :good_wage        => "send money home"
  :high_rent        => "a room in Wellington"
  :cottage          => "no rent"
  :no_house         => "no house"
  :married_men      => "married men"
  :real_work        => "the work I was made for"
  :closing          => "is to close"
  :reprieve         => "will stay open"
  :minister_gone    => "has resigned"
  :signed           => "in my own name"
  :nothing_written  => "nothing in writing"
  :not_good_enough  => "no diploma"
  :barograph        => "forty others"
  :papa_helped      => "worked on my test piece"
  :only_polished    => "only polished"
  :see_the_world    => "I want to see"
  :running_away     => "grief"
  :always_wanted    => "since I was six"
  :mamas_dream      => "was my mother’s"
  :atlas            => "the pencil is mine"
  :mamas_pencil     => "my mother drew it"
}

test "each reason is put in its own words, and in no other's" {
  reason = Reason.all[each(0..Reason.all.size)]
  letter = Letter {
    ..write(Mind([])),
    decision: each(Side.stay, Side.go),
    has_priced_tablets: each(false, true),
  }

  expect Reason.all.filter(it => sentence(reason, letter).contains(words_in_sentence(it)))
    == [reason]
}

test "a sentence that refers back comes right after the one that it means, whatever else she holds" (
  others: List<Reason>,
) {
  pairs: List<(Reason, Reason)> = [
    (:irene_helps, :courting), (:hands_fine, :tablets), (:tremor, :tablets_dear),
    (:barograph, :only_polished), (:see_the_world, :always_wanted),
  ]
  for (meant, referring) in pairs {
    // She can't have asked about a reason without holding the one that it's raised against.
    between = referring.raised_against else panic("a motive refers to nothing")
    held = others + [meant, between, referring]

    // Nor does she ever hold both answers to a question.
    letter = write(Mind(held.filter(it => it.is_question() or not held.has(question_of(it)))))
    text = plain_text(letter)
    expect text.contains(sentence(referring, letter))
      == text.contains("{sentence(meant, letter)} {sentence(referring, letter)}")
  }
}

// Between them, these make each of three sentences stand, fall, be in doubt or go unheard, and the
// one on grief stand or go unheard. That's under either answer or a tie, with the price of the
// tablets heard or not.
const bearing_on_wording: List<Reason> = [
  :closing, :not_good_enough, :tablets, :tablets_dear, :good_wage, :high_rent, :reprieve,
  :barograph, :see_the_world, :in_love, :real_work, :running_away,
]

test "whatever she has heard, each sentence fits her answer" {
  var choices: List<List<Reason>> = [[]]
  for reason in bearing_on_wording { choices += choices.map(it => it + [reason]) }

  for held in choices {
    mind = Mind(held)
    text = plain_text(write(mind))
    accepts = text.contains("I accept the post.")
    expect_ending(
      text,
      mind.stands(:closing),
      accepts,
      "is to close.",
      "is to close, so I am coming for as long as it lasts.",
    )
    expect_ending(
      text,
      mind.stands(:not_good_enough),
      accepts,
      "equal to the post.",
      "equal to the post, but I mean to try.",
    )
    expect_ending(
      text,
      mind.stands(:running_away),
      accepts,
      "and grief would only follow me aboard.",
      "and I know that grief will follow me aboard.",
    )
    expect_ending(
      text,
      mind.stands(:tablets),
      not accepts and held.has(:tablets_dear),
      "that can keep him steady for years.",
      "that could keep him steady for years, and your wage would have paid for them.",
    )
  }
}

// A sentence that's due has just one of its two endings, and one that isn't has neither.
fn expect_ending(text: Str, is_due: Bool, is_reworded: Bool, usual: Str, reworded: Str) {
  expect text.contains(reworded) == (is_due and is_reworded)
  expect text.contains(usual) == (is_due and not is_reworded)
}

test "when she accepts, she knows that she's coming in spite of the closing and of her misgivings"
    with test_tabs {
  tab = open_after(going_anyway)
  expect signs(tab) == ["stay 1", "go 2"] and not tab.has_text(css(".letter"), "wage")
  expect_sentence(
    tab,
    :closing,
    "The newspaper says that your observatory is to close, so I am coming for as long as it lasts.",
  )
  expect_sentence(
    tab,
    :not_good_enough,
    "I have no diploma, and I do not believe I am equal to the post, but I mean to try.",
  )
  expect_sentence(tab, :tablets, "There are new tablets that can keep him steady for years.")
}

test "when she declines, she knows that the wage would have paid for the tablets" with test_tabs {
  tab = open_after(wage_forgone)
  expect signs(tab) == ["stay 3", "go 3"]
  expect_sentence(
    tab,
    :tablets,
    "There are new tablets that could keep him steady for years, and your wage would have paid for them.",
  )
}

test "when she takes the wage, she can count on the tablets" with test_tabs {
  tab = open_after(wage_taken)
  expect signs(tab) == ["stay 0", "go 3"]
  expect_sentence(tab, :tablets, "There are new tablets that can keep him steady for years.")
  expect_sentence(
    tab,
    :not_good_enough,
    "I have no diploma, and I do not believe I am equal to the post, but I mean to try.",
  )
}

test "when she declines, she doesn't speak of coming, or of a price that she never heard"
    with test_tabs {
  asked = each(wage_lost, price_unheard)
  tab = open_after(asked)
  expect_sentence(tab, :closing, "The newspaper says that your observatory is to close.")
  expect_sentence(
    tab,
    :not_good_enough,
    "I have no diploma, and I do not believe I am equal to the post.",
  )
  if asked == price_unheard {
    expect signs(tab) == ["stay 2", "go 2"]
    expect_sentence(tab, :tablets, "There are new tablets that can keep him steady for years.")
  }
}

test "when she accepts, she knows that grief will follow her" with test_tabs {
  tab = open_after(grieving + [:good_wage], town: [:courting, :tablets, :atlas])
  expect signs(tab) == ["stay 0", "go 1"] and tab.has_text(css(".letter"), "I accept the post.")
  expect_sentence(
    tab,
    :running_away,
    "I buried my mother last winter, and I know that grief will follow me aboard.",
  )
}

test "when she declines, grief would only follow her" with test_tabs {
  tab = open_after(grieving + [:nobody_else], town: [:courting, :tablets, :atlas])
  expect signs(tab) == ["stay 2", "go 0"] and tab.has_text(css(".letter"), "I must decline")
  expect_sentence(
    tab,
    :running_away,
    "I buried my mother last winter, and grief would only follow me aboard.",
  )
}

test "once she knows that she isn't running from grief, her acceptance leaves it out"
    with test_tabs {
  tab = open_after(grieving + [:always_wanted], town: [:courting, :tablets, :atlas])
  expect signs(tab) == ["stay 0", "go 2"] and tab.has_text(css(".letter"), "I accept the post.")
  expect not tab.has_text(css(".letter"), "grief")
}

// These words are one whole sentence of the letter, light this reason's card, and get copied.
fn expect_sentence(tab: BrowserTab, reason: Reason, words: Str) {
  expect tab.texts(css(".sentence")).has(words)
  tab.hover(css(".sentence", text: words))
  expect lit_cards(tab) == ["{reason.label}"]
  expect_copy_is_whole(tab)
}
