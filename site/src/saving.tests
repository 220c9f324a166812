// Which saves can be read, and what the page does with those that can't, or when it can't save.
import json
import test_tabs { open_tab }
import ./playing {
  ask_about, calendar_words, go_back_to_monday, older_save_of, open_after, open_with_save,
  run_errands, save_of, saved_text, saved_town,
}
import ./sample_weeks { asking_for_help, leaving, town_from, week_from, week_of }
import ./week { Week }

test "a week is saved with its questions and its town" (picks: [u8; 14], town_pick: u8) {
  played = week_from(picks, town: town_from(town_pick))
  expect json.try_decode<Week>(json.encode(played)) == played
}

test "a saved week is refused if it repeats a question, or tests a reason that isn't held" {
  expect json.try_decode<Week>(`{"asked":["hands_fine","tremor"]}`) is not none
  expect json.try_decode<Week>(`{"asked":["hands_fine","hands_fine"]}`) is none
  expect json.try_decode<Week>(`{"asked":["tremor"]}`) is none
}

test "a saved week is refused if it has a fifteenth conversation" {
  expect json.try_decode<Week>(older_save_of(leaving)) is not none
  expect json.try_decode<Week>(older_save_of(leaving + [:hands_fine])) is none
}

test "a saved week is refused if she asked someone who was out" {
  expect json.try_decode<Week>(`{"asked":["hands_fine","irene_helps"]}`) is not none
  expect json.try_decode<Week>(`{"asked":["irene_helps","hands_fine"]}`) is none
}

test "a saved week is refused if its town isn't one, or if it asks an answer" {
  expect json.try_decode<Week>(`{"asked":[],"town":["courting","signed","atlas"]}`) is not none
  text = each(
    `{"asked":[],"town":["courting","tablets","signed","atlas"]}`,
    `{"asked":[],"town":["atlas","atlas"]}`,
    `{"asked":[],"town":["tremor"]}`,
    `{"asked":[],"town":["house_sold"]}`,
    `{"asked":["good_wage","hands_fine","no_house"],"town":["cottage"]}`,
  )
  expect json.try_decode<Week>(text) is none
}

test "any older save opens, in the town with no second answers" (picks: [u8; 14]) {
  whole = week_from(picks, town: []).asked
  for count in 0..=14 {
    older = older_save_of(whole[..count])
    expect json.try_decode<Week>(older) == week_of(whole[..count], town: [])
  }
}

test "an older save is left as it is, and stays in the town with no second answers" with test_tabs {
  older = each(`{"asked":[]}`, `{"asked":["hands_fine"]}`)
  tab = open_with_save(older)
  expect saved_text(tab) == older
  ask_about(tab, :good_wage)
  expect saved_town(tab).is_empty()
}

test "a reload in the middle of a conversation keeps what she heard" with test_tabs {
  tab = open_tab("/")
  ask_about(tab, :hands_fine)
  tab.reload()
  expect calendar_words(tab) == ["Monday afternoon", "13 errands left"]
}

const apology = "The saved week couldn’t be read, so this is a new one."

test "whatever is saved, the player gets that week or else is told, until the next one is saved"
    with test_tabs {
  whole = save_of([:hands_fine, :tremor])
  (text, left, is_lost) = each<(Text?, Int, Bool)>(
    (none, 14, false),
    (save_of([]), 14, false),
    (whole, 12, false),
    ("nonsense", 14, true),
    (`{"asked":["atlas"]}`, 14, true),
    (`{"asked":["hands_fine","tremor","clos`, 14, true),
    (whole.replace("]}", ""), 14, true),
    (whole.replace("tremor", "hands_fine"), 14, true),
    (whole.replace("tremor", "atlas"), 14, true),
    (whole.replace("tremor", "from_a_later_version"), 14, true),
    (whole.replace("asked", "heard"), 14, true),
  )
  tab = open_with_save(text)
  expect tab.is_visible("{left} errands left") and tab.is_visible(apology) == is_lost
  ask_about(tab, :see_the_world)
  go_back_to_monday(tab, :new_town)
  expect not tab.is_visible(apology)
}

test "a save that asks the price of the tablets is unreadable in a town that has none"
    with test_tabs {
  whole = save_of(asking_for_help + [:tablets_dear], town: [:atlas])
  (town, is_lost) = each((`"atlas"`, false), (`"tablets","cottage"`, true))
  tab = open_with_save(whole.replace(`"atlas"`, town))
  expect tab.is_visible(apology) == is_lost
  expect tab.is_visible(if is_lost { "14 errands left" } else { "6 errands left" })
}

test "the week that replaces an unreadable one has a town that was drawn" with test_tabs {
  tab = open_with_save("nonsense")
  expect saved_text(tab) == "nonsense"
  ask_about(tab, :hands_fine)
  expect 1 <= saved_town(tab).size <= 3
}

test "the week goes on when nothing can be saved" with test_tabs {
  tab = open_tab("/")
  tab.set_storage_full(true)
  ask_about(tab, :hands_fine)
  tab.click("Walk on")
  ask_about(tab, :tremor)
  expect tab.is_visible("12 errands left")
}

test "the town lasts through a week and into the next when nothing can be saved" with test_tabs {
  tab = open_after([], town: [:tablets])
  tab.set_storage_full(true)
  for _ in 0..2 {
    run_errands(tab, asking_for_help[..4])
    expect tab.is_visible("Nothing can steady his hands: standing")
    go_back_to_monday(tab, :same_town)
    expect tab.is_visible("14 errands left")
  }
}
