import ./reasons { Reason }
import ./town { Town }
import ./sample_weeks { every_town, week_from }

fn whole_of(town: Town) -> Mind {
  week_from([0; 14], town: town).hindsight() else panic("the week is over")
}

test "in every town, each passage is two or three sentences about the Marta who really went or stayed" {
  whole = whole_of(each(every_town))
  for topic in Topic.all {
    for sent in Side.all {
      text = passage(topic, whole, sent)
      expect text.ends_with(".")
        and 2 <= text.replace("Dr.", "Dr").bytes.count(it => it == '.') <= 3
      expect (text.contains("Wellington") or text.contains("sailed")) == (sent == :go)
      expect text.contains("stayed") == (sent == :stay)
    }
  }
}

// What a passage may say, and when it has to. These go by the town, and not by the web.
fn phrases_due(town: Town, topic: Topic, has_gone: Bool) -> List<(Text, Bool)> {
  is_wage_good = not town.has(:cottage) and not town.has(:signed)
  would_be_steady = is_wage_good and not town.has(:tablets)
  is_needed = town.has(:courting) and not would_be_steady
  match topic {
    :rui => [
      ("married Lurdes", town.has(:nobody_else)),
      ("a ring ready", not town.has(:nobody_else)),
    ]
    :father => [
      ("went inland", town.has(:courting)),
      ("married Dona Irene", not town.has(:courting)),
      ("Nothing could be done", town.has(:tablets)),
      ("There are tablets", not town.has(:tablets) and not is_wage_good),
      ("thread a needle", would_be_steady and has_gone),
      ("goes without", would_be_steady and not has_gone),
      ("never had enough", not town.has(:tablets) and not is_wage_good and has_gone),
      ("can hardly read", is_needed and has_gone),
      ("nobody else to hold", is_needed and not has_gone),
    ]
    :boats => [("on the tablets", would_be_steady), ("up to thirty", not would_be_steady)]
    :money => [
      ("green door", is_wage_good),
      ("No house", town.has(:cottage)),
      ("married man", town.has(:signed) and not town.has(:cottage)),
      ("wage stopped", town.has(:signed)),
      ("Half of her pay", is_wage_good and has_gone),
      ("man from Dundee", is_wage_good and not has_gone),
    ]
    :work => [
      ("observatory closed", town.has(:signed)),
      ("safe for ten years", not town.has(:signed)),
    ]
    :world => [("Mama’s dream", town.has(:atlas)), ("her own wish", not town.has(:atlas))]
  }
}

test "in every town, each passage tells what's so there, and nothing that isn't" {
  town = each(every_town)
  whole = whole_of(town)
  for topic in Topic.all {
    for sent in Side.all {
      due = phrases_due(town, topic, sent == :go)
      expect due.map(((words, _)) => (words, passage(topic, whole, sent).contains(words))) == due
    }
  }
}

test "she would have stayed on a tie" {
  tie = Mind([Reason.papa_needs_me, :real_work])
  expect judgment(tie, :go).ends_with("answered differently. She would have stayed.")
  expect judgment(tie, :stay).ends_with("answered the same. She would have stayed.")
}
