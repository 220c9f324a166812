// Weeks and towns for the tests to share.
import ./reasons { Question, Reason }
import ./town { Town }
import ./week { Week }

pub fn week_of(asked: [Question], town: Town = []) -> Week {
  var played = Week(town)
  for question in asked { expect played.ask(question) }
  played
}

// Plays a whole week. Each number picks one of the questions that can be asked in its hour.
pub fn week_from(picks: [u8; 14], town: Town = []) -> Week {
  var played = Week(town)
  for pick in picks {
    choices = Reason.all.filter(it => played.can_ask(it))
    expect not choices.is_empty()
    expect played.ask(choices[Int(pick) % choices.size])
  }

  played
}

// The 42 towns, each once. The first has no second answers.
pub const every_town: List<Town> = list_every_town()

// The six and the three are written out again here, so that a slip in the code's is caught.
fn list_every_town() -> List<Town> {
  six: List<Question> = [:nobody_else, :courting, :tablets, :cottage, :signed, :atlas]
  var towns: List<Town> = [[]]
  for first in 0..6 {
    towns.push([six[first]])
    for second in first + 1..6 {
      towns.push([six[first], six[second]])
      for third in second + 1..6 { towns.push([six[first], six[second], six[third]]) }
    }
  }

  towns
}

// Picks a town for a test whose inputs are generated.
pub fn town_from(pick: u8) -> Town { every_town[Int(pick) % every_town.size] }

// This ends 2 to 1 for going. Her father is provided for, and the work and the wage are in doubt.
pub const leaving: List<Question> = [
  :closing, :irene_helps, :irene_moving, :courting, :in_love, :reprieve, :good_wage, :engaged,
  :boats_need_me, :see_the_world, :high_rent, :cottage, :running_away, :always_wanted,
]

// This ends 6 to 0 for staying.
pub const staying: List<Question> = [
  :closing, :irene_helps, :irene_moving, :hands_fine, :tremor, :in_love, :good_wage, :high_rent,
  :boats_need_me, :papa_covers, :not_good_enough, :see_the_world, :barograph, :running_away,
]

// This ends 3 to 2 for staying, because the closing takes the wage, and the tablets with it.
pub const wage_lost: List<Question> = [
  :hands_fine, :good_wage, :in_love, :closing, :tremor, :reprieve, :minister_gone, :boats_need_me,
  :papa_covers, :see_the_world, :tablets, :irene_helps, :tablets_dear, :not_good_enough,
]

// This ends 2 to 1 for going, though the observatory is closing and she feels unequal to the post.
pub const going_anyway: List<Question> = [
  :hands_fine, :boats_need_me, :in_love, :tremor, :not_good_enough, :closing, :tablets, :engaged,
  :reprieve, :minister_gone, :good_wage, :bia_wrong, :see_the_world, :lobo_jilted,
]

// This is a tie at 3, so she turns down the wage that would pay for the tablets.
pub const wage_forgone: List<Question> = [
  :not_good_enough, :boats_need_me, :hands_fine, :good_wage, :tremor, :irene_helps, :barograph,
  :tablets, :in_love, :engaged, :tablets_dear, :see_the_world, :bia_wrong, :papa_helped,
]

// This ends 3 to 0 for going, and the wage will pay for the tablets.
pub const wage_taken: List<Question> = [
  :hands_fine, :tremor, :boats_need_me, :see_the_world, :good_wage, :papa_covers, :not_good_enough,
  :irene_helps, :high_rent, :tablets, :tablets_dear, :cottage, :barograph, :papa_helped,
]

// This is a tie at 2, and she never hears what the tablets cost.
pub const price_unheard: List<Question> = [
  :not_good_enough, :in_love, :boats_need_me, :see_the_world, :engaged, :hands_fine, :tremor,
  :nobody_else, :papa_covers, :closing, :running_away, :bia_wrong, :tablets, :always_wanted,
]

// In the town [:courting, :tablets, :atlas], her last question decides the week and whether her
// grief stands.
pub const grieving: List<Question> = [
  :closing, :boats_need_me, :see_the_world, :not_good_enough, :running_away, :hands_fine, :reprieve,
  :minister_gone, :irene_helps, :signed, :in_love, :papa_covers, :engaged,
]

// The last question here may get a second answer.
pub const asking_rui: List<Question> = [
  :see_the_world, :in_love, :boats_need_me, :engaged, :good_wage, :bia_wrong, :hands_fine,
  :nobody_else,
]

// Two of these may, and then two others never open.
pub const asking_for_help: List<Question> = [
  :hands_fine, :tremor, :see_the_world, :tablets, :good_wage, :high_rent, :cottage,
]

// The first six leave four reasons in doubt, and either answer to the last settles them.
pub const asking_whose_dream: List<Question> = [
  :see_the_world, :running_away, :always_wanted, :hands_fine, :mamas_dream, :boats_need_me, :atlas,
]

// In the town [:courting, :signed] this ends 2 to 1 for going, though she should have stayed.
pub const going_wrongly: List<Question> = [
  :hands_fine, :tremor, :closing, :reprieve, :tablets, :see_the_world, :running_away,
  :always_wanted, :mamas_dream, :atlas, :irene_helps, :irene_moving, :courting, :boats_need_me,
]

// In the town [:nobody_else, :cottage, :signed] this ends 2 to 1 for going, and rightly.
pub const going_rightly: List<Question> = [
  :closing, :boats_need_me, :reprieve, :minister_gone, :see_the_world, :signed, :running_away,
  :always_wanted, :mamas_dream, :atlas, :in_love, :irene_helps, :engaged, :nobody_else,
]
