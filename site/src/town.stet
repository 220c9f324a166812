// Whom Marta can visit, when they're to be found, what each of them knows, and how towns differ.
import ./reasons { Question, Reason, question_of, second_answer, second_answers }
import ./timetable { Hour }

pub table Person | title: Str     | role: Str                 | away: Hour? | excuse: Str {
  papa           | "Papa"         | "her father"              | :afternoon  | "Asleep in his chair"
  irene          | "Dona Irene"   | "the neighbor"            | :morning    | "At early Mass"
  doctor         | "Dr. Sequeira" | "the doctor"              | :evening    | "Out on her rounds"
  rui            | "Rui"          | "the ferryman"            | :morning    | "Across the river"
  bia            | "Bia"          | "her oldest friend"       | :evening    | "In bed. She bakes at four"
  lobo           | "Senhor Lobo"  | "the postmaster"          | :afternoon  | "At lunch, at length"
  mama           | "Mama"         | "a stone on the headland" | none        | ""
}

pub fn Person.is_in(self, hour: Hour) -> Bool { @away != hour }

// Who tells her a reason. Both answers to a question come from the one whom she asks.
pub table teller(reason: Reason) -> Person {
  :papa_needs_me or :hands_fine or :papa_covers or :only_polished => :papa
  :courting or :house_sold                                   => :papa
  :irene_helps or :lobo_jilted or :high_rent or :mamas_dream => :irene
  :tremor or :not_good_enough or :minister_gone or :running_away => :doctor
  :tablets or :nothing_steadies                              => :doctor
  :in_love or :boats_need_me or :married_men or :papa_helped => :rui
  :nobody_else or :given_word                                => :rui
  :engaged or :irene_muddled or :tablets_dear or :good_wage  => :bia
  :atlas or :mamas_pencil                                    => :bia
  :bia_wrong or :irene_moving or :barograph or :real_work    => :lobo
  :closing or :reprieve                                      => :lobo
  :cottage or :no_house or :signed or :nothing_written       => :lobo
  :see_the_world or :always_wanted                           => :mama
}

// The questions whose answer depends on the town.
const uncertain: List<Question> = second_answers.map(question_of)

const most_second_answers = 3

// A town is given by the questions that get their second answer there. They're kept in one order,
// so that a town can't be written in two ways.
pub type Town = List<Question>
  where it.size <= most_second_answers and it == uncertain.filter(one => it.has(one))

pub fn answer_in(town: Town, question: Question) -> Reason {
  claim question_of(result) == question_of(question)
  claim (result != question) == town.has(question)

  if town.has(question) and second_answer(question) is some(second) { second } else { question }
}

// A question's second answer, unless she has already heard as many as a town has room for.
pub fn second_to_fear(question: Question, heard: [Reason]) -> Reason? {
  claim if result is some(second) { second_answer(question) == second }

  // It misses no answer that's still to come, in any town that could have told her these.
  claim every town: Town {
    if town.has(question)
        and not heard.has(answer_in(town, question))
        and (every it in heard { it.is_question() or town.has(question_of(it)) }) {
      result == answer_in(town, question)
    }
  }

  confirmed = second_answers.count(it => heard.has(it))
  if confirmed < most_second_answers { second_answer(question) } else { none }
}

// The towns that can be drawn, which are all those that have a second answer.
const towns: List<Town> = list_towns()

fn list_towns() -> List<Town> {
  var choices: List<List<Question>> = [[]]
  for question in uncertain { choices += choices.map(it => it + [question]) }

  choices.filter(it => not it.is_empty()).filter_map(it => Town.of(it))
}

// A draw is among all the towns, or all but the last, and this many lots are even for both.
pub const lots: Int = towns.size * (towns.size - 1)

// Draws any town but the last. For a first week, that's the one with no second answers.
pub fn draw(lot: Size, last: Town = []) -> Town {
  claim result != last and 1 <= result.size <= 3

  others = towns.filter(it => it != last)
  others[lot % others.size]
}
