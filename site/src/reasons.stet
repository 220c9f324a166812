// Every reason that Marta can come to hold, and which of them object to which.
import json { Json }
import ./argument { Objection }

pub type Side = stay | go

// Each topic has one motive, which pulls on her with the topic's weight for as long as it stands.
// All the other reasons matter only through the motives that they defeat or rescue.
pub table Topic | side: Side | weight: u8 | motive: Reason {
  rui           | :stay      | 2          | :in_love
  father        | :stay      | 3          | :papa_needs_me
  boats         | :stay      | 1          | :boats_need_me
  money         | :go        | 1          | :good_wage
  work          | :go        | 3          | :real_work
  world         | :go        | 2          | :see_the_world
}

pub table heading(topic: Topic) -> Str {
  :rui    => "Rui"
  :father => "Her father"
  :boats  => "The boats"
  :money  => "The wage"
  :work   => "The work"
  :world  => "The world"
}

// Every reason but a motive is raised against another, and objects to it. Marta has to hold that
// one before she can ask a question that tests it.
pub table Reason   | topic: Topic | raised_against: Reason? | label: Str {
  in_love          | :rui         | none                    | "I may be in love with Rui"
  engaged          | :rui         | :in_love                | "They say Rui is engaged"
  bia_wrong        | :rui         | :engaged                | "Bia’s gossip is never right"
  lobo_jilted      | :rui         | :bia_wrong              | "Lobo says that out of spite"
  irene_muddled    | :rui         | :lobo_jilted            | "Irene has the wrong Lobo"
  nobody_else      | :rui         | :engaged                | "There is nobody else"
  given_word       | :rui         | :in_love                | "Rui has given his word"
  papa_needs_me    | :father      | none                    | "Papa needs me here"
  irene_helps      | :father      | :papa_needs_me          | "Irene can look in on him"
  irene_moving     | :father      | :irene_helps            | "Irene is moving inland"
  courting         | :father      | :irene_moving           | "She is staying to marry Papa"
  house_sold       | :father      | :irene_helps            | "Irene has sold the house"
  hands_fine       | :father      | :papa_needs_me          | "Papa’s hands are fine"
  tremor           | :father      | :hands_fine             | "The tremor will get worse"
  tablets          | :father      | :tremor                 | "New tablets could steady it"
  nothing_steadies | :father      | :hands_fine             | "Nothing can steady his hands"
  tablets_dear     | :father      | :tablets                | "We could never afford them"
  boats_need_me    | :boats       | none                    | "The boats rely on my repairs"
  papa_covers      | :boats       | :boats_need_me          | "Papa can mind the shop"
  good_wage        | :money       | none                    | "I could send money home"
  high_rent        | :money       | :good_wage              | "Rent would eat the wage"
  cottage          | :money       | :high_rent              | "The post has a free cottage"
  no_house         | :money       | :good_wage              | "No house comes with the post"
  married_men      | :money       | :cottage                | "It’s for married men only"
  real_work        | :work        | none                    | "This could be my life’s work"
  closing          | :work        | :real_work              | "The observatory is closing"
  reprieve         | :work        | :closing                | "The minister will keep it open"
  minister_gone    | :work        | :reprieve               | "His promise left office with him"
  signed           | :work        | :minister_gone          | "It’s all signed, in my name"
  nothing_written  | :work        | :reprieve               | "Nothing was put in writing"
  not_good_enough  | :work        | :real_work              | "I’m not good enough"
  barograph        | :work        | :not_good_enough        | "My test piece beat forty others"
  papa_helped      | :work        | :barograph              | "Papa fixed it in secret"
  only_polished    | :work        | :papa_helped            | "He only polished the case"
  see_the_world    | :world       | none                    | "I want to see the world"
  running_away     | :world       | :see_the_world          | "I’m just running from grief"
  always_wanted    | :world       | :running_away           | "I have always wanted this"
  mamas_dream      | :world       | :always_wanted          | "It was Mama’s dream, not mine"
  atlas            | :world       | :mamas_dream            | "The pencil in the atlas is mine"
  mamas_pencil     | :world       | :always_wanted          | "The pencil in the atlas is Mama’s"
}

pub Reason is Json

// A question goes by the name of its usual answer, in the code and in saves. So this is only
// another name for Reason, for where the asking is meant and not what she's told. The compiler
// doesn't keep the two apart, and it's the week that refuses a second answer as a question.
pub type Question = Reason

// These further objections close circles, break one, and tie topics to each other.
const crossings: List<Objection<Reason>> = [
  Objection { from: :bia_wrong, to: :irene_muddled },
  Objection { from: :closing, to: :reprieve },
  Objection { from: :always_wanted, to: :mamas_dream },
  Objection { from: :tremor, to: :papa_covers },
  Objection { from: :good_wage, to: :tablets_dear },
  Objection { from: :closing, to: :good_wage },
  Objection { from: :signed, to: :closing },
  Objection { from: :signed, to: :married_men },
  Objection { from: :given_word, to: :bia_wrong },
]

pub const objections: List<Objection<Reason>> =
  Reason.all.filter_map(from => from.raised_against.map(to => Objection { from, to })) + crossings

// The question that brings out an answer. Each row is a second answer, which confirms a fear, and
// which some towns give in place of the usual one.
pub table question_of(answer: Reason) -> Question {
  :given_word       => :nobody_else
  :house_sold       => :courting
  :nothing_steadies => :tablets
  :no_house         => :cottage
  :nothing_written  => :signed
  :mamas_pencil     => :atlas
  else              => answer
}

// Every reason but a second answer has a question of its own name.
pub fn Reason.is_question(self) -> Bool { question_of(self) == self }

pub const second_answers: List<Reason> = Reason.all.filter(it => not it.is_question())

pub fn second_answer(question: Question) -> Reason? {
  second_answers.first_where(it => question_of(it) == question)
}

pub fn Reason.is_motive(self) -> Bool { @raised_against is none }
