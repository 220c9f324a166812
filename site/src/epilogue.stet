// The words of “A year later”. `whole` is what she'd think if she had heard all that the town
// could tell, and `sent` is the answer that she really sent.
import ./argument { Status }
import ./mind { Mind, weight_for }
import ./reasons { Side, Topic }

pub fn thought(friday: Status?) -> Str {
  if friday is some(status) { status.word } else { "never thought of" }
}

pub fn judgment(whole: Mind, sent: Side) -> Str {
  spec would_go = weight_for(:go, whole.verdict) > weight_for(:stay, whole.verdict)
  claim result.contains("would have answered the same") == (would_go == (sent == :go))
  claim result.contains("would have stayed") == not would_go

  match (whole.decision(), sent) {
    (:go, :go) => "Knowing everything, she would have answered the same. She would have gone."
    (:stay, :stay) => "Knowing everything, she would have answered the same. She would have stayed."
    (:go, :stay) => "Knowing everything, she would have answered differently. She would have gone."
    (:stay, :go) =>
      "Knowing everything, she would have answered differently. She would have stayed."
  }
}

// She may have asked nothing about a topic, so no passage counts on her having heard anything.
pub fn passage(topic: Topic, whole: Mind, sent: Side) -> Text {
  has_held = whole.stands(topic.motive)
  match topic {
    :rui => rui(has_held, sent)
    :father => "{neighbor(whole)} {hands(whole, sent)} {father(has_held, sent)}"
    :boats => boats(has_held, sent)
    :money => "{terms(whole.stands(:no_house), whole.stands(:closing))} {wage(has_held, sent)}"
    :work => work(has_held, sent)
    :world => world(has_held, sent)
  }
}

table rui(has_held: Bool, sent: Side) -> Str {
  true  | :go   => "Rui had a ring ready for her, and it’s still in its little box. He writes to Wellington by every mail, mostly about the river. She has the letters by heart."
  true  | :stay => "Rui had a ring ready for her. She stayed, and one Sunday she asked him why he had never charged her, and the ferry missed the quay. They are to be married at the sardine festival."
  false | :go   => "Rui married Lurdes from the cannery in June. The news reached Wellington with a slice of Bia’s cake, six weeks stale. Marta cried, and ate it, and was glad of the ocean."
  false | :stay => "Rui married Lurdes from the cannery in June. Marta had stayed, and heard the bells from her bench. She still crosses on Sundays, and now she pays her fare."
}

fn neighbor(whole: Mind) -> Str {
  if whole.stands(:courting) {
    "Papa married Dona Irene in the spring, and hasn’t been allowed near a draft since."
  } else {
    "Dona Irene went inland in the spring, and the dentist who bought her house keeps his shutters closed."
  }
}

// The tablets stand only by the wage, which a Marta who stayed doesn't have.
fn hands(whole: Mind, sent: Side) -> Str {
  if whole.stands(:nothing_steadies) {
    return "Nothing could be done for Papa’s hands, and he has given up buttons."
  }

  match (whole.stands(:tablets), sent) {
    (true, :go) => "Marta’s wage buys the new tablets, and Papa can thread a needle."
    (true, :stay) =>
      "Papa goes without the new tablets, which the wage that Marta turned down would have bought."
    (false, :go) =>
      "There are tablets for Papa’s hands, but Marta has never had enough to send for them."
    (false, :stay) => "There are tablets for Papa’s hands, but neither the shop nor the post could have paid for them."
  }
}

table father(has_held: Bool, sent: Side) -> Str {
  true  | :go   => "His letters to Wellington say that he’s managing, in writing that she can hardly read."
  true  | :stay => "It’s as well that she stayed, for there’s nobody else to hold the spoon."
  false | :go   => "He sends word to Wellington that she isn’t to think of hurrying home."
  false | :stay => "She stayed, but he would have managed without her, and he tells her so."
}

table boats(has_held: Bool, sent: Side) -> Str {
  true  | :go   => "Papa’s hands weren’t up to thirty barometers, and after she sailed nobody else tried. In October the needles said fair, and the fleet came home with two boats under tow. Nobody drowned, and nobody will tell her how near it was."
  true  | :stay => "Papa’s hands would never have been up to thirty barometers. She stayed and kept them honest, and in October they said to tie up on a blue morning. There are still thirty boats."
  false | :go   => "After she sailed, Papa took over the barometers, steady on the tablets that she pays for. He scratches his initials under hers. The fleet hasn’t lost so much as an oar."
  false | :stay => "She stayed, and the thirty barometers are as honest as ever. But on the tablets that her wage would have bought, Papa could have kept them just as well. She thinks of that twice a year."
}

table terms(lacks_house: Bool, has_closed: Bool) -> Str {
  false | false => "The wage was all that was promised, and so was the cottage with the green door."
  true  | false => "No house came with the post, and one damp room costs nearly all that it pays."
  false | true  => "The cottage was kept for a married man, and the wage stopped when the observatory did."
  true  | true  => "No house came with the post, and the wage stopped when the observatory did."
}

table wage(has_held: Bool, sent: Side) -> Str {
  true  | :go   => "Half of her pay leaves Wellington on the first of every month, and she still has butter."
  true  | :stay => "She stayed, and both went to a man from Dundee. Bia still works out the difference, in loaves."
  false | :go   => "All that she has managed to send home from Wellington is a tea towel."
  false | :stay => "She stayed, and the shop makes what it always made, which has turned out to be no worse."
}

table work(has_held: Bool, sent: Side) -> Str {
  true  | :go   => "The observatory is safe for ten years, and she has a bench by the window in Wellington. She has built a wind gauge that the wind can’t break. The men with degrees come to ask her things."
  true  | :stay => "The observatory is safe for ten years, and she would have been the best maker that it ever had. She stayed, and mends what other people built. There’s a drawing of a wind gauge under her blotter."
  false | :go   => "Nothing was in writing, and the observatory closed seven months after she sailed. She had built one instrument, which is in a crate. Now she mends alarm clocks at the back of a shop in Wellington."
  false | :stay => "Nothing was in writing, and the observatory closed within the year. Senhor Lobo brought her the cutting, underlined. She had stayed, and so still has a bench, which is more than Dr. Halloran does."
}

table world(has_held: Bool, sent: Side) -> Str {
  true  | :go   => "It was her own wish, and had been since she was six. She was on deck for every port on the way to Wellington. Bia has sent her their school atlas, and she has inked in the route."
  true  | :stay => "It was her own wish, and it hasn’t worn off. She stayed, and she knows the hour of every steamer that passes the headland. There’s a smooth place on the cemetery wall."
  false | :go   => "It was Mama’s dream, and Marta carried it all the way to Wellington. When she unpacked, the grief was on top. She has found a headland there, but it has nobody on it to talk to."
  false | :stay => "It was Mama’s dream, and it wore off with the mourning. Marta stayed, and has planted thrift on the grave. When a steamer goes by she looks up, and then goes on weeding."
}
