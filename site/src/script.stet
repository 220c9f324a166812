// What's said in each conversation.
import ./reasons { Reason }
import ./town { Person }

pub data Conversation { question: Text, scene: Text, answer: Text }

pub fn Conversation.new(question: Str, scene: Str, answer: Str) -> Conversation {
  Conversation { question, scene, answer }
}

pub table doorstep(person: Person) -> Str {
  :papa   => "He is in the forge, tapping a kettle that needs no tapping. He made the swallow on the roof the year she was born."
  :irene  => "She is at the garden wall before Marta can knock, holding a colander of beans as an alibi."
  :doctor => "The surgery smells of iodine and oranges. The doctor caps her pen. “You aren’t ill. Sit down anyway.”"
  :rui    => "The ferry is tied up at the quay. Rui sees her coming, and coils a rope that he has already coiled."
  :bia    => "Bia clears a flour sack for her to sit on, and puts something warm in her hand. “Eat. Then talk.”"
  :lobo   => "He has the town’s only telephone, and reads its postcards as a public service. The shutter rattles up."
  :mama   => "The path climbs through gorse to the cemetery. Mama has been here since February, and is still the best listener in town."
}

// The conversation in which she gets this answer. Both answers to a question begin with its words.
pub fn conversation(answer: Reason) -> Conversation {
  match answer {
    :in_love => Conversation(
      "Would you notice if I went?",
      "Rui studies the river for so long that she thinks he hasn’t heard.",
      "“You cross every Sunday and come straight back. There’s nothing on the other side, Marta. I have never once charged you, and you have never once asked why.”",
    )
    :engaged => Conversation(
      "What do people say about Rui?",
      "Bia stops kneading, which she didn’t do for the earthquake.",
      "“Oh, love. I thought you knew. He was seen coming out of the jeweler’s in Viana with a little box. They say it’s a girl from the cannery.”",
    )
    :bia_wrong => Conversation(
      "Is Bia right about Rui and the ring?",
      "Senhor Lobo brings his stamp down harder than the envelope deserves.",
      "“That bakery has announced four engagements, two wars and my own death. Whatever she tells you of other people’s hearts, believe the opposite.”",
    )
    :lobo_jilted => Conversation(
      "Why is Lobo so hard on Bia?",
      "Dona Irene looks left, looks right, and sets down the beans.",
      "“He asked her to marry him at the sardine festival, and she laughed. He’d call her a liar if she said that bread was made of flour.”",
    )
    :irene_muddled => Conversation(
      "Did you really turn down Senhor Lobo?",
      "Bia laughs until she has to hold on to the oven.",
      "“That was his brother! Irene never could tell them apart.” Which would settle it, if Bia can be believed. Lobo says she can’t. And Irene says that Lobo…",
    )
    :nobody_else => Conversation(
      "Rui, are you engaged?",
      "He drops the rope in the river, and they both watch it go.",
      "“The little box? That was my mother’s ring. I had it cleaned. In case.” He has gone red to the ears. “There’s no girl. There’s no other girl.”",
    )
    :given_word => Conversation(
      "Rui, are you engaged?",
      "He goes on coiling the rope until there’s none left to coil.",
      "“Since Easter. Her name is Lurdes, and Bia has it right, for once. I waited six years of Sundays for you to ask me something, Marta, and I never thought it would be that. I’ve given my word.”",
    )
    :papa_needs_me => Conversation(
      "Who would look after you?",
      "On Sunday at supper, Papa spilled his soup and blamed the spoon.",
      "He is seventy-four, and since February there have been only the two of them.",
    )
    :irene_helps => Conversation(
      "Could you keep an eye on Papa?",
      "Dona Irene is offended that it took so long to be asked.",
      "“I already cook for four, out of habit. I can hear him cough through the wall. Child, I’d be in and out of that kitchen so often he would beg you to come home.”",
    )
    :irene_moving => Conversation(
      "Any news from Dona Irene’s side of the wall?",
      "He couldn’t possibly say. He turns a form around on the counter, and gazes at the ceiling.",
      "It’s a change of address, dated last month: from the spring, all of Dona Irene’s letters are to go to her daughter’s, two hundred kilometers inland.",
    )
    :courting => Conversation(
      "Did you know that Irene is moving?",
      "Papa turns the kettle over and addresses the bottom of it.",
      "“Was moving. I went round on Saturday about a gutter, and I happened to mention marriage. Not until the year is out, mind. She’s unpacking. Close your mouth, Marta.”",
    )
    :house_sold => Conversation(
      "Did you know that Irene is moving?",
      "Papa gives the kettle one tap too many, and looks at the dent.",
      "“She’s sold it. To a dentist from Braga, beans and all. I witnessed the deed. She still offers to look in on me, and she means it, too. She keeps forgetting that she won’t be here.”",
    )
    :hands_fine => Conversation(
      "How are your hands, really?",
      "He takes a scrap of tin and the small shears, and in a minute hands her a sardine, with scales.",
      "“Does that look like a man who needs a nurse? I was feeding myself for forty years before you were thought of.”",
    )
    :tremor => Conversation(
      "Papa says his hands are fine. Are they?",
      "The doctor peels an orange in one piece before she answers.",
      "“He said I could tell you if you asked. He made you the sardine? He can do that on a good morning. Left alone, in two years he won’t manage a button, let alone a barometer.”",
    )
    :tablets => Conversation(
      "Is there nothing to be done for the tremor?",
      "She digs a foreign journal out from under the cat.",
      "“There is something new. It’s no cure, but I have seen a man of eighty thread a needle on it. It could give him ten steady years.”",
    )
    :nothing_steadies => Conversation(
      "Is there nothing to be done for the tremor?",
      "She looks at a foreign journal, and leaves it where it is, under the cat.",
      "“I have written to Lisbon, and to a man in Zurich. There are things for some kinds of tremor, but not for his kind. Buy him shirts without buttons, and don’t let him see you do it.”",
    )
    :tablets_dear => Conversation(
      "Help me work out what the tablets would cost.",
      "Bia does the sum in the flour on the table, wipes it out, and does it again.",
      "“That’s more every month than you and your father make in two. Nobody earns that here. You’d need a foreign wage, and all of it to spare.”",
    )
    :boats_need_me => Conversation(
      "Would the fleet manage without me?",
      "He nods at the thirty boats in the harbor. Each has a barometer with her initials inside the lid.",
      "“In October the sky was blue, and your needles said stay in, so they stayed in. Up the coast they went out. You remember the funerals.”",
    )
    :papa_covers => Conversation(
      "Could you take over the boats’ barometers?",
      "He is already looking round the forge for where the bench would go.",
      "“Who taught you to solder? Thirty glasses, twice a year. It would be a holiday from kettles.”",
    )
    :good_wage => Conversation(
      "What does this wage come to in our money?",
      "Bia reads the figure, converts it into loaves, and sits down.",
      "“Every month? Marta, you could send half of it home and still have butter. You could pay for anything your father ever needs.”",
    )
    :high_rent => Conversation(
      "Didn’t your nephew try Wellington?",
      "She fetches his letters, which she keeps in the soup tureen.",
      "“A fine wage, he had. And one damp room that took nearly all of it. Three years, and what he sent his mother was a tea towel.”",
    )
    :cottage => Conversation(
      "Ring Wellington. Where would I live?",
      "It takes four operators. Dr. Halloran’s voice arrives as if from the bottom of a well.",
      "“Rent? No, no! There’s a cottage with the post. Green door. It’s tied down with cables, but one gets used to that.”",
    )
    :no_house => Conversation(
      "Ring Wellington. Where would I live?",
      "It takes four operators, and then Dr. Halloran is silent at eleven escudos a minute.",
      "“Ah. We did have a cottage, but it blew away. You would have to take a room in town like the rest of us. I shan’t pretend that it leaves much over.”",
    )
    :married_men => Conversation(
      "What do the sailors say about government cottages?",
      "Rui asked the mate of a wool ship, and looks as if he wishes he hadn’t.",
      "“It’s in their regulations. Staff houses go to married men, unless a minister signs otherwise. I didn’t go looking for bad news. I want you to know that.”",
    )
    :real_work => Conversation(
      "Is there anything for me?",
      "The letter came on Saturday, with a bird on the stamp that can’t fly.",
      "“The Wellington Weather Observatory offers you the post of Instrument Maker, with a workshop of your own. Kindly reply by Friday night’s mail.”",
    )
    :closing => Conversation(
      "Is there anything in the papers about the observatory?",
      "He has the cutting ready. He has had it ready since Saturday.",
      "“Economies. Observatory to close within the year, whatever ministers may say to the contrary.” He has underlined it, with a ruler.",
    )
    :reprieve => Conversation(
      "Ring Wellington. Are they closing?",
      "The line howls. It may be the distance, or it may be the weather there.",
      "“Newspapers!” shouts Dr. Halloran. “The minister gave me his word!” So the paper says not to trust the minister, and the minister says not to trust the paper.",
    )
    :minister_gone => Conversation(
      "You get the foreign news. Is that minister any good?",
      "The doctor listens to the shortwave when she can’t sleep, which is always.",
      "“He was. He resigned on Sunday, over something to do with sheep. I shouldn’t think the next one feels bound by his conversation.”",
    )
    :signed => Conversation(
      "Wire Wellington. What did the minister put in writing?",
      "The answer comes within the hour. Senhor Lobo stands up to read it.",
      "“MINISTER SIGNED ALL BEFORE LEAVING STOP FUNDS TEN YEARS STOP POST AND WHATEVER GOES WITH IT IN NAME OF MISS M VARELA STOP BRING A COAT”",
    )
    :nothing_written => Conversation(
      "Wire Wellington. What did the minister put in writing?",
      "The answer comes within the hour. Senhor Lobo takes off his cap to read it.",
      "“HAVE SEARCHED ALL DRAWERS STOP NOTHING IN WRITING STOP HE SAID IT AT A LUNCH STOP OFFER STANDS WHILE WE DO”",
    )
    :not_good_enough => Conversation(
      "You studied abroad. Would I manage?",
      "The doctor has never learned to sweeten anything.",
      "“They will all have degrees, and you left school at fourteen. They’ll be polite about it. I had the degree, and I cried in a linen cupboard for a year.”",
    )
    :barograph => Conversation(
      "Ring Wellington. Why did they choose me?",
      "Senhor Lobo withdraws to a distance from which he can still hear.",
      "“We had forty-one barographs sent in, with the names covered. We ran them for a month. Yours was the only one that caught our own standard in a mistake.”",
    )
    :papa_helped => Conversation(
      "Do you remember the week I built the barograph?",
      "He remembers. From the late ferry, one can see straight into her workshop.",
      "“You worked till midnight. And then your father came down and sat over it till three, every night, with the lamp turned low. I thought you knew.”",
    )
    :only_polished => Conversation(
      "What did you do to my barograph?",
      "He is quiet for a while. Then he takes a rag from his apron and shows it to her.",
      "“I opened it meaning to put it right, and there was nothing to put right. I didn’t even understand it all. So I polished the case. I wanted to have done something.”",
    )
    :see_the_world => Conversation(
      "What’s out there, Mama?",
      "A steamer is going over the edge of the sea: hull, then funnel, then smoke.",
      "Marta finds that she has stood up on the cemetery wall, to keep it in sight a little longer.",
    )
    :running_away => Conversation(
      "Why can’t I stop watching the ships?",
      "The doctor takes her pulse, to give them both something to look at.",
      "“Your mother died in February, and you applied in March. I see a good deal of that. People go a very long way, and find that it has been packed with their things.”",
    )
    :always_wanted => Conversation(
      "Am I only running away from you?",
      "She pulls a few weeds, and remembers a suitcase made from a biscuit tin.",
      "She was six. She got as far as the quay. Mama sat beside her until dark, waiting for a ship to China, and never said that there wasn’t one.",
    )
    :mamas_dream => Conversation(
      "Was I always wild to travel?",
      "Dona Irene shells a whole pod before she answers.",
      "“Your mother was. Who do you think packed that biscuit tin?” So perhaps Marta caught the longing from Mama. Or perhaps Mama only saw it in her, and helped.",
    )
    :atlas => Conversation(
      "Was it my dream, or my mother’s?",
      "Bia pulls their old school atlas from under the short leg of the table.",
      "A pencil line runs from Porto Manso right off the bottom of the page. Beside it, in round letters: MY WAY. SECRET. DO NOT TELL MAMA.",
    )
    :mamas_pencil => Conversation(
      "Was it my dream, or my mother’s?",
      "Bia pulls their old school atlas from under the short leg of the table. It was secondhand even then.",
      "A pencil line runs from Porto Manso right off the bottom of the page. Beside it is SOMEDAY, in the hand that labeled all their jam, and a date eleven years before Marta was born.",
    )
  }
}
