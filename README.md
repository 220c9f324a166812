# Should Marta Leave Town

Marta has a job offer overseas and five days to answer. You choose her fourteen errands: pick someone who's in, and one question to ask them. Each answer hangs a reason in the web under her weathervane, where it may defeat or rescue others. There are 32 questions, so no week has time for them all. Six of them may confirm what she feared, and which ones do depends on the town. Each question has a forecast of where it would leave the vane, at the door and in its face's tip.

Click a card to see why it stands or doesn't, or a face in the web to go to that person. “Her reasons” lists the cards in ordinary type. On Friday night she writes her letter. Move the mouse onto a sentence, tap it or reach it with Tab to highlight it and light its card. You can then copy it, print it, watch the same week again in a shuffled order, or see her a year later. The week is saved in the browser.

It's written in Stet, whose pages are experimental. This one has been tried only in Chromium.

    stet run --watch    # serves it, with Node 22.15 or later
    stet test           # checks the code and runs its tests, and with --scripts those in test/
    stet prove          # proves its claims
    stet release        # writes the site to site/dist

## The rules

The proofs are about what the rules work out. None reaches what the page draws, so that's only tested, for every rule below.

**A reason stands only when every objection to it has been defeated.** It's proved, whichever of the 40 reasons she holds, that a reason stands exactly when all the objections that she has heard to it are defeated, and is defeated exactly when one of them stands. Working that out is proved to end.

**Unresolved circles remain doubts.** It's proved that if each reason in a group is objected to from within it, and nothing that stands objects from outside, then all of them are in doubt.

Both proofs take the web as given. That the story's web has each of its 43 objections, and no other, is tested against a second list in reasons.tests, so a change to the story has to be made in both.

**The wage stands only if the closing is unheard or defeated.** That's proved, and so is the same of the work. The closing objects to those two motives, and not to seeing the world, so she can still go.

**She goes only if going outweighs staying.** It's proved that each side's pull is the sum of its standing motives, by the weights below, and that she goes exactly when going weighs more. So she never leaves without a standing motive to go, and never gives one up when no motive to stay stands.

**The same reasons give the same decision in any order.** That's proved for the decision, for how far she leans, for each reason's status, and for the letter's text, word for word.

**Her letter never relies on a defeated reason.** The letter's outline is proved. It has all the reasons that stand and no others, and none of them objects to another. It has her decision, and whether that was a tie. The motives that she follows come first, and those that she gives up come last. Turning the outline into words is only tested: a letter of each kind is read back in full, and each sentence has to have a few key words of its reason. No check can say that a sentence means what its reason does.

**Her sentences fit her answer.** Four reasons have a second wording, and the rest read the same whichever way she answers. If she accepts, the closing adds that she's coming for as long as it lasts, “I'm not good enough” adds that she means to try, and she knows that grief “will follow” her, where otherwise it “would only follow”. If she declines, and has heard what the tablets cost, she says that the wage would have paid for them. The proof covers just a few phrases. In a letter that declines, no reason's sentence has “coming”, “mean to try” or “will follow”. In one that accepts, none has “would have paid”, and only the two on her rent have “would” at all. It's also proved that once she has heard their price, she cites the tablets only if the wage stands. That each second wording is used when it should be is only tested, on 4,096 sets of reasons.

**A week is fourteen conversations.** It's proved that a week has no more than that, and that until then there's always a question that she can ask. Each asks a question that's new to her, which is about a motive or else tests a reason that she holds. She can ask any such question of someone who's in, and of someone who's out only if nobody who's in has one. The list for each door has just the questions that she can ask there. What's judged is just her first two reasons and those that she has heard. The hours, who's out in each, who tells what, and that each reason has its own conversation and card are only tested.

**Each week has a town,** in which one, two or three of six questions get a second answer in place of the usual one. It's proved that a drawn town has that many, that a new town differs from the last, that the same town again is the same, and that no errand changes it. It's only tested that each of the 41 towns is as likely as the others, and that a reload and a second tab keep the town.

**In one town, a question always gets the same answer.** That's proved, for any two weeks there, and so is that she never holds both of its answers. Which six they are, who gives them, and that nothing objects to a second answer or follows from it, are only tested.

**Nothing gives away an answer that she hasn't heard.** It's proved that two weeks with the same answers in the same order have the same reasons, questions, people to be found and faces to follow, whatever their towns. It's also proved that the same answers give the same decision and letter in any town and any order. No proof stops the page from looking up an answer early. That it looks the same in two towns is only tested, just before each of the six questions and on one letter, and so is that the shuffle replays her real answers. The save names the town in plain text, so a player who opens the browser's storage can read it.

**A forecast is never wrong.** It's proved that once she has asked, the two pulls and her decision are as forecast. Where a forecast gives two outcomes, one of them comes true. The words for one outcome are proved too: they give both pulls if either would change, and her decision only if that would change. The words for two outcomes are only tested. In case another tab has changed the week, the forecast is checked again at every question.

**A forecast doesn't give away the town.** If she could get either of a question's two answers, and they would leave the vane in different places, it gives both outcomes: “It depends on the answer. The vane might not move. Or it might show stay 1, go 6.” It's proved that weeks with the same answers have the same forecasts, word for word, that only the six questions ever have two outcomes, and that those two differ. That each outcome could really happen in some town that fits what she has heard is only tested.

**Looking is free.** A forecast uses no errand, and changes neither the vane nor the saved week. The compiler checks that working one out changes nothing. That going to a door is free is only tested, by opening each door on Monday morning.

**“A year later” judges all that the town could have told her.** It's proved that there's no such judgment until her fourteen errands are over, and that it follows the usual rules. It's proved to count just her first two reasons and the town's answer to every question that could be asked there. It's proved that the ending says “would have answered the same” exactly when she would have, and that a tie stays. In all 42 towns it's tested that each motive holds or falls as the story has it, that none is in doubt, and that each passage is two or three sentences with key words that fit its town and the answer that she sent.

**A save is read only if it could have been played in its town,** with each question open and its person to be found at that hour. That's checked whenever a save is read. It's tested that a save from before there were towns opens in the one with no second answers. That town is proved never to be drawn.

**An errand isn't taken back by accident.** It's proved that the week begins again only after “Go back to Monday?” has been answered with that choice. The compiler checks that just three things write the save: beginning again, asking a question, and saving a first week's town. Both checks rest on Stet's experimental model of a page. That the dialog reports the button that was pressed, and what those three write, are only tested, as are reloading, a second tab and a damaged save.

**The page explains itself truly.** It's proved that a card's two lists have just the reasons that she holds against it, and those that it objects to. It's proved that each topic in “Her reasons” has just those that she holds on it. It's proved that the changes listed after a conversation include every reason whose status changed, and the new reason if it doesn't stand, each with its right status. The wording is only tested, and so is that a conversation's changes go from just before its answer to just after.

**While the letter shows, a card is lit exactly when its sentence is highlighted,** and that's the last sentence chosen by a tap, the keyboard or moving the mouse onto it. Scrolling chooses nothing. When the mouse moves off the sentence that it chose, the one that has the focus, if any, is chosen again. A tap on the signature puts the light out. This is only tested, with drawn mixes of those steps in four windows.

**High contrast shows what the page points at.** With forced colors on, the chosen sentence is highlighted and its card is ringed. The key's samples are plain, struck through or dashed, like their cards. The calendar's marks are filled when spent, tall when current and hollow when to come. A replay's two lines are broad and thin, in the chart and in its key. This is only tested, by a script that compares pictures in Chromium's light and dark high contrast. The scenery, the vane and the threads keep their own colors.

Only working out which reasons stand is proved to end and never to crash. The other proofs hold whenever the code finishes.

Tests read back the cards, the threads, the vane, the forecasts at the doors and in the tips, the letter, the replay and “A year later”. One checks that forecasts fit a phone. Another tries fifty shapes of window, and checks that nothing covers a card, and that “Her reasons” doesn't cover the vane. Others Tab through a zoomed web, read the page with its print styles on, and change the motion setting. Only the script on high contrast sees colors, and no test sees animations or sheets of paper, so these were only tried by hand: that the printed letter is dark on white, is whole while it's still appearing and runs over several sheets, and that Tab works while the web is gliding. The scenery has no check.

## What the brief left open

- Six reasons are *motives*. For staying, her father weighs 3, Rui 2 and the boats 1. For going, the work weighs 3, the world 2 and the wage 1. A motive counts only while it stands, so a doubt counts for nothing.
- She goes if going outweighs staying. On a tie she stays, and her letter says that it was a tie.
- The letter leaves out her doubts too. The page lists them below it, with the defeated reasons.
- An errand can't be skipped or taken back, though the whole week can be begun again.
- Most people are out at one hour of the day. If nobody who's in has anything to tell her, she can go and find the others.
- The order of her errands affects which questions she gets to ask, but never what she makes of the answers.
- A face in the web is about her next errand, even while she's still in a conversation.
- A forecast with two outcomes gives the usual answer's first. Once she has heard three second answers, no town has a fourth, so every forecast has one outcome.
- If another tab has changed the week, and a question's forecast with it, before this one has heard, then pressing that question spends no errand. The tab catches up and goes back to the street.
- A mouse that stirs within the sentence that it was already on doesn't take the choice back from Tab. If scrolling has brought another sentence under it, its next move chooses that one. A click counts as a tap, and a pen as a mouse.
- On a small screen, a conversation zooms the web to its reason, and shows all of it when it ends, even if the screen has been turned. One that didn't zoom it leaves the player's zoom alone. Both are only tested.
- When the keyboard brings the focus to a card or a face that isn't wholly in the frame, the web pans to put it in the middle, or as near as its edges allow, at the same magnification. Escape from a card's dialog counts, since it gives the focus back to the card.
- Nothing but those two moves the player's zoom.
- A doubt makes the vane tremble. With reduced motion it points straight where she leans, and it follows that setting as soon as it changes.
- While the letter is showing, paper gets all of it and nothing else, even if a dialog is open over it. At any other time, which includes a replay, the page prints as it is.
- A second answer hangs in the place of the usual one, where its question's face was.
- “Her reasons” is at the foot of the story, or in the corner of the sky on an upright screen. It lists what the web shows, so during a replay it has only what has been heard again. Closing a card that it opened goes back to the list.
- A year later, the tablets stand only if the wage does. So a Marta who stayed may be told that her father would have managed, on tablets that the wage would have bought.
- “The same town again” keeps an older save in the town with no second answers. The question opens with the focus on “Keep this week”.
- A save has only the town and the questions that she asked, so an older one is judged by today's web.
- A save that can't be read gives a new week, and the page says so. That week and its town replace the save at her first question, and not before.

## The code

It's all in site/src.

| Part | Files |
|-|-|
| The rules | argument, fairness, mind, week, forecast, letter |
| The story | reasons, town, script, wording, epilogue |
| What the views work out | changes, explain, layout, swallow |
| The state | game, pointing |
| The views | app, and the rest |

The page uses Stet's look, icons, dialog, toasts, tooltips and extra/zoomable. Four parts that might have fitted were left. extra/tree_view can't show circles, or a reason that objects to two others. extra/panes would add a divider between the story and the web, which zooming makes needless. widgets/menus would hide what are only three buttons. dialog.confirm has two answers, and going back to Monday needs three, so that's a plain AlertDialog.
