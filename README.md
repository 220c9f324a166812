# Should Marta Leave Town

Marta has a job offer overseas and five days to answer. You choose whom she visits and what she asks. Each answer hangs a reason in the web under her weathervane, where it may defeat or rescue others. On Friday night she makes up her own mind, and writes a letter from the reasons that still stand.

## Starting it

The game is a web page, written in Stet. Stet's pages are experimental, and this one has been tried only in Chromium. You need Stet, and Node 22.15 or later. Run this in the project's folder, and open the address that it prints.

    stet run --watch

## How to play

Marta has fourteen errands. For each, pick someone who's in, and one question to ask them. There are 32 questions, so no week has time for them all. A forecast under each tells you where it would leave the vane.

She begins with one reason on each side, and the vane shows stay 3, go 3. These first two errands go the same way in any town.

1. Visit Papa, and ask “How are your hands, really?” She hears “Papa’s hands are fine”, which defeats “Papa needs me here”. The vane shows stay 0, go 3.
2. Press “Walk on”, visit Dr. Sequeira, and ask “Papa says his hands are fine. Are they?” She hears “The tremor will get worse”. That defeats “Papa’s hands are fine”, and so rescues “Papa needs me here”. The vane is back at stay 3, go 3.

Click a card in the web to see why it stands or doesn't. A face in the web is a question that has occurred to her. Its tip has the forecast, and a click takes her to that door. You can zoom and drag the web, and “Her reasons” lists its cards in ordinary type.

On Friday night, choose a sentence of her letter to light its card. You can copy the letter, print it, watch the same week in a shuffled order, or see her a year later. The week is saved in the browser, and “Back to Monday” begins it again.

## The rules

Each rule is listed under how it's checked: **proved** for every case, or **only tested** on some. The proofs are about what the rules work out. That the page draws it truly is always only tested.

### How she decides

Six of the 40 reasons are *motives*. The others matter only by defeating or rescuing them.

| Weight | For staying | For going |
|-|-|-|
| 3 | Her father | The work |
| 2 | Rui | The world |
| 1 | The boats | The wage |

**Proved**

- Each side's pull is the weight of its standing motives, so a doubt counts for nothing.
- She goes exactly when going outweighs staying. On a tie, she stays. So she never leaves without a standing motive to go, and never gives one up when no motive to stay stands.
- A reason stands exactly when every objection that she has heard to it is defeated, and is defeated exactly when one of them stands.
- A circle of objections remains in doubt, unless something that stands objects to it from outside.
- The work and the wage stand only if the observatory's closing is unheard or defeated.
- The same answers give the same statuses, lean, decision and letter, word for word, in any order and any town. The order affects only which questions she gets to ask.

**Only tested**

- The web has the story's 43 objections, and no other. The closing doesn't object to seeing the world, so she can still go.

### Errands

**Proved**

- A week is fourteen conversations, and until it's over there's always a question to ask.
- She can ask someone who's in any question that's new to her, if it's about a motive or tests a reason that she holds. Each door lists just those that she can ask there.
- She can go and find someone who's out only if nobody who's in has anything to tell her.
- She holds just her first two reasons and the answers that she has heard.
- A conversation lists every reason whose status changed, and the new one if it doesn't stand, each with its status. A card lists just its objections and its targets among the reasons that she holds, and “Her reasons” lists each of those under its topic.

**Only tested**

- Most people are out at one hour of the day. Each reason has its own teller, conversation and card.
- A conversation's changes go from just before its answer to just after.
- A face is about her next errand, even while she's still in a conversation.

### Towns

Six questions have a second answer, which confirms a fear. Which of them get it depends on the town.

**Proved**

- A drawn town has one, two or three second answers. A new town differs from the last, “The same town again” keeps it, and no errand changes it.
- In one town a question always gets the same answer, so she never holds both.
- Two weeks with the same answers in the same order have the same questions, people to be found, faces and forecasts, whatever their towns.

**Only tested**

- Each of the 41 towns is as likely as the others.
- A second answer comes from the same person as the usual one, and hangs in its place. Nothing objects to it or follows from it.
- The page gives away no answer that she hasn't heard, as tried before each of the six questions and on one letter. The save does name the town, in plain text.
- The shuffle replays the answers that she really got.

### Forecasts

**Proved**

- Once she has asked, the pulls and her decision are as forecast. If there were two outcomes, one of them comes true. This is checked again at every question, in case another tab has changed the week.
- Only the six questions ever have two outcomes, and those two differ.
- A single outcome gives both pulls if either would change, and her decision only if that would.

**Only tested**

- There are two outcomes just when she could still get either answer, and it matters which. After three second answers, she can't get a fourth.
- The usual answer's outcome comes first: “It depends on the answer. The vane might not move. Or it might show stay 1, go 6.”
- Going to a door and reading its forecasts uses no errand, and changes neither the vane nor the save.

### Her letter

**Proved**

- Its outline has her decision, whether that was a tie, and all the reasons that stand and no others. None of them objects to another. The motives that she follows come first, and those that she gives up come last.
- If she declines, no reason's sentence has “coming”, “mean to try” or “will follow”. If she accepts, none has “would have paid”, and only the two on her rent have “would” at all.
- Once she has heard the price of the tablets, she cites them only if the wage stands.

**Only tested**

- The words follow the outline, and say so if it was a tie. Her doubts and defeated reasons are listed below the letter.
- Just four reasons have a second wording. If she accepts, she's coming for as long as the observatory lasts, she means to try though she isn't good enough, and grief “will follow” her where it otherwise “would only follow”. If she declines, and has heard what the tablets cost, she says that the wage would have paid for them.
- While the letter is showing, paper gets all of it and nothing else, even with a dialog open. At any other time, a replay included, the page prints as it is.

### A year later

**Proved**

- It comes only when her errands are over. It judges, by the usual rules, her first two reasons and the town's answer to every question that could be asked there.
- It says that she “would have answered the same” exactly when she would have.

**Only tested**

- Each motive holds or falls as the story has it, and none is in doubt. Each gets two or three sentences that fit the town and the answer that she sent.
- The tablets stand only if the wage does. So a Marta who stayed may be told that her father would have managed, on tablets that the wage would have bought.

### Saving and beginning again

**Proved,** on Stet's experimental model of a page

- The week begins again only after “Go back to Monday?” has been answered with that choice.
- The compiler checks that only beginning again, asking a question and keeping a first week's town write the save.

**Only tested**

- An errand can't be skipped or taken back. “Go back to Monday?” reports the button that was pressed, and opens with the focus on “Keep this week”.
- A reload and a second tab keep the week and its town. If a tab is behind, and its question's forecast has changed, pressing it spends no errand. The tab catches up and goes back to the street.
- A save has only the town and her questions, so an older one is judged by today's web. One from before there were towns opens in the town with no second answers, which is never drawn, and which “The same town again” keeps.
- A save is read only if it could have been played in its town, which is checked at every reading. Otherwise the page says so and gives a new week, which replaces the save at her first question.

### The screen

**Only tested**

- While the letter shows, a card is lit exactly when its sentence is highlighted. That's the last one chosen by a tap, a click, the keyboard or moving the mouse onto it. A tap on the signature puts the light out.
- When the mouse moves off the sentence that it chose, the one that has the focus, if any, is chosen again. A mouse that stirs within its sentence doesn't take the choice back from Tab. Scrolling chooses nothing, though the mouse's next move chooses the sentence that has come under it.
- On a small screen, a conversation zooms the web to its reason, and shows all of it when it ends, even if the screen has been turned. One that didn't zoom leaves the player's zoom alone.
- When the keyboard reaches a card or a face that isn't wholly in the frame, the web pans it toward the middle, at the same magnification. Only this and a conversation move the player's zoom.
- Nothing covers a card, and forecasts fit a phone. “Her reasons” is at the foot of the story, or on an upright screen in the corner of the sky, clear of the vane. It lists what the web shows, even during a replay, and closing a card that it opened goes back to the list.
- A doubt makes the vane tremble. With reduced motion it points straight where she leans, from the moment that the setting changes.
- In high contrast, the chosen sentence is highlighted and its card is ringed. The key's samples are plain, struck through or dashed, like their cards. The calendar's marks are filled when spent, tall when current and hollow when to come. A replay's lines are broad and thin, in the chart and in its key.

**Neither proved nor tested**

- A pen counts as a mouse. Escape from a card's dialog counts as the keyboard reaching that card.
- In high contrast, the scenery, the vane and the threads keep their own colors.

### Where the checks stop

Only working out which reasons stand is proved to end and never to crash. The other proofs hold whenever the code finishes. The story's prose is tested mostly by key words, and no check can say that a sentence means what its reason does. The scenery has no check.

No test sees animations or sheets of paper. It was only tried by hand that Tab works while the web is gliding, and that the printed letter is dark on white, is whole while it's still appearing, and runs over several sheets.

## The code

    stet test --scripts    # runs the tests, and the scripts in test/, which need Chromium
    stet prove             # proves the claims
    stet release           # writes the site to site/dist

The code is all in site/src, where a view's styles are beside it. site/style.css has the page's frame and what the views share.

| Part | Files |
|-|-|
| The rules | argument, fairness, mind, timetable, forecast, letter, and week with its parts begin_again, hindsight and week_proofs |
| The story | reasons, town, script, wording, epilogue |
| What the views work out | changes, explain, layout, swallow |
| The state | game, pointing |
| The views | app, and the rest |

A rule's tests are in the .tests file that's named for it, whether or not they open the page. Five have no .stet file: printing, saving, second_answers, two_tabs and window_shapes. Shared steps are in playing.tests, and shared weeks and towns in sample_weeks.tests. The scripts test high contrast and a refused clipboard.

Claims and tests keep their own copies of the story's facts, so that a slip in the code is caught. To change an objection, for instance, change both reasons.stet and reasons.tests.

The page uses Stet's look, icons, dialog, toasts, tooltips and extra/zoomable. Four parts that might have fitted were left. extra/tree_view can't show circles, or a reason that objects to two others. extra/panes would add a divider between the story and the web, which zooming makes needless. widgets/menus would hide what are only three buttons. dialog.confirm has two answers, and going back to Monday needs three, so that's a plain AlertDialog.
