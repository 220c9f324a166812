# Reviews

## 2027-01-08, at 42d59e6

One small bug, in the zoom. I found no wrong verdict, forecast or letter, no panic, and no week lost without warning.

### What I tried

All of it was on the built page, in Chromium. Touch was emulated, and no real phone, screen reader or printer was used.

- A whole week in each of the 42 towns, against a separate model of the rules that shares the story's tables. Every card, the vane, 3,025 forecasts in tips (222 with two outcomes), the forecasts at each door that she visited, each letter's reasons and the pulls a year later agreed with it.
- Doing things twice: double and triple clicks, double taps where a question appears under the finger, Enter held down, and shuffling again or going back to Monday during a shuffle.
- Two tabs: both asking at once, one beginning again during the other's replay, one asking while the other has “Go back to Monday?” open, and returning by Back after the other had played.
- A save that's cut short, and one cleared or damaged during a conversation. Storage that's blocked, and storage that's full and then freed.
- Six small screens from 320 by 256 to 768 by 1024, turning a screen, dark mode, print styles, tips by Tab in a zoomed web, and what a screen reader is given for a question.

### Bugs

**1. The web stays zoomed in if a small tablet is turned during a conversation.** Nothing is lost, and “Show all” puts it right.

- Input: in a new week at 600 by 960, visit Papa and ask “How are your hands, really?” The web zooms to the new card. Turn the screen to 960 by 600, and press “Walk on”.
- Right answer: the whole web shows again, as it does if the screen isn't turned, or at 390 by 800 even if it is. README.md says that a conversation zooms the web to its reason, “and out again when it ends”.
- What it did: the web stayed at 2.2 times, on Papa's card, with 6 of its 11 cards and faces out of the frame. It was still zoomed in during her next conversation, with Mama, and after it.

### For the owner to decide

None of these counts as a bug.

1. **Is a forecast with two outcomes what you want?** The ticket asks for one, but one would sometimes be wrong or give away the town, as README.md explains. After hands_fine, tremor and boats_need_me, the doctor's question on the tremor says “It depends on the answer. The vane might show stay 1, go 3, and she would be leaving. Or it might not move.” So a player can still spend an errand that moves nothing, though they're warned.
2. **Should the sentence on grief have a second wording?** Only three reasons have one, as you asked. A letter can say “I accept the post. I shall sail for Wellington” and then “grief would only follow me aboard”, which reads as a reason for declining. In 20,000 random weeks of my model, 383 of 4,818 acceptances cite that reason. To see it, in the town courting, tablets, atlas, ask closing, boats_need_me, see_the_world, not_good_enough, running_away, hands_fine, reprieve, minister_gone, irene_helps, signed, in_love, papa_covers, engaged, good_wage.

## 2027-01-08, a second review, at 85619c8

Two small bugs, both in how a sentence of the letter lights its card. I found no wrong verdict or letter, no panic, and no lost week. The code hasn't changed since the review above, so its bug and its questions are still open.

### What I tried

It was all on the built page, in Chromium, with touch and high contrast emulated. I left forecasts, two tabs and failing storage to the review above.

- The letter's sentences by mouse, Tab and finger, and by two of those together. Copying it to the browser's clipboard, and being refused. Printing it to a PDF, on one sheet and over two.
- Every scene and dialog by keyboard alone, checking where the focus goes. Dragging and pinching the web from on top of a card.
- All 38 answers on three phone screens. Each new card was wholly in the frame, with nothing over it.
- About 1,300 random presses, keys and reloads. The cards and the vane always agreed with a separate model that shares the story's tables, and only a question or going back to Monday changed the save.
- 23 odd saves, such as a fifteenth errand, four second answers, a second answer as a question, 2 MB of questions and very deep nesting. Each opened or was called unreadable within a second, and none was overwritten.
- Browser type of 20 to 32 pixels, and high contrast.
- Reading the conversations, sentences and passages for one that's false in some town or order. I found none.

### Bugs

Both begin on Friday night, in the town atlas, after hands_fine, boats_need_me, in_love, tremor, not_good_enough, closing, tablets, engaged, reprieve, minister_gone, good_wage, bia_wrong, see_the_world, lobo_jilted. README.md says “Point at a sentence, tap it or reach it with Tab to light its card.”

**1. Tab lights the wrong card, or none, if the mouse is resting on the letter.**

- Input: at 1280 by 720, click the middle of the longer line of “My father’s hands can still do what he asks of them.” Leave the mouse there, and press Tab seven times. The letter scrolls at the sixth.
- Right answer: the sixth Tab reaches “The postmaster scoffs at all the bakery’s news…” and lights “Lobo says that out of spite”. The seventh reaches “Thirty boats put to sea…” and lights “The boats rely on my repairs”. That's what happens with the mouse off the letter.
- What it did: the sixth lit “New tablets could steady it”, and the seventh lit nothing, though the mouse never moved. At 1366 by 650, after a click on “I want to see what is on the other side…”, one Tab lit nothing too.

**2. Tapping the sentence that's already highlighted never lights its card.**

- Input: on a touch screen of 390 by 800, tap “I want to see what is on the other side of all that water.” Tap it again a second later, and then once more.
- Right answer: “I want to see the world” is lit after each tap. Even if the second tap were meant to put it out, the third should light it.
- What it did: the first tap lit the card, the second put it out, and the third did nothing. The sentence stayed highlighted throughout. The card lit again only after a tap on another sentence and then on this one. Scrolling the letter with a finger that starts on another sentence also puts the card out.

### For the owner to decide

This doesn't count as a bug.

1. **Should the page support high contrast?** With forced colors on, pointing at a sentence lights no card that can be seen, the calendar's marks vanish, and the key shows “standing” and “defeated” alike. The cards' statuses can still be told apart, and the errands left are still given in words.
