# Reviews

## 2027-01-08, at 42d59e6

One small bug, in the zoom. I found no wrong verdict, forecast or letter, no panic, and no week lost without warning.

### What I tried

All of it was on the built page, in Chromium. Touch was emulated, and no real phone, screen reader or printer was used.

- A whole week in each of the 42 towns, against a separate model of the rules that shares the story's tables. Every card, the vane, 3,025 forecasts in tips (222 with two outcomes), the forecasts at each door that she visited, each letter's reasons and the pulls a year later agreed with it.
- Doing things twice: double and triple clicks, double taps where a question appears under the finger, Enter held down, and shuffling again or going back to Monday during a shuffle.
- Two tabs: both asking at once, one beginning again during the other's replay, one asking while the other has “Go back to Monday?” open, and returning by Back after the other had played.
- A save that's cut short, and one cleared or damaged during a conversation. Storage that's blocked, and storage that's full and then freed.
- Six small screens from 320 by 256 to 768 by 1024, turning a screen, dark mode, print styles, tips by Tab in a zoomed web, and what a screen reader is given for a question.

### Bugs

**1. The web stays zoomed in if a small tablet is turned during a conversation.** Nothing is lost, and “Show all” puts it right.

- Input: in a new week at 600 by 960, visit Papa and ask “How are your hands, really?” The web zooms to the new card. Turn the screen to 960 by 600, and press “Walk on”.
- Right answer: the whole web shows again, as it does if the screen isn't turned, or at 390 by 800 even if it is. README.md says that a conversation zooms the web to its reason, “and out again when it ends”.
- What it did: the web stayed at 2.2 times, on Papa's card, with 6 of its 11 cards and faces out of the frame. It was still zoomed in during her next conversation, with Mama, and after it.

### For the owner to decide

None of these counts as a bug.

1. **Is a forecast with two outcomes what you want?** The ticket asks for one, but one would sometimes be wrong or give away the town, as README.md explains. After hands_fine, tremor and boats_need_me, the doctor's question on the tremor says “It depends on the answer. The vane might show stay 1, go 3, and she would be leaving. Or it might not move.” So a player can still spend an errand that moves nothing, though they're warned.
2. **Should the sentence on grief have a second wording?** Only three reasons have one, as you asked. A letter can say “I accept the post. I shall sail for Wellington” and then “grief would only follow me aboard”, which reads as a reason for declining. In 20,000 random weeks of my model, 383 of 4,818 acceptances cite that reason. To see it, in the town courting, tablets, atlas, ask closing, boats_need_me, see_the_world, not_good_enough, running_away, hands_fine, reprieve, minister_gone, irene_helps, signed, in_love, papa_covers, engaged, good_wage.
