# Should Marta Leave Town

Marta has a job offer overseas and five days to answer. You choose her fourteen errands: pick someone who's in, and one question to ask them. Each answer hangs a reason in the web under her weathervane, where it may defeat or rescue others. There are 32 questions, so no week has time for them all.

Click a card to see why it stands or doesn't, or a face in the web to go to that person. On Friday night she writes her letter, and you can then watch the same week again in a shuffled order. The week is saved in the browser.

It's written in Stet, whose pages are experimental. This one has been tried only in Chromium.

    stet run --watch    # serves it, with Node 22.15 or later
    stet test           # checks the code and runs its tests
    stet prove          # proves its claims
    stet release        # writes the site to site/dist

## The rules

**A reason stands only when every objection to it has been defeated.** It's proved, for any web, that a reason stands exactly when all the objections that she has heard to it are defeated, and is defeated exactly when one of them stands. Working that out is proved to end.

**Unresolved circles remain doubts.** It's proved that if each reason in a group is objected to from within it, and nothing that stands objects from outside, then all of them are in doubt.

**The same reasons give the same decision in any order.** That's proved for the decision, for how far she leans, and for each reason's status. That the letter is the same word for word is only tested.

**Her letter never relies on a defeated reason.** It's proved that its paragraphs cite all the reasons that stand and no others, that none of them objects to another, and that it carries her decision. Turning those reasons into sentences is only tested, and no check can say that a sentence means what its reason does.

It's also proved that a week has at most fourteen conversations, and that each brings a reason that's new to her, which is a motive or else answers one that she holds.

All the rest is only tested: the adding up of weights, who's in at which hour, that a week can always be finished, saving, and all that the page draws, including the web and the vane.

## What the brief left open

- Six reasons are *motives*, three to stay and three to go, and on each side they weigh 3, 2 and 1. A motive counts only while it stands, so a doubt counts for nothing.
- She goes if going outweighs staying. On a tie she stays, and her letter says that it was a tie.
- The letter leaves out her doubts too. The page lists them below it, with the defeated reasons.
- An errand can't be skipped or taken back, though the whole week can be begun again.
- Most people are out at one hour of the day. If nobody who's in has anything to tell her, she can go and find the others.
- The order of her errands affects which questions she gets to ask, but never what she makes of the answers.
- A save that can't be read gives a new week.

## The code

It's all in site/src.

| Part | Files |
|-|-|
| The rules | argument, fairness, mind, week, letter |
| The story | reasons, town, script, wording |
| What the views work out | changes, explain, layout, swallow |
| The state | game |
| The views | app, and the rest |

The page uses Stet's look, icons, dialog, toasts, tooltips and extra/zoomable. Three parts that might have fitted were left. extra/tree_view can't show circles, or a reason that objects to two others. extra/panes would add a divider between the story and the web, which zooming makes needless. widgets/menus would hide what are only two buttons.
