# The Dog Who Says No

Raise a guide dog to follow directions and also to refuse them. Then hand her over to Amara, whose navigation app keeps recommending the lake.

It's a web page written in Stet, and drawn on a 2D canvas. Stet's pages are experimental, and this one has been tried only in Chromium.

    stet run --watch    # serves the page, and needs Node 22.15 or later
    stet test           # needs Chromium too
    stet prove

## How to play

- **Practice.** Lay out up to eight stops from puddles, open water, curbs and branches. Set their sizes, add ducks, and pick a short or a tall partner. At each stop she goes ahead or refuses, and you praise her (P), correct her (C) or say nothing (N). She believes you even when you're wrong.
- **Her mind.** See what she'd do in every practice scene, and why. You can erase a lesson here.
- **Graduation.** Watch her guide Amara past ten scenes that she has never met. She passes with no missed hazard and at most one needless refusal, and gets honors with neither. Honors can be won with six lessons. She walks by the lessons that she set off with, whatever another tab does meanwhile.

Her lessons, name and coat are kept in the browser. A layout, a walk or a report lasts only until a reload. Click her name to change it, or to start over.

## How she thinks

She notices water and its depth, a drop and its height, anything overhead along with her partner's height, and ducks. The three lessons that a scene most resembles vote on it, each with a pull of 1 / (difference + 1)². If the vote is tied, she stops. So a dog who has met only the lake balks at puddles, one who has guided only Pip forgets that Theo is tall, and one whose lake had ducks blames the ducks.

She arrives with one lesson, which is to go ahead on a clear path, and her last lesson can't be erased. A new lesson replaces any older one about the same scene.

She never sees what's really dangerous. That's water over 15 cm deep, a drop of over 25 cm, or under 5 cm of room above her partner's head.

## The rules that it keeps

| Rule | Proved | Only tested |
|-|-|-|
| Every choice comes from her stored lessons. | A decision's reasons are her three closest lessons, or all of them if she has fewer. Her choice has at least as much pull as the other, and one of those lessons calls for it. In the very scene that a lesson is about, she does what it says. | What makes two scenes alike, the exact pull of a lesson that isn't a match, and the breaking of ties. |
| The player can see which lessons decided it. | A walk has one decision for each stop that it has reached, and moving on or answering her never changes an earlier one. | That the page shows those lessons and their shares, which are each rounded. |
| Inspecting a decision never teaches her. | On every screen, she's taught only the lesson that answering a waiting choice gave, and then she's no longer waiting. Nothing else saves, apart from erasing lessons and changing her name or coat. | That only Praise and Correct answer her, that each of those saves stores just what it should, and that the chart, the reports and graduation leave her save as it was. |
| The report counts the two mistakes apart. | Missed hazards are her go-aheads at hazards, and needless refusals are her refusals of safe scenes. With the right calls, they add up to all her decisions. Which counts pass is proved too. | That the page shows those counts, and the right verdict. |
| A trainer always steps in before harm. | Whatever she was taught, no decision's outcome is to walk through a hazard. The trainer steps in just when she goes ahead at one. Anything at or below head height is a hazard, and so is water or a drop of 40 cm or more. | The exact limits, and that the animation keeps everyone out of the hazard. |

It's also proved that a hazard never looks exactly like something safe to her, and that starting over erases her lessons only after a yes. The proofs about the whole page rest on Stet's experimental model of vars and handlers.

NaviGator can speak aloud, if you turn that on. A test checks that the walk goes on while it's on, but nobody has listened to it.

## The code

- site/src/rules has the rules and their claims, with no vars or views. Start with decision.stet.
- site/src/art draws the picture. There, staging.stet says where everyone stands.
- site/src has the screens, and kennel.stet keeps the dog.

The page uses Stet's look, icons, tabs, dialog, shortcuts, sortable and data_table. It leaves out toasts, since every result is shown in place, and tooltips, since the browser's own do for its two icon buttons. The chart in Her mind isn't a data_table, because it's five scales of buttons that share no columns.
