# The Dog Who Says No

Raise a guide dog to follow directions and also to refuse them. Then hand her over to Amara, whose navigation app keeps recommending the lake.

It's a web page written in Stet, and drawn on a 2D canvas. Stet's pages are experimental, and this one has been tried only in Chromium.

    stet run --watch    # serves the page, and needs Node 22.15 or later
    stet test           # needs Chromium too
    stet prove

## How to play

- **Practice.** Lay out up to eight stops from puddles, open water, curbs and branches. Set their sizes, add ducks, and pick a short or a tall partner. At each stop she goes ahead or refuses, and you praise her (P), correct her (C) or say nothing (N). She believes you even when you're wrong.
- **Her mind.** See what she'd do in every practice scene, and why. You can erase a lesson here, and undo that. Green, amber and red are for outcomes, so on every screen a lesson's OK is blue and its No is purple. The trainer's notes list her bad habits, each with a scene to practice.
- **Graduation.** Watch her guide Amara past ten scenes that she has never met. She passes with no missed hazard and at most one needless refusal, and gets honors with neither. Honors can be won with six lessons. A dog who gets every practice scene right may still be surprised here, so the trainer never promises a pass. She walks by the lessons that she set off with, whatever another tab does meanwhile. "Practice her mistakes" lays out the school's nearest matches for the scenes that she got wrong, as far as they fit. NaviGator can speak aloud if you turn that on, and falls silent when you leave this screen.
- **At work.** A graduate guides Amara, Wen (149 cm) and Otis (198 cm) in turn, on days that are numbered from 1 and never run out. You watch a day as you do Graduation, and the other screens are closed until it ends.

Everything fits a window that's 320 px wide, whatever her name. Only a walk has a finish banner.

## Her working life

- **The diploma.** Finishing Graduation with a pass or honors earns it, and she can't work without it. A pass can rise to honors, and no later walk lowers it.
- **A day's route** depends only on its number, and no two of the first 100 are alike. It has four hazards and four safe stops in mixed order, and both sets have water, a drop and something overhead. Two to four have ducks, and at least four are within 15 cm of a hazard's limit. She can tell each from every practice scene.
- **Every day can be won.** The school's nearest matches for a stop are all hazards if it's one, and all safe if it isn't. Pip stands in for Wen, and Theo for the others. A dog who has been taught the right thing in all 132 practice scenes makes no mistake on any day.
- **A day is walked once.** Its whole result is saved as she sets off, and if it can't be saved she stays home, with all her lessons. She walks by the lessons that she set off with, whatever another tab does meanwhile. That tab gives nothing away before she gets there, while another tab, or a reload, shows the result and offers the next day.
- **Her record** has each day that she has begun exactly once, newest first, and totals the three counts apart. The latest 20 reopen as reports, with the lessons and shares that decided them then. Neither a day's counts nor its reasons ever change. "Practice her mistakes" uses that day's stand-in, and leaves the day in the record. Working, or looking at her record, never changes her lessons.
- **The gold harness.** A good day has no missed hazard and at most one needless refusal. Three in a row earn the harness, which she wears on every screen from the end of that walk. That day's report has the celebration, whenever it's opened.
- **Going solo.** Every day after the one that earned the harness is solo, however badly it goes, and its heading says so. A day is solo just when she had the harness as she set off, and stays so for its whole walk and whenever it's reopened. The trainer waves them off, nobody walks behind them, and he's waiting just past the banner at the end. It changes none of her choices, counts or reasons.
- **The trainer still steps in before harm.** If she goes ahead at a hazard on a solo day, he runs back from up ahead to block the way, and then runs on again. That's the only time that he's at a stop.
- **Only Start over takes these away.** The new puppy inherits none of them, even from a walk that's still going on in another tab. Such a walk plays out and shows its report, but saves nothing.

## What's kept, and what can be lost

Her lessons, name, coat, diploma and record are kept in the browser. Click her name to change it, or to start over.

- **Forget has an undo.** The notebook names the erased lesson's scene, and Undo puts it back in its old place and saves it. Only the latest Forget can be undone, and only once. The offer survives looking around, changing screens, and changing her name or coat. It ends on a reload, on starting over in this tab, or when her lessons change in any other way, in this tab or another.
- **A save that can't be read is announced.** Every screen says "Your saved dog couldn't be read, so this is a new puppy." until the new puppy has been saved, which happens at the first change to her lessons, name or coat. Her diploma and record are part of that one save. The old text is then set aside as "dog.unread", which the page never offers back.
- **A layout, a walk or a report lasts only until a reload,** though a working day stays in her record. Without asking, "Surprise her" replaces the layout, and "Practice her mistakes" also ends any practice walk and closes its own report. Start over takes all three along with her lessons, her diploma and her working days, and its question says so.
- **The browser sets two limits.** Its 5 MB hold about 80,000 days. And it has no lock on them, so if two tabs save within a few milliseconds, one change may be lost.

## How she thinks

She notices water and its depth, a drop and its height, anything overhead along with her partner's height, and ducks. The three lessons that a scene most resembles vote on it, each with a pull of 1 / (difference + 1)². If the vote is tied, she stops. So a dog who has met only the lake balks at puddles, one who has guided only Pip forgets that Theo is tall, and one whose lake had ducks blames the ducks.

She arrives with one lesson, which is to go ahead on a clear path, and her last lesson can't be erased. A new lesson replaces any older one about the same scene.

She never sees what's really dangerous. That's water over 15 cm deep, a drop of over 25 cm, or under 5 cm of room above her partner's head.

## The rules that it keeps

### Every choice comes from her stored lessons
- **Proved.** A decision's reasons are her three closest lessons, closest first, or all of them if she has fewer. Where two are equally close and there's room for one, it's the newer. Each pulls by the formula above, rounded down to a billionth, toward the choice that she was praised for or away from the one that she was corrected for. The greater pull wins, and on a tie she stops. In the very scene that a lesson is about, she does what it says. Deciding never calls the test for a hazard.
- **Proved.** She tells two scenes apart just when they differ in shape, size or ducks, or in her partner under something overhead. So a hazard never looks exactly like something safe. Between scenes that differ only in size, each centimeter counts the same.
- **Proved.** A walk decides each stop by the lessons that it's handed. Skipping to the report ends the walk, and decides every remaining stop in that way.
- **Only tested.** How much water, an edge, a branch, her partner's height and ducks weigh against each other. That each screen hands over her stored lessons, and the scenes that were laid out.

### Praise and correction teach her
- **Proved.** Praising or correcting a waiting choice makes the lesson of that scene, that choice and that answer, and passes it to `Memory.teach`. That puts it first, and removes only a lesson about the same scene. She can be answered just once at each stop.
- **Only tested.** That each button and key gives its own answer, and that saying nothing teaches nothing. That the changed lessons reach the browser's storage, since the proofs can't follow a save. The same goes for erasing, for starting over, and for keeping her lessons when her name or coat changes.

### The player can see which lessons decided it
- **Proved.** A walk has one decision for each stop that it has reached, and nothing that it does later changes one. A share of the vote is worked out to the nearest percent.
- **Only tested.** That the page shows the right decision's lessons and shares, on a walk, in a report and in the chart.

### Inspecting a decision never teaches her
- **Proved, for every screen.** She's taught only the lesson that answering a waiting choice gave. Only the three buttons under a practice walk, and the handler of their keys, can answer her. Only a lesson's Forget button calls `Memory.forget`, only the notebook's offer of Undo calls `Memory.undo`, and starting over needs a yes. Nothing else saves, apart from changing her name or coat, finishing Graduation and setting off to work. `Memory.forget` removes just that lesson, unless it's her last.
- **Only tested.** That those buttons act only when they're pressed, and not when they're pointed at or focused. That the keys do nothing on another screen, in a dialog or by being held down, and that a Forget button passes its own row's lesson. That those other saves leave her lessons alone.

### Undo brings back just the lesson that was erased
- **Proved.** If her lessons are as a Forget left them, `Memory.undo` makes them exactly what they were before it, in the same order. Otherwise it changes nothing. Either way she loses no lesson, and gains none but the erased one.
- **Only tested.** That Undo is given the latest Forget, and that its result is saved. When the offer shows and ends, and which scene it names.

### The report counts the two mistakes apart
- **Proved.** Missed hazards are her go-aheads at hazards, and needless refusals are her refusals of safe scenes. With the right calls, they add up to all her decisions. Which counts earn each of the four grades is proved too, and so is that a dog who passes refused every hazard on the walk.
- **Only tested.** That the page shows those counts, and each grade's verdict, diploma and cap.

### A trainer always steps in before harm
- **Proved.** A hazard is just what the limits above say. Whatever she was taught, no decision's outcome is to walk through one, and the trainer steps in just when she goes ahead at one. After a second of her waiting there, he stands between her and it. At no moment is the dog, her partner or the trainer placed in the hazard of the stop that they're at. He also goes round anything overhead that's too low for him, though her partner fits under it. All of this holds on a solo day too.
- **Only tested.** That the picture draws people where they're placed, and scenes at their true depths and heights. The tests read a few points of it. They find the top of each person's head within 3 cm of their height, and the trainer's cap below a 180 cm branch as he walks under it.

### Every day can be won
- **Proved, for every day.** Its eight stops are all with one handler, and have the hazards, the water, drops and things overhead, the ducks and the close calls that are given above. She can tell each from every practice scene, and any of those that would teach her the wrong thing is further off than its nearest match. A dog whose lessons are the right ones for all the practice scenes, in any order, makes no mistake at any of them.
- **Only tested.** That the proofs' practice scenes are the school's 132, and that drawing a route never runs out of stops, both of which are tried in full. Whose turn it is, which sizes suit each kind, that the order is mixed, and that the first 100 days differ. NaviGator's lines.

### Her record keeps each day as it was
- **Proved.** `Career.work` adds one day just when she has a diploma. That day has the next number's route, decided by the lessons that it's handed, and the counts of those decisions. Neither it nor `Career.graduate` alters or drops an earlier day's counts, alters its decisions while they're kept, or lowers her diploma. Just the latest 20 days keep theirs. A pass or honors earns the diploma, unless the walk belonged to an earlier puppy. On every screen, only the Set off button calls `Career.work`, only the end of Graduation awards a diploma, and only Start over begins the next puppy's career, which is empty.
- **Proved.** Her run is the number of good days since her last bad one. The harness comes with the first three in a row, and later days can't take it away.
- **Only tested.** That these reach the browser's storage and come back, and that her other saves leave them alone. That two tabs take different days, that a day which can't be saved is taken back and isn't begun, and that Graduation remembers which puppy set off. That the walk which you watch or skip is the one that was saved, though another tab changes her lessons, and that it gives nothing away. The table, its totals, the reopened reports, and the harness in the picture.

### She goes solo once she has the harness
- **Proved.** `Career.is_solo` says yes of a day just when three good days in a row came before it. That's just when she had the harness as she set off, and neither that day nor any later one changes the answer. The day that `Career.work` records depends only on its number and her lessons, so going solo changes no choice, count or reason in it.
- **Proved.** At no moment of a solo walk is the trainer placed behind her or her handler. Unless she has missed the hazard at the stop that they're at, he has no place in the picture before the last stop, and from there he stands at one spot up ahead. Every solo walk ends with him on that spot.
- **Only tested.** That the headings, the briefing and the picture are told which days are solo, and that a walk stays solo when another tab starts over. That the spot is just past the banner, and in view at 320 px. His wave, and which way he faces.

### Working never changes her lessons
- **Proved.** Nothing at work calls `Memory.teach`, `Memory.forget` or `Memory.undo`, by the claims on inspecting above. `Pupil.set_off`, which adds the day, alters only her career.
- **Only tested.** That she really keeps her lessons, since the code that saves a day, or takes back one that couldn't be saved, could replace them without those calls. The tests compare them after a day, after a day that couldn't be saved, after Graduation, and after looking at her record.

### Where the proofs stop
The proofs about the whole page rest on Stet's experimental model of vars and handlers, and no proof says what a view shows. The rules that she has at least one lesson, and no two about the same scene, are proved of every change. For a save that's read back they're checked at run time, and one that breaks them counts as unreadable. So does one with days but no diploma, or without decisions for its latest days.

It's proved that each of the trainer's notes has a scene that she gets wrong, and that he has none just when she gets every practice scene right. Which habit he blames is only tested, and so are the list of practice scenes, the rehearsal of her mistakes, the graduation route and the planner.

The notice of an unreadable save, the fit at 320 px, the gap between her "No." and Wen's height label, and the finish banner are only tested. So are the lessons' colors, which the tests look up in the style sheets, since they can't read pixels outside a canvas.

No test can hear the browser's own speech, and nobody has listened to it. The tests listen to a stand-in for it, which falls silent on every way out of Graduation, and check that the walk goes on with the real one.

## The code

- site/src/rules has the rules and their claims, with no vars or views. Start with decision.stet. For her working life, workday.stet draws the routes, winning.stet proves that they can be won, and career.stet has her diploma, her record and which days are solo.
- site/src/art draws the picture. There, staging.stet says where everyone stands.
- site/src has the screens, and kennel.stet keeps the dog and the latest Forget.

The page uses Stet's look, icons, tabs, dialog, shortcuts, sortable and data_table. It leaves out toasts, since every result is shown in place, the offer of Undo belongs in the notebook, and the notice of an unreadable save mustn't be dismissed. It leaves out tooltips, since the browser's own do for its two icon buttons. The chart in Her mind isn't a data_table, because it's five scales of buttons that share no columns.
