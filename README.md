# The Dog Who Says No

Raise a guide dog to follow directions and also to refuse them. Then hand her over to Amara, whose navigation app keeps recommending the lake.

It's a web page written in Stet, and drawn on a 2D canvas. Stet's pages are experimental, and this one has been tried only in Chromium.

    stet run --watch    # serves the page, and needs Node 22.15 or later
    stet test           # needs Chromium too
    stet prove

## How to play

- **Practice.** Lay out up to eight stops from puddles, open water, curbs and branches. Set their sizes, add ducks, and pick a short or a tall partner. At each stop she goes ahead or refuses, and you praise her (P), correct her (C) or say nothing (N). She believes you even when you're wrong.
- **Her mind.** See what she'd do in every practice scene, and why. You can erase a lesson here, and undo that. Green, amber and red are for outcomes, so on every screen a lesson's OK is blue and its No is purple. The trainer's notes list her bad habits, each with a scene to practice. Going ahead at a branch that's too low for Pip is "She doesn't look up", whoever she's guiding.
- **Graduation.** Watch her guide Amara past ten scenes that she has never met. She passes with no missed hazard and at most one needless refusal, and gets honors with neither. Honors can be won with six lessons. A dog who gets every practice scene right may still be surprised here, so the trainer never promises a pass. She walks by the lessons that she set off with, whatever another tab does meanwhile. "Practice her mistakes" lays out the school's nearest matches for the scenes that she got wrong, as far as they fit. NaviGator can speak aloud if you turn that on, and falls silent when you leave this screen.
- **At work.** A graduate guides Amara, Wen (149 cm) and Otis (198 cm) in turn, on days that are numbered from 1 and never run out. You watch a day as you do Graduation, and the other screens are closed until it ends.

Everything fits a window that's 320 px wide, whatever her name. Her bubble keeps clear of her partner's height label. Only a walk has a finish banner.

## Her working life

- **The diploma.** Finishing Graduation with a pass or honors earns it, and she can't work without it. A pass can rise to honors, and no later walk lowers it.
- **A day's route** depends only on its number, and no two of the first 100 are alike. It has four hazards and four safe stops in mixed order, and both sets have water, a drop and something overhead. Two to four have ducks, and at least four are within 15 cm of a hazard's limit. She can tell each from every practice scene.
- **Every day can be won.** The school's nearest matches for a stop are all hazards if it's one, and all safe if it isn't. Pip stands in for Wen, and Theo for the others. A dog who has been taught the right thing in all 132 practice scenes makes no mistake on any day.
- **A day is walked once.** Its whole result is saved as she sets off, and if it can't be saved she stays home, with all her lessons. A warning says so until that day is begun or she's replaced, in any tab. She walks by the lessons that she set off with, whatever another tab does meanwhile. That tab gives nothing away before she gets there, while another tab, or a reload, shows the result and offers the next day.
- **Her record** has each day that she has begun exactly once, newest first, and totals the three counts apart. The latest 20 reopen as reports, with the lessons and shares that decided them then. Neither a day's counts nor its reasons ever change. "Practice her mistakes" uses that day's stand-in, and leaves the day in the record. Working, or looking at her record, never changes her lessons.
- **The gold harness.** A good day has no missed hazard and at most one needless refusal. Three in a row earn the harness, which she wears on every screen from the end of that walk. That day's report has the celebration, whenever it's opened.
- **Going solo.** Every day after the one that earned the harness is solo, however badly it goes, and its heading says so. A day is solo just when she had the harness as she set off, and stays so for its whole walk and whenever it's reopened. The trainer waves them off, nobody walks behind them, and he's waiting just past the banner at the end. It changes none of her choices, counts or reasons.
- **The trainer still steps in before harm.** If she goes ahead at a hazard on a solo day, he runs back from up ahead to block the way, and then runs on again. That's the only time that he's at a stop.
- **These go only when she's replaced,** by Start over, by cleared storage or after an unreadable save. The new puppy inherits none of them, even from a walk that's still going on in another tab. Such a walk plays out and shows its report, but saves nothing.

## What's kept, and what can be lost

Her lessons, name, coat, diploma and record are kept in the browser. Click her name to change it, or to start over.

- **A change is either saved, or you're told.** Each one that can't be saved brings "Your changes couldn't be saved on this device.", which stays until you dismiss it or that tab next saves. The tab keeps the change, and saves it with the next one that there's room for. If another tab saves first, the change is dropped, and this tab goes on from what the other saved.
- **Forget has an undo.** The notebook names the erased lesson's scene, and Undo puts it back in its old place and saves it. Only the latest Forget can be undone, and only once. The offer survives looking around, changing screens, and changing her name or coat. It ends on a reload, or when she's replaced or her lessons change in any other way, in this tab or another.
- **A save that can't be read is announced.** Every screen of every open tab has a new puppy, and says "Your saved dog couldn't be read, so this is a new puppy." until the new puppy has been saved, which happens at the first change to her lessons, name or coat. Her diploma and record are part of that one save. The old text is then set aside as "dog.unread", which the page never offers back.
- **A layout, a walk or a report lasts only until a reload,** though a working day stays in her record. Without asking, "Surprise her" replaces the layout, and "Practice her mistakes" also ends any practice walk and closes its own report. Start over takes all three along with her lessons, her diploma and her working days, and its question says so.
- **The browser sets two limits.** Its 5 MB hold about 80,000 days. And it has no lock on them, so if two tabs save within a few milliseconds, one change may be lost.

## How she thinks

She notices water and its depth, a drop and its height, anything overhead along with her partner's height, and ducks. The three lessons that a scene most resembles vote on it, each with a pull of 1 / (difference + 1)². Nothing is rounded, and if the vote is exactly tied, she stops. A day that's already in her record keeps the vote that it was saved with, even one from when pulls were rounded. So a dog who has met only the lake balks at puddles, one who has guided only Pip forgets that Theo is tall, and one whose lake had ducks blames the ducks.

She arrives with one lesson, which is to go ahead on a clear path, and her last lesson can't be erased. A new lesson replaces any older one about the same scene.

She never sees what's really dangerous. That's water over 15 cm deep, a drop of over 25 cm, or under 5 cm of room above her partner's head. The page says that someone doesn't fit only where there's no room at all, and otherwise says how much there is.

## The rules that it keeps

*Proved* means that it holds for every dog and every scene. The proofs stop short of three things, which are only tested wherever they come up below:

- **What you see.** That each screen gives the rules the right lessons and scenes, and shows and draws what they answer.
- **What you press.** That each button and key does its own job, and only when it's pressed. A key does nothing on another screen, in a dialog or by being held down.
- **What's saved.** That each change reaches the browser's storage and comes back, that it leaves the rest of her alone, that two tabs agree, and that you're warned of each change that isn't saved. One test makes random changes in two tabs while the storage is filled, freed, cleared and spoiled.

### Every choice comes from her stored lessons
- **Proved.** Her three closest lessons decide, closest first, or all of them if she has fewer. If two are equally close and there's room for one, it's the newer. Each pulls by exactly the formula above, toward what she was praised for or away from what she was corrected for. The greater pull wins, and on a tie she stops. She never checks what's really dangerous.
- **Proved.** In the very scene that a lesson is about, she does what it says.
- **Proved.** She can tell water, a drop, something overhead and a clear path apart. Beyond that she notices only size, ducks, and who her partner is when there's something overhead. Each centimeter of size counts the same, and a hazard never looks exactly like something safe.
- **Proved.** She decides every stop of a walk in this way, even if you skip to the report.
- **Only tested.** How much water, a drop, a branch, her partner's height and ducks weigh against each other.

### Praise and correction teach her
- **Proved.** Praising or correcting the choice that she's waiting on teaches her a lesson about that scene and that choice. It becomes her newest, and replaces only a lesson about the same scene. She can be answered just once at each stop.
- **Only tested.** That saying nothing teaches nothing.

### The player can see which lessons decided it
- **Proved.** A walk keeps one decision, with its lessons, for each stop that she has reached, and never changes it. Each lesson's share of the vote is right to the nearest percent.

### Inspecting a decision never teaches her
- **Proved.** She's taught only by the buttons and keys that answer her on a practice walk. Forget and Undo can be used only through their own buttons, and Start over needs a yes. Forget removes just one lesson, and never her last.
- **Proved.** Nothing else saves, apart from changing her name or coat, Graduation and setting off to work.
- **Only tested.** That those three other saves leave her lessons alone.

### Undo brings back just the lesson that was erased
- **Proved.** If she has the id that's kept with a Forget, and her lessons are still as it left them, undoing it makes them exactly what they were, in the same order. Otherwise it changes nothing.
- **Only tested.** That Undo is for the latest Forget, and when its offer begins and ends. That the id which is kept is that of the dog who forgot, and that each new puppy gets her own, which is drawn at random.

### The report counts the two mistakes apart
- **Proved.** Missed hazards are her go-aheads at hazards, and needless refusals are her refusals of safe scenes. With the right calls, they add up to all her decisions. Those counts give the grade, as set out under Graduation, so a dog who passes has refused every hazard on the walk.

### A trainer always steps in before harm
- **Proved.** A hazard is just what the limits above say. Whatever she was taught, she never leads anyone through one. The trainer steps in just when she goes ahead at one, and once she has been there for a second, he stands between her and it.
- **Proved.** The dog, her partner and the trainer are never placed in the hazard at their stop. He also goes round anything overhead that's too low for him, even if her partner fits under it. All of this holds on a solo day too.
- **Only tested.** That the picture puts people in those places, and draws them and the scenes to scale. The tests check a few points, such as that each head is within 3 cm of its true height.

### Every day can be won
- **Proved.** Every day has eight stops with one handler, and the mix of hazards, kinds, ducks and close calls that's given above. She can tell each stop from every practice scene, and its nearest practice scenes teach the right thing. A dog with the right lesson for every practice scene, in any order, makes no mistake on any day.
- **Only tested.** That the proof's practice scenes are the school's 132, and that there are always enough stops to make a route from. The tests try every case of both. Also whose turn it is, which sizes suit each kind of stop, that the order is mixed, that the first 100 days differ, and NaviGator's lines.

### Her record keeps each day as it was
- **Proved.** A pass or honors earns the diploma, and nothing else does. Only Graduation awards one, and no later walk lowers it.
- **Proved.** Only Set off adds a day, and only if she has a diploma. It adds the next day, with the choices that her lessons give and their counts. No later day or Graduation changes an earlier day's counts or reasons, and just the latest 20 days keep their reasons.
- **Proved.** Her run is the number of good days since her last bad one. The harness comes with the first three in a row, and later days can't take it away.
- **Only tested.** That the diploma waits for the end of the walk, and goes to the dog who walked it. That a new puppy gets nothing, however she came, even from a walk in another tab. That a day which can't be saved isn't begun, how long its warning lasts, and that two tabs take different days. That the walk which you watch is the one that was saved, and gives nothing away early. The record's totals.

### She goes solo once she has the harness
- **Proved.** A day is solo just when she had the harness as she set off, and neither that day nor any later one changes that. A day's result depends only on its number and her lessons, so going solo changes no choice, count or reason.
- **Proved.** On a solo walk, the trainer is never placed behind her or her handler. Unless she misses a hazard, he's out of the picture until the last stop, and then stands at one spot up ahead. Every solo walk ends with him there.
- **Only tested.** That a walk stays solo when another tab starts over. That his spot is just past the banner, and in view at 320 px. His wave, and which way he faces.

### Working never changes her lessons
- **Proved.** Adding a day to her record changes nothing else about her.
- **Only tested.** That nothing else on At work changes her lessons, such as saving the day, or failing to. The tests compare her lessons after a day, after a day that couldn't be saved, and after looking at her record.

### The trainer's notes are true
- **Proved.** Each note names a scene that she gets wrong, and he has no notes just when she gets every practice scene right.
- **Proved.** "She forgets that Theo is tall" offers a branch with Theo that's safe for Pip and too low for him. "She doesn't look up" offers one that's too low for both.
- **Only tested.** The other habits that he blames, and that he leaves none out.

### The rest
It's proved that she always has at least one lesson, and never two about the same scene. A save is checked for that each time it's read, and counts as unreadable if it fails. So does one with days but no diploma, or without reasons for its latest days.

The proofs of which buttons can teach her or save rest on Stet's experimental model of a page.

The planner, the graduation route, "Practice her mistakes" and the fit at 320 px are only tested. The tests look up the lessons' colors in the style sheets, since they can't read pixels outside a canvas.

No test can hear the browser's own speech, and nobody has listened to it. The tests listen to a stand-in for it, which falls silent on every way out of Graduation, and check that the walk goes on with the real one.

## The code

- site/src/rules has the rules and their claims, with no vars or views. Start with decision.stet. For her working life, workday.stet draws the routes, winning.stet proves that they can be won, and career.stet has her diploma, her record and which days are solo.
- site/src/art draws the picture. There, staging.stet says where everyone stands.
- site/src has the screens, and kennel.stet keeps the dog and the latest Forget.

The page uses Stet's look, icons, tabs, dialog, shortcuts, sortable and data_table. It leaves out toasts, since every result is shown in place, the offer of Undo belongs in the notebook, the notice of an unreadable save mustn't be dismissed, and the warning of an unsaved change has to go by itself at the next save. It reads her with a storage slot, but does its own saving, since a slot whose save has failed stops following other tabs. It leaves out tooltips, since the browser's own do for its two icon buttons. The chart in Her mind isn't a data_table, because it's five scales of buttons that share no columns.
