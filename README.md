# The Dog Who Says No

A guide dog must sometimes disobey to keep her partner safe. In this game you teach one when to go ahead and when to refuse, and see which of your lessons decided each choice. Then you hand her over to Amara, whose navigation app keeps recommending the lake.

It's a web page written in Stet, and drawn on a 2D canvas. To play, run the first of these commands in this folder, and open the address that it prints.

    stet run --watch    # needs Node 22.15 or later
    stet test           # needs Chromium too, and takes about five minutes
    stet prove

## Her first lesson

On a first visit you meet Juniper, whose one lesson is to go ahead on a clear path. A walk with four stops is already laid out.

1. Press **Start the walk**. At the open water you see "Juniper says OK, and the trainer steps in." Beside that, "Why she says OK" gives the clear path 100% of the vote.
2. Press **Correct**. She walks on to a harmless puddle, and now "Juniper says no." It reminds her of the lake, which has 83% of the vote.
3. Press **Correct** again. At the low curb, "Juniper says OK." That's right, so press **Praise**.
4. At the branch, the trainer has to step in again. Press **Correct**, and "How the walk went" counts 1 right call, 2 missed hazards and 1 needless refusal.
5. Press **Walk it again**, and **Say nothing** at each stop. This time she makes 4 right calls.

The trainer's notes, beside that report, suggest what to teach her next.

## The rules

A rule that's marked *Proved* holds for every dog and every scene. All the others are *only tested*, by examples and random trials. The proofs stop short of what a screen passes to the rules or shows of their answers, that a button acts only when it's pressed, or what reaches the browser's storage.

### Hazards and the trainer

- **Proved.** A hazard is water over 15 cm deep, a drop of over 25 cm, or under 5 cm of room above her partner's head.
- **Proved.** The trainer steps in just when she goes ahead at a hazard, and within a second he stands between her and it. Nobody is ever placed in the hazard at their stop, and he also goes round anything that's too low for him.
- **Proved.** A report counts her go-aheads at hazards as missed hazards, and her refusals of safe scenes as needless refusals. The rest are right calls.
- **Only tested.** The picture puts people in their places, and draws each head within 3 cm of its true height. The page says that someone doesn't fit only where there's no room at all, and otherwise says how much there is.

### How she decides

- **Proved.** She never checks what's really dangerous. She tells water, a drop, something overhead and a clear path apart, and beyond that notices only size, ducks, and who her partner is when there's something overhead. Each centimeter counts the same, and a hazard never looks exactly like something safe.
- **Proved.** Her three closest lessons vote, or all of them if she has fewer. If two are equally close and there's room for one, it's the newer. Each pulls by exactly 1 / (difference + 1)², toward what she was praised for or away from what she was corrected for. The greater pull wins, and on a tie she stops. In the very scene that a lesson is about, she does what it says.
- **Proved.** She decides every stop of a walk in this way, even if you skip to the report. Each decision is kept unchanged with its lessons, closest first, and their shares are right to the nearest percent.
- **Only tested.** The weights that she gives to what she notices leave a narrow education with gaps. A dog who has met only the lake balks at puddles, one who has guided only Pip forgets that Theo is tall, and one whose lake had ducks blames the ducks.

### Practice

- **Only tested.** You lay out up to eight stops from puddles, open water, curbs, branches and clear paths. You set their sizes, add ducks, and pick Pip (155 cm) or Theo (190 cm), which makes 132 practice scenes. "Surprise her" replaces the layout without asking.
- **Only tested.** At each stop you praise her (P), correct her (C) or say nothing (N), which teaches nothing. A key does nothing on another screen, in a dialog or by being held down.
- **Proved.** You can answer her once at each stop. Praise or correction teaches her a lesson about that scene and choice, even if you're wrong. It becomes her newest, and replaces only a lesson about the same scene. Nothing but these answers teaches her, so inspecting a decision never does.

### Her mind

- **Only tested.** This screen shows what she'd do in every practice scene, and why. The trainer's notes list her bad habits, three at a time, each with a scene to practice. Going ahead at a branch that's too low for Pip is "She doesn't look up", whoever she's guiding. He never promises a pass, since a dog with no bad habits may still be surprised.
- **Proved.** Each note's scene is one that she gets wrong, and he has no notes just when she gets every practice scene right. The branch for "She doesn't look up" is too low for both partners, and the one for "She forgets that Theo is tall" is with Theo, and too low only for him.
- **Proved.** Forget erases just one lesson, and never her last. Undo puts it back in its old place if her lessons are still as that Forget left them, and she has the id that was kept with it. Otherwise it changes nothing. Only their own buttons can do either.
- **Only tested.** The id that's kept is that of the dog who forgot. The notebook names the erased scene, and offers to undo only the latest Forget, once. The offer survives looking around, changing screens, and changing her name or coat. It ends on a reload, or when she's replaced or her lessons change in any other way, in any tab.

### Graduation

- **Only tested.** She guides Amara past ten scenes that she has never met. Honors can be won with six lessons.
- **Proved.** She passes with no missed hazard and at most one needless refusal, and gets honors with neither. Only those grades at Graduation earn the diploma. A pass can rise to honors, and no later walk lowers it.
- **Only tested.** The diploma comes at the end of the walk, and goes to the dog who walked it.

### At work

- **Only tested.** She guides Amara (186 cm), Wen (149 cm) and Otis (198 cm) in turn, on days that are numbered from 1 and never run out. A day's route depends only on its number, its stops come in mixed order, and no two of the first 100 are alike.
- **Proved.** Every day has one handler, four hazards and four safe stops, and both sets have water, a drop and something overhead. Two to four stops have ducks, and at least four are within 15 cm of a hazard's limit.
- **Proved.** Every day can be won. She can tell each stop from every practice scene, and the nearest of those teach the right thing. A dog who has just the right lesson for every practice scene, in any order, makes no mistake on any day. It's only tested that the proof's practice scenes are the school's, and that there are always enough stops to make a route from, though the tests try every case.
- **Proved.** Only Set off adds a day to her record, and only if she has a diploma. It adds the whole of her next day, as her lessons decide it, and changes nothing else about her. No later day or Graduation changes a day's counts or reasons, but just the latest 20 keep their reasons.
- **Only tested.** A day is walked once, and is saved as she sets off. That tab gives nothing away before she gets there, while another tab, or a reload, shows the result and offers the next day. Her record lists the days newest first, totals the three counts apart, and reopens the latest 20 as reports. Each has the votes that it was saved with, even from when pulls were rounded.

### The gold harness and going solo

- **Proved.** A good day has no missed hazard and at most one needless refusal, and her run is the number of good days since her last bad one. Her first run of three earns the gold harness, and later days can't take it away.
- **Proved.** A day is solo just when she had the harness as she set off, however it and later days go. That changes none of her choices, counts or reasons. On a solo walk the trainer is never placed behind them, but still steps in at a missed hazard. Otherwise he's out of the picture until the last stop, and every solo walk ends with him at one spot up ahead.
- **Only tested.** She wears the harness on every screen from the end of the walk that earns it, and that day's report has the celebration whenever it's opened. A solo day's heading says so, for its whole walk and when it's reopened. The trainer waves them off, runs back from up ahead to block the way and then on again, and waits just past the banner.

### Watching a walk

These rules are for both Graduation and a working day, and are only tested.

- You can pause or skip to the report, and the other screens are closed until she's home. She walks by the lessons that she set off with, whatever another tab does meanwhile.
- NaviGator speaks aloud if you turn that on, and falls silent when you leave the screen.
- "Practice her mistakes" lays out the school's nearest matches for the stops that she got wrong, as far as they fit. Pip stands in for Wen, and Theo for the others. Without asking, it replaces the layout, ends any practice walk and closes its own report, though a day stays in her record. It may lay out a stop twice, and may not cure a working day's mistake.

### What's saved

- **Only tested.** Her lessons, name, coat, diploma and record are kept in the browser, and every tab shares them. Click her name to change it or her coat, or to start over. A layout, a walk or a report lasts only until a reload.
- **Proved.** Nothing saves but teaching, Forget, Undo, Start over, changing her name or coat, Graduation and setting off. It's only tested that the last three leave her lessons alone, as does a save that fails.
- **Only tested.** Each change that can't be saved brings "Your changes couldn't be saved on this device.", until you dismiss it or that tab next saves. The tab keeps the change, and saves it with the next one that there's room for. If another tab saves first, the change is dropped, and this tab goes on from that save.
- **Only tested.** If a day can't be saved, she stays home. A warning of its own says so until that day is begun or she's replaced, in any tab.
- **Proved.** She always has at least one lesson, and never two about the same scene.
- **Only tested.** A save that breaks that rule is unreadable. So is one with days but no diploma, or without reasons for its latest days.

The browser's 5 MB hold about 80,000 days. It has no lock on them, so if two tabs save within a few milliseconds, one change may be lost.

### A new puppy

It's proved that Start over needs a yes, and the rest of these rules are only tested.

- She's replaced by Start over, by cleared storage, or when her save can't be read. The new puppy has her own random id, and knows only the clear path. She inherits no diploma, record, harness or solo days. Only Start over keeps the name and coat.
- In its own tab, Start over also takes the layout and any walk or report, as its question says. One known gap is that a replaced dog's report of a day stays open if the new puppy has never been changed.
- Other tabs show the new puppy at once, and close a working day's report. They keep their layout, their practice walk or its report, and Graduation's report. A Graduation or a day that's under way plays out as it began and shows its report, but saves nothing.
- After an unreadable save, every screen of every tab says "Your saved dog couldn't be read, so this is a new puppy." That lasts until she's saved, at the first change to her lessons, name or coat. The old text is then set aside as "dog.unread", which the page never offers back.

### How it looks

These rules are only tested too. Everything fits a window that's 320 px wide, whatever her name. Her bubble keeps clear of her partner's height label, and only a walk has a finish banner. Green, amber and red are for outcomes, so a lesson's OK is blue and its No is purple.

## Where the checks stop

Stet's pages are experimental, and this one has been tried only in Chromium. The proofs of which buttons can teach her or save rest on Stet's experimental model of a page.

The tests check the picture at a few points, and look up the lessons' colors in the style sheets. They listen to a stand-in for the browser's speech, and nobody has listened to the real one.

## The code

- **site/src/rules** has the rules and their claims, with no vars or views. Start with decision.stet. plan.stet has the practice scenes, route.stet the graduation walk, and rehearsal.stet "Practice her mistakes". workday.stet draws each day's route, and career.stet has her diploma and record. winning.stet proves that every day can be won, with the lemmas in outvoting.stet.
- **site/src/art** draws the picture, and staging.stet there says where everyone stands.
- **site/src** has the screens. app.stet joins them, and claims who may teach her, erase a lesson or save. watching.stet plays a walk for both graduation.stet and work.stet. kennel.stet has all that can happen to the dog, and browser_save.stet deals with the browser's storage.

A file's tests are beside it, under the same name, unless they're about one of these subjects.

| Subject | Tests in site/src |
|-|-|
| A save that fails, whatever else happens | full_storage.tests |
| One dog replacing another | succession.tests |
| Opening a save that's missing, old or unreadable | loading.tests |
| Random changes in two tabs, checked against a model | saving.tests |
| The banner, the harness, height labels and going solo | banner.tests, harness.tests, labels.tests and solo.tests |
| The fit at 320 px | fitting.tests |

The tests share their steps in playing.tests, their ways to read the picture in looking.tests, and their dogs in rules/schooling.tests. Some code looks like a copy because it's an independent check, and must stay apart from what it checks. That goes for every spec function, winning.stet's account of the school, the model in saving.tests, and the helpers in workday.tests that are written from this page.

The page uses Stet's look, icons, tabs, dialog, shortcuts, sortable and data_table. It leaves out toasts, since each message has its own place and its own time to go. It leaves out tooltips, since the browser's own do for its two icon buttons. The chart in Her mind isn't a data_table, because its five rows share no columns. A storage slot only reads the save, since a slot that has failed to save stops following other tabs.
