# Reviews

## 2027-01-09, of dc827cc

I played the built page in Chromium, by mouse, touch and keyboard, from 320 to 1366 px wide. I tried double presses and held keys, two tabs, storage that was really full, a save cut short, an odd name, reduced motion, and a solo day with four missed hazards. Over 150 working days, with different lessons each day, the counts, totals, runs, gold day and solo headings all matched a separate model of README.md's rules. With 80,000 days, the page opened in about a second and set off in a third of one.

I found no wrong choice or count, and nobody was led into a hazard. The three bugs all need the browser's storage to be filled or cleared.

### Bugs, worst first

**1. After one failed save, a tab can stop saving until it's reloaded, and what she learns there is lost.**
- Input: start a new puppy's first walk, and correct her at the open water. Fill the browser's storage, and correct her at the puddle. Dismiss "Your changes couldn't be saved on this device.", and free the storage. In a second tab, rename her Bo. Back in the first, praise her at the curb, correct her at the branch, and reload.
- Right: Bo has at least the curb and branch lessons, since there was room for them. Failing that, the page says that they weren't saved. README.md says that her lessons are kept, and allows a loss between tabs only when they save within milliseconds. With no second tab, the same steps save all 5 lessons.
- Seen: the first tab goes on calling her Juniper, and counts up to "5 lessons" with no warning. After the reload, Bo has 2. If the notice isn't dismissed it stays up, and the same lessons are lost.
- Also seen, in a graduate's tab that was stuck in this way: it offers a day that the other tab has walked, and answers "The day couldn't be saved" though there's room. Start over seems to work there, but a reload brings the old dog back.

**2. A new puppy can get the last dog's diploma.**
- Input: a dog who'd win honors starts Graduation. In a second tab, clear the site's storage (`localStorage.clear()`), reload, and correct the new puppy once. In the first tab, press "Skip to the report".
- Right: the puppy has no diploma. She never walked Graduation, and README.md says that a walk which belonged to an earlier puppy earns none.
- Seen: she's saved with 2 lessons and a diploma with honors.

**3. "The day couldn't be saved, so she hasn't set off." is shown when it's untrue.**
- Input: with storage full, a graduate presses "Set off on day 1". Free the storage, start over, give the new puppy good lessons, graduate her, and open At work.
- Right: no warning, since this dog has never tried to set off and nothing of hers failed to save.
- Seen: the warning is there. It also stays if, in place of starting over, a second tab walks that day and saves it.

### For the owner to decide

I saw each of these, and each may be what's wanted.

- **Should each lesson that can't be saved bring the notice back?** With storage full and the notice dismissed once, I taught her two more lessons in the same tab. It showed "5 lessons" and no warning, and a reload left her 2.
- **Should another tab's Start over end the offer of Undo?** Give her just the clear path and the open water, forget the water, and start over in a second tab. The first still offers Undo, which gives the new puppy the old dog's lesson. README.md ends the offer only on starting over "in this tab". A Graduation report outlasts another tab's Start over too, and still says "Juniper graduates with honors" of a puppy with no diploma.
- **Should "Set off" appear just where "Close the report" was?** It does on phones from 320 to 412 px wide. A quick double tap is ignored, but at 390 px two taps 450 ms apart put a day in her record for good, with no chance to train her first.
- **Should a near miss be worded differently?** Day 5 starts with a sign 150 cm up, and Wen is 149 cm. The page says "A dog fits under it, but Wen doesn't." beside both figures, and doesn't mention the 5 cm of room that she needs.
- **Is the trainer wanted at a solo day's stops at all?** He runs back to block each hazard that she misses, as SPEC.md asks, though the ticket has nobody following them. At 1366 by 650 px he can also be seen at the finish from the last stop.
- **Should a solo walk keep its gold harness when another tab starts over?** The heading still says solo, but her harness turns red.

## 2027-01-09, of e830290

This is a second look at the same code, in places that the first review left. The first review's bugs aren't repeated here.

I searched every scene against every three practice lessons for a vote that differs from README.md's formula, and opened three such votes in Chromium, from saves that I wrote. I also tried the planner (eight stops, dragging, "Surprise her" in mid-move), a sorted notebook of all 92 lessons with Forget and Undo, a double press of Forget, Enter held on Praise and on Forget, keys in dialogs and on closed tabs, the browser's Back button, storage that's blocked outright, dark mode, short and sideways screens, and "Practice her mistakes" after working days. I looked at four frames of each Graduation stop.

I found one wrong choice, which is rare, and one blemish. Nothing was lost without a warning. I didn't listen to the speech or try another browser.

### Bugs, worst first

**1. On some tied votes she goes ahead, even at a hazard.**
- Input: leave a graduate just three lessons, all of them right and none with ducks: go ahead at a puddle 14 cm deep, refuse open water 80 cm deep, and refuse a branch 150 cm up with Theo. Work days 1 to 4, and choose day 4's fourth stop, a trench 39 cm down.
- Right: she refuses, and the day has no missed hazard. The differences are 263, 329 and 439, and 1/264² is exactly 1/330² + 1/440². README.md gives that formula, says "on a tie she stops", and calls both proved.
- Seen: "Why she says OK", over OK 50%, No 32% and No 18%, with no word of a tie. The trainer steps in, and her record keeps a missed hazard for day 4.
- Also seen: with her first lesson, and lessons to refuse curbs of 50 and 80 cm with ducks, she says OK to the same tie at day 16's sixth stop, a curb 11 cm down.
- It also goes the other way. Leave her three lessons: refuse an 8 cm puddle with ducks, go ahead at a 5 cm puddle with ducks, and go ahead under a 230 cm branch with Pip. In Her mind, open water 60 cm deep says "The vote is tied", and she stops. By the formula, OK wins narrowly.

**2. Her "No." runs into Pip's height label.**
- Input: teach her to refuse a branch 140 cm up with Pip, as on the first walk, and choose that branch in Her mind. I used a window 1280 px wide.
- Right: the bubble and the label stay apart. The ticket names only Wen, but asks for this of the same bubble, and Pip is the partner that every player starts with.
- Seen: the bubble overlaps the right end of "155 cm", so the two make one shape. Both can still be read. This was in the fallback font, and I didn't try Georgia.

### For the owner to decide

- **Should one rehearsal cure a working day's mistake?** It does at Graduation. Teach her every practice scene rightly, except to go ahead at open water 40 cm deep. She misses day 7's boat ramp, 29 cm deep. "Practice her mistakes" lays out only open water 20 cm deep, where she has the right lesson already, and leaves out the wrong lesson that swung the vote.
- **Should a rehearsal repeat a stop?** For a graduate whose one lesson is to refuse open water, day 3's rehearsal has the branch 220 cm up twice running.
- **Should the end of a walk scroll the picture away on a phone that's held sideways?** At 844 by 390 px, I watched Graduation from the top of the page. As she finished, the page jumped to the report and left only a strip of soil in view, so her cap and the confetti went unseen.
