// The dog who's being raised. She's kept in the browser, and only this file can change her.
import json { Json }
import storage
import ./art/dog { Coat }
import ./rules/career { Career }
import ./rules/memory { Erasure, Lesson, Memory }
import ./rules/report { Grade }

data Pupil {
  name: Text = "Juniper",
  coat: Coat = :yellow,
  memory: Memory = Memory(),
  career: Career = Career(),
}

Pupil is Json

const save_key = "dog"

// The slot only reads, since one that has failed to save stops following the other tabs.
live saved = storage.slot(save_key, Pupil {}, on.outside_change: @unsaved = none)

// This is her with the changes that couldn't be saved, for as long as the save stays as it was.
data Unsaved { pupil: Pupil, was_unreadable: Bool }
var unsaved: Unsaved? = none

// When the save turns unreadable, the slot holds on to the last dog, and reports no outside change.
live stored: Pupil? = if @is_unreadable { none } else { @saved.found }

// This is none for a new puppy who hasn't been changed yet.
live found: Pupil? = match @unsaved {
  some(unsaved) if unsaved.was_unreadable == @is_unreadable => unsaved.pupil
  else => @stored
}

live present = @found else Pupil {}

pub live name = @present.name
pub live coat = @present.coat
pub live learned = @present.memory
pub live career = @present.career
pub live has_gold_harness = @career.has_gold_harness()
pub live is_unreadable = @saved.is_unreadable

// This is set by each change that can't be saved, and outlasts the change if that's dropped.
pub var warns_of_unsaved = false

pub fn dismiss_warning() { @warns_of_unsaved = false }

// A tab that the browser has frozen may not have heard of the newest save.
fn newest() -> Pupil {
  @saved.read_again()
  @present
}

// Returns false, and leaves her as she was, if there's no room.
fn save(pupil: Pupil) -> Bool {
  if @is_unreadable {
    unread = Storage.get(:local, save_key)
    if not Storage.set(:local, "{save_key}.unread", unread) { return false }
  }

  if not Storage.set(:local, save_key, json.encode(pupil)) { return false }
  @saved.read_again()
  @unsaved = none
  @warns_of_unsaved = false
  true
}

// Makes a change on top of the newest save. If it can't be saved, it waits for the next one.
fn change<R: Owned + Copy>(make_change: pure fn(edit Pupil) -> R) -> R {
  var pupil = newest()
  answer = make_change(edit pupil)
  is_saved_already = pupil == @present and @found == @stored
  if not is_saved_already and not save(pupil) {
    @unsaved = Unsaved { pupil, was_unreadable: @is_unreadable }
    @warns_of_unsaved = true
  }

  answer
}

// The latest Forget, for as long as it can be undone.
var erasure: Erasure? = none
pub live forgotten = @erasure?.lesson

// Any other change to her lessons ends the offer for good, even if they later change back.
task withdraw_undo {
  run while @erasure is some(erasure) and not @learned.can_undo(erasure)

  @erasure = none
}

pub fn teach(lesson: Lesson) {
  claim Memory.teach(_, lesson) called

  change(pupil => pupil.memory.teach(lesson))
}

pub fn forget(lesson: Lesson) {
  claim Memory.forget(_, lesson) called

  @erasure = change(pupil => pupil.memory.forget(lesson))
}

pub fn undo_forget() {
  latest = @erasure.take() else return
  change(pupil => pupil.memory.undo(latest))
}

// A puppy who has never been changed has nothing to erase, and can't be the one who passed an exam.
fn has_been_changed() -> Bool {
  @saved.read_again()
  @found is not none
}

pub fn graduate(grade: Grade, generation: Int) {
  if has_been_changed() { change(pupil => pupil.career.graduate(grade, generation)) }
}

// Her lessons and her career as they were just before a day's work.
pub data Departure { memory: Memory = Memory(), career: Career = Career() }

fn Pupil.set_off(edit self) -> Departure? {
  // Working changes nothing but her career.
  claim identical(self, Pupil { ..old self, career: @career })
  claim if result is some(was) { was == Departure { memory: @memory, career: old @career } }

  was = Departure { memory: @memory, career: @career }
  if @career.work(@memory) { was } else { none }
}

// Saves the whole of the next day that no tab has taken. Returns none if she can't go. Unlike other
// changes, a day that can't be saved isn't kept, since a reload would then dodge it.
pub fn begin_day() -> Departure? {
  var pupil = newest()
  was = try pupil.set_off()
  if save(pupil) { was } else { none }
}

pub fn forget_everything() {
  @erasure = none
  if not has_been_changed() { return }
  change(pupil => {
    pupil.memory = Memory()
    pupil.career = pupil.career.for_next_puppy()
  })
}

pub fn restyle(new_name: Text, new_coat: Coat) {
  change(pupil => pupil = Pupil { ..pupil, name: new_name, coat: new_coat })
}
