// The dog who's being raised. She's kept in the browser, and only this file can change her.
import clock
import json { Json }
import storage
import ./art/dog { Coat }
import ./rules/career { Career, DogId }
import ./rules/memory { Erasure, Lesson, Memory }
import ./rules/report { Grade }

data Pupil {
  name: Text = "Juniper",
  coat: Coat = :yellow,
  memory: Memory = Memory(),
  career: Career = Career(),
}

Pupil is Json

const save_key = "dog"

// The slot only reads, since one that has failed to save stops following the other tabs.
live saved = storage.slot(save_key, Pupil {}, on.outside_change: @unsaved = none)

// This is her with the changes that couldn't be saved, for as long as the save stays as it was.
data Unsaved { pupil: Pupil, was_unreadable: Bool }
var unsaved: Unsaved? = none

// When the save turns unreadable, the slot holds on to the last dog, and reports no outside change.
live stored: Pupil? = if @is_unreadable { none } else { @saved.found }

// This is none for a new puppy who hasn't been changed yet.
live found: Pupil? = match @unsaved {
  some(unsaved) if unsaved.was_unreadable == @is_unreadable => unsaved.pupil
  else => @stored
}

live present = @found else Pupil {}

pub live dog_id = @found?.career.dog_id
pub live name = @present.name
pub live coat = @present.coat
pub live learned = @present.memory
pub live career = @present.career
pub live has_gold_harness = @career.has_gold_harness()
pub live is_unreadable = @saved.is_unreadable

// This is set by each change that can't be saved, and outlasts the change if that's dropped.
pub var warns_of_unsaved = false

pub fn dismiss_warning() { @warns_of_unsaved = false }

// It's drawn at random, since a count of puppies would begin again whenever the save was lost.
fn new_dog_id() -> DogId { clock.random_id(1_000_000_000_000_000) }

// A tab that the browser has frozen may not have heard of the newest save.
fn newest() -> Pupil {
  @saved.read_again()
  @found else Pupil { career: Career.for_puppy(new_dog_id()) }
}

// Returns false, and leaves her as she was, if there's no room.
fn save(pupil: Pupil) -> Bool {
  if @is_unreadable {
    unread = Storage.get(:local, save_key)
    if not Storage.set(:local, "{save_key}.unread", unread) { return false }
  }

  if not Storage.set(:local, save_key, json.encode(pupil)) { return false }
  @saved.read_again()
  @unsaved = none
  @warns_of_unsaved = false
  true
}

// Makes a change on top of the newest save. If it can't be saved, it waits for the next one.
fn change<R: Owned + Copy>(make_change: pure fn(edit Pupil) -> R) -> R {
  before = newest()
  var pupil = before
  answer = make_change(edit pupil)
  is_saved_already = pupil == before and @found == @stored
  if not is_saved_already and not save(pupil) {
    @unsaved = Unsaved { pupil, was_unreadable: @is_unreadable }
    @warns_of_unsaved = true
  }

  answer
}

// A new puppy may have just the lessons that a Forget left, so this says whose it was.
data Forgetting { dog_id: DogId, erasure: Erasure }

// The latest Forget, for as long as it can be undone.
var latest_forget: Forgetting? = none
pub live forgotten = @latest_forget?.erasure.lesson

// Any other change to her lessons ends the offer for good, even if they later change back.
task withdraw_undo {
  run while @latest_forget is some(latest)
    and not (latest.dog_id == @dog_id and @learned.can_undo(latest.erasure))

  @latest_forget = none
}

pub fn teach(lesson: Lesson) {
  claim Memory.teach(_, lesson) called

  change(pupil => pupil.memory.teach(lesson))
}

pub fn forget(lesson: Lesson) {
  claim Memory.forget(_, lesson) called

  @latest_forget = change(pupil => {
    erasure = pupil.memory.forget(lesson) else return none
    Forgetting { dog_id: pupil.career.dog_id, erasure }
  })
}

fn Pupil.undo(edit self, forgetting: Forgetting) {
  claim if forgetting.dog_id == old @career.dog_id {
    Memory.undo(_, forgetting.erasure) called
  } else {
    identical(self, old self)
  }

  if forgetting.dog_id == @career.dog_id { @memory.undo(forgetting.erasure) }
}

pub fn undo_forget() {
  latest = @latest_forget.take() else return
  change(pupil => pupil.undo(latest))
}

pub fn graduate(grade: Grade, walker: DogId) {
  change(pupil => pupil.career.graduate(grade, walker))
}

// Her lessons and her career as they were just before a day's work.
pub data Departure { memory: Memory = Memory(), career: Career = Career() }

fn Pupil.set_off(edit self) -> Departure? {
  // Working changes nothing but her career.
  claim identical(self, Pupil { ..old self, career: @career })
  claim if result is some(was) { was == Departure { memory: @memory, career: old @career } }

  was = Departure { memory: @memory, career: @career }
  if @career.work(@memory) { was } else { none }
}

// Saves the whole of the next day that no tab has taken. Returns none if she can't go. Unlike other
// changes, a day that can't be saved isn't kept, since a reload would then dodge it.
pub fn begin_day() -> Departure? {
  var pupil = newest()
  was = try pupil.set_off()
  if save(pupil) { was } else { none }
}

pub fn forget_everything() {
  // A puppy who has never been changed has nothing to erase.
  @saved.read_again()
  if @found is none { return }
  fresh = Career.for_puppy(new_dog_id())
  change(pupil => pupil = Pupil { ..pupil, memory: Memory(), career: fresh })
}

pub fn restyle(new_name: Text, new_coat: Coat) {
  change(pupil => pupil = Pupil { ..pupil, name: new_name, coat: new_coat })
}
