// The dog who's being raised, and all that can happen to her. Only this file can change her.
import clock
import json { Json }
import ./art/dog { Coat }
import ./browser_save { browser_save }
import ./rules/career { Career, DogId }
import ./rules/memory { Erasure, Lesson, Memory }
import ./rules/report { Grade }

data Pupil {
  name: Text = "Juniper",
  coat: Coat = :yellow,
  memory: Memory = Memory(),
  career: Career = Career(),
}

Pupil is Json

live save = browser_save(Pupil {})

// A new puppy has no save, and so no id, until she's first changed.
pub live dog_id = @save.in_this_tab?.career.dog_id
live dog_to_show = @save.in_this_tab else Pupil {}

pub live name = @dog_to_show.name
pub live coat = @dog_to_show.coat
pub live learned = @dog_to_show.memory
pub live career = @dog_to_show.career
pub live has_gold_harness = @career.has_gold_harness()

pub live is_unreadable = @save.is_unreadable
pub live warns_of_unsaved = @save.warns_of_unsaved

pub fn dismiss_warning() { @save.dismiss_warning() }

// It's drawn at random, since a count of puppies would begin again whenever the save was lost.
fn new_dog_id() -> DogId { clock.random_id(1_000_000_000_000_000) }

// A change goes on top of whatever another tab has saved. A new puppy gets her id here.
fn dog_to_change() -> Pupil {
  @save.catch_up()
  @save.in_this_tab else Pupil { career: Career.for_puppy(new_dog_id()) }
}

fn change<R: Owned + Copy>(make_change: pure fn(edit Pupil) -> R) -> R {
  before = dog_to_change()
  var pupil = copy before
  answer = make_change(edit pupil)

  // Even if this leaves her as she was, it's a chance to save an earlier change that had no room.
  if pupil != before or @save.has_unsaved_changes() { @save.write_or_hold(pupil) }
  answer
}

// A new puppy may have just the lessons that a Forget left, so this says whose it was.
data Forgetting { dog_id: DogId, erasure: Erasure }

// The latest Forget, for as long as it can be undone.
var latest_forget: Forgetting? = none
pub live forgotten = @latest_forget?.erasure.lesson

// Any other change to her lessons ends the offer for good, even if they later change back.
task withdraw_undo {
  run while @latest_forget is some(latest)
    and not (latest.dog_id == @dog_id and @learned.can_undo(latest.erasure))

  @latest_forget = none
}

pub fn teach(lesson: Lesson) {
  claim Memory.teach(_, lesson) called

  change(pupil => pupil.memory.teach(lesson))
}

pub fn forget(lesson: Lesson) {
  claim Memory.forget(_, lesson) called

  @latest_forget = change(pupil => {
    erasure = pupil.memory.forget(lesson) else return none
    Forgetting { dog_id: pupil.career.dog_id, erasure }
  })
}

fn Pupil.undo(edit self, forgetting: Forgetting) {
  claim if forgetting.dog_id == old @career.dog_id {
    Memory.undo(_, forgetting.erasure) called
  } else {
    identical(self, old self)
  }

  if forgetting.dog_id == @career.dog_id { @memory.undo(forgetting.erasure) }
}

pub fn undo_forget() {
  latest = @latest_forget.take() else return
  change(pupil => pupil.undo(latest))
}

pub fn graduate(grade: Grade, walker: DogId) {
  change(pupil => pupil.career.graduate(grade, walker))
}

// The dog as she was when she set off, for Graduation or for a day's work.
pub data Departure { dog_id: DogId?, memory: Memory, career: Career }

// Unlike a working day, Graduation saves nothing as it begins.
pub fn begin_graduation() -> Departure {
  Departure { dog_id: @dog_id, memory: @learned, career: @career }
}

fn Pupil.set_off(edit self) -> Departure? {
  // Working changes nothing but her career.
  claim identical(self, Pupil { ..old self, career: @career })
  claim if result is some(was) {
    was == Departure { dog_id: @career.dog_id, memory: @memory, career: old @career }
  }

  was = Departure { dog_id: @career.dog_id, memory: @memory, career: @career }
  if @career.work(@memory) { was } else { none }
}

pub type DayStart = begun(Departure) | no_diploma | no_room

// Saves the whole of the next day that no tab has taken. Unlike other changes, a day that can't be
// saved isn't kept, since a reload would then dodge it.
pub fn begin_day() -> DayStart {
  var pupil = dog_to_change()
  departure = pupil.set_off() else return :no_diploma
  if @save.write(pupil) { :begun(departure) } else { :no_room }
}

// Replaces her with a new puppy, who has her name and coat.
pub fn start_over() {
  // A puppy who has never been changed has nothing to erase.
  @save.catch_up()
  if @save.in_this_tab is none { return }
  fresh = Career.for_puppy(new_dog_id())
  change(pupil => pupil = Pupil { ..pupil, memory: Memory(), career: fresh })
}

pub fn restyle(new_name: Text, new_coat: Coat) {
  change(pupil => pupil = Pupil { ..pupil, name: new_name, coat: new_coat })
}
