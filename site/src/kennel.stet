// The dog who's being raised. She's kept in the browser, and only this file can change her.
import json { Json }
import storage
import ./art/dog { Coat }
import ./rules/memory { Lesson, Memory }

data Pupil { name: Text = "Juniper", coat: Coat = :yellow, memory: Memory = Memory() }
Pupil is Json

live saved = storage.slot("dog", Pupil {})

pub live name = @saved.value.name
pub live coat = @saved.value.coat
pub live learned = @saved.value.memory

pub fn teach(lesson: Lesson) {
  claim Memory.teach(_, lesson) called

  @saved.change(pupil => pupil.memory.teach(lesson))
}

pub fn forget(lesson: Lesson) {
  claim Memory.forget(_, lesson) called

  _ = @saved.change(pupil => pupil.memory.forget(lesson))
}

pub fn forget_everything() { @saved.change(pupil => pupil.memory = Memory()) }

pub fn restyle(new_name: Text, new_coat: Coat) {
  @saved.change(pupil => pupil = Pupil { ..pupil, name: new_name, coat: new_coat })
}
