// The proof that every working day can be won. Nothing here is built into the page.
import ./decision { decide }
import ./memory { Lesson, Memory }
import ./outvoting { one_outvotes_the_distant, rivals, two_outvote_one }
import ./plan { Prop }
import ./report { outcome_of }
import ./scene { Scene }
import ./senses { difference }
import ./workday { DayNumber, can_be_met, route_on }

pub proof fn every_day_can_be_won(memory: Memory, day: DayNumber) {
  require is_schooled(memory)
  claim every stop in route_on(day) { not outcome_of(decide(memory, stop)).is_mistake }

  prove every stop in route_on(day) { gets_right(memory, stop) } by {
    if stop.kind.measure == :depth {
      water_is_won(memory, stop)
    } else {
      the_rest_are_won(memory, stop)
    }
  }
}

// No stop looks just like a practice scene, and any that would teach her the wrong thing is further
// from it than one with her handler's stand-in.
pub proof fn every_stop_is_new_and_fair(day: DayNumber, known: Scene) {
  require is_at_school(known)
  claim every stop in route_on(day) {
    difference(stop, known) > 0
      and is_at_school(nearest(stop))
      and (known.is_hazard() == stop.is_hazard()
        or difference(stop, known) > difference(stop, nearest(stop)))
  } by {
    matches_agree(stop)
    rivals_are_further(stop, known)
  }
}

// She has a lesson for each practice scene, every one of which is right, and no others.
spec fn is_schooled(memory: Memory) -> Bool {
  (every scene: Scene {
    if is_at_school(scene) { knows(memory, scene) }
  })
    and every lesson in memory.lessons {
      is_at_school(lesson.scene) and (lesson.moral() == :refuse) == lesson.scene.is_hazard()
    }
}

fn is_at_school(scene: Scene) -> Bool {
  prop: Prop = match scene.kind {
    :path => :path
    :puddle => :puddle
    :water => :water
    :curb => :curb
    :branch => :branch
    else => return false
  }

  prop.comes_in(scene.size) and scene.partner is :pip | :theo
}

spec fn knows(memory: Memory, scene: Scene) -> Bool {
  any lesson in memory.lessons { difference(scene, lesson.scene) == 0 }
}

spec fn lesson_about(memory: Memory, scene: Scene) -> Lesson {
  opaque

  claim if knows(memory, scene) {
    memory.lessons.has(result) and difference(scene, result.scene) == 0
  }

  memory.lessons.first_where(lesson => difference(scene, lesson.scene) == 0) else memory.lessons[0]
}

spec fn gets_right(memory: Memory, stop: Scene) -> Bool {
  (decide(memory, stop).choice() == :refuse) == stop.is_hazard()
}

spec fn is_at_work(stop: Scene) -> Bool {
  can_be_met(stop) and stop.partner is :amara | :wen | :otis
}

// The school's nearest match for a stop.
fn nearest(stop: Scene) -> Scene {
  like = Scene { ..stop, partner: stop.partner.stand_in() }
  match stop.kind.measure {
    :depth if stop.size <= 15 => Scene {
      ..like,
      kind: :puddle,
      size: (max(stop.size, 1) - 1) / 3 * 3 + 2,
    }
    :depth => Scene { ..like, kind: :water, size: (stop.size + 9) / 20 * 20 }
    :drop => Scene { ..like, kind: :curb, size: (stop.size + 5) / 10 * 10 }
    else => Scene { ..like, kind: :branch, size: (stop.size + 5) / 10 * 10 }
  }
}

// The curb or branch that's one notch further from the limit, or nearer if the slider ends there.
fn backup(stop: Scene) -> Scene {
  near = nearest(stop)
  goes_up = if near.kind == :curb {
    near.size is 0..=10 | 30..=70
  } else {
    near.size <= 120 or (near.size < 240 and not stop.is_hazard())
  }

  Scene { ..near, size: if goes_up { near.size + 10 } else { near.size - 10 } }
}

proof fn water_is_won(memory: Memory, stop: Scene) {
  require is_schooled(memory), is_at_work(stop), stop.kind.measure == :depth
  claim gets_right(memory, stop)

  near = lesson_about(memory, nearest(stop))
  lesson_stands_for(memory, stop, nearest(stop))

  // Two puddles may both be recalled at a shallow lake, but they're too far off to win.
  prove every rival in memory.lessons {
    rival.moral() == near.moral()
      or 2 * (difference(stop, rival.scene) + 1) >= 3 * (difference(stop, near.scene) + 1)
  } by {
    rivals_are_further(stop, rival.scene)
  }

  one_outvotes_the_distant(memory, stop, near)
}

proof fn the_rest_are_won(memory: Memory, stop: Scene) {
  require is_schooled(memory), is_at_work(stop), stop.kind.measure != :depth
  claim gets_right(memory, stop)

  matches_agree(stop)
  (near, next) = (lesson_about(memory, nearest(stop)), lesson_about(memory, backup(stop)))
  lesson_stands_for(memory, stop, nearest(stop))
  lesson_stands_for(memory, stop, backup(stop))
  prove every rival in memory.lessons {
    rival.moral() == near.moral() or difference(stop, rival.scene) > difference(stop, near.scene)
  } by {
    rivals_are_further(stop, rival.scene)
  }

  prove every one in memory.lessons {
    every other in memory.lessons {
      if rivals(one, next, stop) and rivals(other, next, stop) {
        difference(one.scene, other.scene) == 0
      }
    }
  } by {
    one_rival_at_most(stop, one.scene, other.scene)
  }

  two_outvote_one(memory, stop, near, next)
}

proof fn lesson_stands_for(memory: Memory, stop: Scene, known: Scene) {
  require is_schooled(memory), is_at_school(known)

  spec lesson = lesson_about(memory, known)
  claim memory.lessons.has(lesson) and (lesson.moral() == :refuse) == known.is_hazard()
  claim difference(known, lesson.scene) == 0
    and difference(stop, lesson.scene) == difference(stop, known)
}

proof fn matches_agree(stop: Scene) {
  require is_at_work(stop)

  spec near = nearest(stop)
  spec next = backup(stop)
  claim is_at_school(near) and near.is_hazard() == stop.is_hazard()
  claim if stop.kind.measure != :depth {
    is_at_school(next)
      and next.is_hazard() == stop.is_hazard()
      and difference(near, next) > 0
      and difference(stop, near) <= difference(stop, next)
  }
}

spec fn misleads(known: Scene, stop: Scene) -> Bool {
  is_at_school(known) and known.is_hazard() != stop.is_hazard()
}

proof fn rivals_are_further(stop: Scene, rival: Scene) {
  require is_at_work(stop)

  spec least = difference(stop, nearest(stop))
  claim if misleads(rival, stop) { difference(stop, rival) > least }
  claim if misleads(rival, stop) and stop.kind.measure == :depth {
    2 * (difference(stop, rival) + 1) >= 3 * (least + 1)
  }
}

proof fn one_rival_at_most(stop: Scene, one: Scene, other: Scene) {
  require is_at_work(stop), stop.kind.measure != :depth

  spec reach = difference(stop, backup(stop))
  claim if misleads(one, stop)
      and difference(stop, one) <= reach
      and misleads(other, stop)
      and difference(stop, other) <= reach {
    difference(one, other) == 0
  }
}
