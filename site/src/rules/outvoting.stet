// Lemmas on when a close lesson wins the vote, for the proofs in winning.stet and for
// `lessons_stick`. Nothing here is built into the page.
import ./decision { Decision, Reason, decide, pull_before_falloff }
import ./memory { Lesson, Memory }
import ./scene { Scene }
import ./senses { difference }

// A close lesson outvotes any two that are half as far again.
pub proof fn one_outvotes_the_distant(memory: Memory, scene: Scene, near: Lesson) {
  require memory.lessons.has(near)
  require every rival in memory.lessons {
    rival.moral() == near.moral()
      or 2 * (difference(scene, rival.scene) + 1) >= 3 * (difference(scene, near.scene) + 1)
  }

  claim decide(memory, scene).choice() == near.moral()

  made = decide(memory, scene)
  prove every rank in 0..made.reasons.size {
    made.reasons[rank].lesson.moral() == near.moral()
      or 2 * made.reasons[rank].pull < made.reasons[0].pull
  } by {
    pull_falls(made.reasons[0], made.reasons[rank], scene)
  }

  first_reason_wins(made)
}

// Two lessons that agree win, if one is closer than any rival, and the other than all but one.
pub proof fn two_outvote_one(memory: Memory, scene: Scene, near: Lesson, next: Lesson) {
  require memory.lessons.has(near), memory.lessons.has(next)
  require near != next, near.moral() == next.moral()
  require difference(scene, near.scene) <= difference(scene, next.scene)
  require every rival in memory.lessons {
    rival.moral() == near.moral() or difference(scene, rival.scene) > difference(scene, near.scene)
  }

  require every one in memory.lessons {
    every other in memory.lessons {
      if rivals(one, next, scene) and rivals(other, next, scene) { one == other }
    }
  }

  claim decide(memory, scene).choice() == near.moral()

  // Both lessons rank above any second rival.
  reasons_are_ranked(memory, scene, near)
  reasons_are_ranked(memory, scene, next)
  made = decide(memory, scene)
  prove every rank in 0..made.reasons.size {
    made.reasons[rank].lesson.moral() == near.moral()
      or made.reasons[rank].pull < made.reasons[0].pull
  }

  // A second rival would be further off than `next`, so there's no room for it among three.
  prove pull_against_first(made, 1) == 0 or pull_against_first(made, 2) == 0
  first_reason_wins(made)
}

pub spec fn rivals(rival: Lesson, lesson: Lesson, scene: Scene) -> Bool {
  rival.moral() != lesson.moral()
    and difference(scene, rival.scene) <= difference(scene, lesson.scene)
}

spec fn pull_against_first(made: Decision, rank: Int) -> Int {
  reason = made.reasons.get(rank) else return 0
  if reason.lesson.moral() == made.reasons[0].lesson.moral() { 0 } else { reason.pull }
}

proof fn first_reason_wins(made: Decision) {
  require pull_against_first(made, 1) + pull_against_first(made, 2) < made.reasons[0].pull
  claim made.choice() == made.reasons[0].lesson.moral()
}

// This is what `recall` claims in decision.stet, put in terms of a decision's reasons.
proof fn reasons_are_ranked(memory: Memory, scene: Scene, known: Lesson) {
  require memory.lessons.has(known)

  spec reasons = decide(memory, scene).reasons
  claim every rank in 0..reasons.size {
    memory.lessons.has(reasons[rank].lesson)
      and pull_before_falloff(reasons[rank], scene) == pull_before_falloff(reasons[0], scene)
  }

  claim difference(scene, reasons[0].lesson.scene) <= difference(scene, known.scene)
  claim if reasons.size == 3 {
    reasons[1].lesson != reasons[2].lesson
      and difference(scene, reasons[1].lesson.scene) <= difference(scene, reasons[2].lesson.scene)
      and (known == reasons[0].lesson
        or known == reasons[1].lesson
        or difference(scene, reasons[2].lesson.scene) <= difference(scene, known.scene))
  }
}

proof fn pull_falls(near: Reason, far: Reason, scene: Scene) {
  spec short = difference(scene, near.lesson.scene) + 1
  spec long = difference(scene, far.lesson.scene) + 1

  require pull_before_falloff(near, scene) == pull_before_falloff(far, scene)

  claim if 2 * long >= 3 * short { 2 * far.pull < near.pull }
}
