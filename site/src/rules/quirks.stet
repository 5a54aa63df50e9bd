// The gaps in her education, found by asking what she'd do in every scene that the school has.
import ./decision { decide }
import ./memory { Memory }
import ./plan { practice_scenes }
import ./report { outcome_of }
import ./scene { Partner, Scene }

// The dangerous ones are first.
pub table Quirk     | symptom: Str                     | cure: Str {
  swims             | "She'd walk into a lake."        | "Show her open water that's too deep to wade."
  leaps             | "She'd step off a ledge."        | "Make a curb too high, and walk her up to it."
  never_looks_up    | "She doesn't look up."           | "Hang a branch that's too low for Pip."
  forgets_height    | "She forgets that Theo is tall." | "Give him the low branches too, even those that Pip clears."
  minds_ducks       | "She thinks the ducks matter."   | "Put ducks on something safe, and on a hazard."
  balks_at_puddles  | "She balks at puddles."          | "Teach her that shallow water is fine."
  balks_at_curbs    | "She won't step off a curb."     | "Teach her that a low one is fine."
  balks_at_branches | "She distrusts trees."           | "Teach her that one with room under it is fine."
  on_strike         | "She refuses a clear path."      | "Remind her that forward means forward."
}

// She may have had a quirk's usual cure already, so a note also has a scene that she still gets
// wrong.
pub data Note { key quirk: Quirk, scene: Scene }

// There's one for each quirk that she has.
pub fn notes_on(memory: Memory) -> List<Note> {
  claim every note in result { gets_wrong(memory, note.scene) }
  claim result.is_empty() == every scene in practice_scenes() { not gets_wrong(memory, scene) }
  claim every note in result { shows_what_height_does(note.quirk, note.scene) }

  found = practice_scenes()
    .filter_map(scene => quirk_in(memory, scene).map(quirk => Note { quirk, scene }))
  Quirk.all.filter_map(quirk => found.first_where(note => note.quirk == quirk))
}

// A note that blames Theo's height has a branch where his height makes all the difference, and one
// that blames her for not looking up has a branch where it makes none.
spec fn shows_what_height_does(quirk: Quirk, scene: Scene) -> Bool {
  match quirk {
    :forgets_height =>
      scene.partner == :theo and is_too_low(scene, :theo) and not is_too_low(scene, :pip)
    :never_looks_up => is_too_low(scene, :theo) and is_too_low(scene, :pip)
    else => true
  }
}

spec fn is_too_low(scene: Scene, partner: Partner) -> Bool {
  scene.kind.measure == :clearance and scene.size - partner.height < 5
}

fn gets_wrong(memory: Memory, scene: Scene) -> Bool {
  claim result == (scene.is_hazard() == (decide(memory, scene).choice() == :go))

  outcome_of(decide(memory, scene)).is_mistake
}

fn quirk_in(memory: Memory, scene: Scene) -> Quirk? {
  claim (result is not none) == gets_wrong(memory, scene)
  claim if result is some(quirk) and scene.partner is :pip | :theo {
    shows_what_height_does(quirk, scene)
  }

  if not gets_wrong(memory, scene) { return none }
  if not gets_wrong(memory, Scene { ..scene, has_ducks: false }) { return :minds_ducks }
  match (scene.kind.measure, scene.is_hazard()) {
    (:depth, true) => :swims
    (:drop, true) => :leaps
    (:clearance, true) if Scene { ..scene, partner: :pip }.is_hazard() => :never_looks_up
    (:clearance, true) => :forgets_height
    (:depth, false) => :balks_at_puddles
    (:drop, false) => :balks_at_curbs
    (:clearance, false) => :balks_at_branches
    (:nothing, _) => :on_strike
  }
}
