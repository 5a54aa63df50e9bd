// How a scene strikes the dog, and how unlike each other two scenes seem to her.
import ./scene { Centimeters, Scene }

// How much each thing stands out just by being there, against a centimeter's difference in size.
// Water stands out so much that a puddle is more like a lake than like a dry path. Ducks never
// matter, but she has no way to know that.
const glint_of_water = 150
const sight_of_an_edge = 60
const fuss_of_ducks = 50

// She wouldn't notice anything that hung this high.
const out_of_sight = 300

type Strength = Int where 0 <= it <= 400

data Impression {
  water: Strength = 0,
  drop: Strength = 0,
  overhead: Strength = 0,
  partner: Strength = 0,
  ducks: Strength = 0,
}

fn impression(scene: Scene) -> Impression {
  ducks = if scene.has_ducks { fuss_of_ducks } else { 0 }
  match scene.kind.measure {
    :nothing => Impression { ducks }
    :depth => Impression { ducks, water: glint_of_water + scene.size }
    :drop => Impression { ducks, drop: sight_of_an_edge + scene.size }

    // She looks up at her partner only when there's something else up there.
    :clearance => Impression {
      ducks,
      overhead: out_of_sight - scene.size,
      partner: scene.partner.height,
    }
  }
}

// This is 0 for scenes that she can't tell apart, and grows as they differ.
pub fn difference(one: Scene, other: Scene) -> Int {
  claim 0 <= result <= 2000

  (a, b) = (impression(one), impression(other))
  (a.water - b.water).abs()
    + (a.drop - b.drop).abs()
    + (a.overhead - b.overhead).abs()
    + (a.partner - b.partner).abs()
    + (a.ducks - b.ducks).abs()
}

pub proof fn likeness_is_mutual(one: Scene, other: Scene) {
  claim difference(one, one) == 0
  claim difference(one, other) == difference(other, one)
}

// The game is fair, because a hazard never looks exactly like something safe.
pub proof fn danger_can_be_sensed(one: Scene, other: Scene) {
  claim if one.is_hazard() != other.is_hazard() { difference(one, other) > 0 }
}

// She tells scenes apart by their shape, their size and their ducks, and by her partner only when
// there's something overhead. So a lesson never replaces one about a scene that differs in those.
pub proof fn what_she_tells_apart(one: Scene, other: Scene) {
  claim (difference(one, other) == 0)
    == (one.kind.measure == other.kind.measure
      and (one.kind.measure == :nothing or one.size == other.size)
      and (one.kind.measure != :clearance or one.partner == other.partner)
      and one.has_ducks == other.has_ducks)
}

// Of two scenes that differ only in size, each centimeter counts the same.
pub proof fn likeness_follows_size(scene: Scene, size: Centimeters) {
  require scene.kind.measure != :nothing
  claim difference(scene, Scene { ..scene, size }) == (scene.size - size).abs()
}
