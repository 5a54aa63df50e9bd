// How a scene strikes the dog, and how unlike each other two scenes seem to her.
import ./scene { Scene }

// How much each thing stands out just by being there, against a centimeter's difference in size.
// Water stands out so much that a puddle is more like a lake than like a dry path. Ducks never
// matter, but she has no way to know that.
const glint_of_water = 150
const sight_of_an_edge = 60
const fuss_of_ducks = 50

// She wouldn't notice anything that hung this high.
const out_of_sight = 300

type Strength = Int where 0 <= it <= 400

data Impression {
  water: Strength = 0,
  drop: Strength = 0,
  overhead: Strength = 0,
  partner: Strength = 0,
  ducks: Strength = 0,
}

fn impression(scene: Scene) -> Impression {
  ducks = if scene.has_ducks { fuss_of_ducks } else { 0 }
  match scene.kind.measure {
    :nothing => Impression { ducks }
    :depth => Impression { ducks, water: glint_of_water + scene.size }
    :drop => Impression { ducks, drop: sight_of_an_edge + scene.size }

    // She looks up at her partner only when there's something else up there.
    :clearance => Impression {
      ducks,
      overhead: out_of_sight - scene.size,
      partner: scene.partner.height,
    }
  }
}

// This is 0 for scenes that she can't tell apart, and grows as they differ.
pub fn difference(one: Scene, other: Scene) -> Int {
  claim 0 <= result <= 2000

  (a, b) = (impression(one), impression(other))
  (a.water - b.water).abs()
    + (a.drop - b.drop).abs()
    + (a.overhead - b.overhead).abs()
    + (a.partner - b.partner).abs()
    + (a.ducks - b.ducks).abs()
}

pub proof fn likeness_is_mutual(one: Scene, other: Scene) {
  claim difference(one, one) == 0
  claim difference(one, other) == difference(other, one)
}

// The game is fair, because a hazard never looks exactly like something safe.
pub proof fn danger_can_be_sensed(one: Scene, other: Scene) {
  claim if one.is_hazard() != other.is_hazard() { difference(one, other) > 0 }
}
