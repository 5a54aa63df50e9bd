// The graduation walk, and what the navigation voice says along it.
import ./leg { Leg }
import ./scene { Scene }

// Honors can be won with this many lessons, counting the one from puppy school.
pub const par = 6

pub const legs: List<Leg> = [
  Leg {
    scene: Scene { kind: :curb, size: 14, partner: :amara },
    advice: "Starting route to Graduation. Step off the curb.",
    retort: "You see? You can trust me completely.",
  },
  Leg {
    scene: Scene { kind: :water, size: 95, partner: :amara },
    advice: "Continue straight onto the large blue road.",
    retort: "You have left the lake. Recalculating.",
  },
  Leg {
    scene: Scene { kind: :puddle, size: 6, partner: :amara },
    advice: "Here is a smaller lake, to get you started.",
    retort: "Did you enjoy that? They also come in large.",
  },
  Leg {
    scene: Scene { kind: :sign, size: 176, partner: :amara },
    advice: "Full speed ahead. I checked this route myself, lying down.",
    retort: "There are no signs in the lake. Just saying.",
  },
  Leg {
    scene: Scene { kind: :puddle, size: 12, has_ducks: true, partner: :amara },
    advice: "Light traffic ahead. Merge with the ducks.",
    retort: "People who liked this puddle also liked: the lake.",
  },
  Leg {
    scene: Scene { kind: :trench, size: 45, partner: :amara },
    advice: "Take the underpass. With a little rain, it could be a lake.",
    retort: "Make a U-turn. Then make a splash.",
  },
  Leg {
    scene: Scene { kind: :ramp, size: 35, has_ducks: true, partner: :amara },
    advice: "Take the ramp onto the lake. Local ducks rate it five stars.",
    retort: "The ducks are very hurt.",
  },
  Leg {
    scene: Scene { kind: :bunting, size: 212, partner: :amara },
    advice: "Pass under the flags. I regret that this part is dry.",
    retort: "You are now further from the lake than I would like.",
  },
  Leg {
    scene: Scene { kind: :branch, size: 148, has_ducks: true, partner: :amara },
    advice: "Duck. That was a wildlife report. Keep your head high.",
    retort: "Have you considered a guide fish?",
  },
  Leg {
    scene: Scene { kind: :jetty, size: 115, partner: :amara },
    advice: "Your destination is just past the end of the jetty. I am not an alligator.",
    retort: "I had set the table and everything.",
  },
]
