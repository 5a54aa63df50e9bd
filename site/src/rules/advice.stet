// What the navigation voice says on a working day.
import ./leg { Leg }
import ./scene { Kind, Scene }
import ./workday { DayNumber }

// The lines come round in turn, so that none is heard twice in a day, and a report that's reopened
// has the same ones.
pub fn legs_on(day: DayNumber, stops: [Scene]) -> List<Leg> {
  List.filled_by(stops.size, position => {
    (scene, earlier) = (stops[position], stops[..position])
    var advice = in_turn(advice_for(scene.kind), day, earlier.count(it => it.kind == scene.kind))
    if scene.has_ducks {
      advice += " " + in_turn(duck_reports, day, earlier.count(it => it.has_ducks))
    }

    retorts = retorts_for(scene)
    Leg {
      scene,
      advice,
      retort: in_turn(retorts, day, earlier.count(it => retorts_for(it) == retorts)),
    }
  })
}

fn in_turn(lines: [Text], day: DayNumber, already_said: Size) -> Text {
  lines[(day % lines.size + already_said) % lines.size]
}

// Each line has to suit its kind at any size, with ducks or without.
fn advice_for(kind: Kind) -> List<Text> {
  match kind {
    :path => ["The path is clear. I apologize."]
    :puddle => [
      "Enter the puddle. Think of it as a free sample.",
      "Puddle ahead. For the full effect, lie down.",
      "Take the puddle. It has ambitions.",
      "Stand in this puddle until it becomes a lake.",
    ]
    :water => [
      "Continue onto the water. It has just been resurfaced.",
      "Keep straight. My map shows this water as a parking lot.",
      "Cross the open water to save four minutes.",
      "Your bus stop has moved. It is now under the water.",
    ]
    :ramp => [
      "Take the on-ramp, and merge with the boats.",
      "Follow the ramp. It is the step-free entrance to the lake.",
      "Proceed down the ramp, and launch yourself.",
      "This ramp is for boats. Have you tried being a boat?",
    ]
    :jetty => [
      "Take the jetty. It is most of a bridge.",
      "At the end of the jetty, continue straight.",
      "Board the ferry from this jetty. The ferry is optional.",
      "Walk off the jetty. Lunch is at noon, and you are invited.",
    ]
    :curb => [
      "Stride off the curb. I have not measured it.",
      "Take the curb at a run. The lake is downhill.",
      "There is no curb on my map, so do not slow down.",
      "Leap from the curb. It is good practice for diving.",
    ]
    :trench => [
      "Enter the trench. It is a canal that has not opened yet.",
      "Take the trench to the lower level.",
      "Ignore the cones. They want the trench for themselves.",
      "Your route now includes a complimentary trench.",
    ]
    :branch => [
      "Proceed through your local branch.",
      "Walk tall. The branch will give way first.",
      "Branch ahead. Try it on tiptoe.",
      "Keep going. That branch is mostly leaves.",
    ]
    :sign => [
      "Head for the sign. I mean that literally.",
      "You asked for a sign. Approach it at speed.",
      "Bait and bagels ahead. Jump for the sign.",
      "Follow the sign, as closely as your forehead allows.",
    ]
    :bunting => [
      "Sprint for the flags. I believe that you are winning.",
      "Continue through the flags, and wear them home.",
      "The flags are for the lake festival. Chin up.",
      "Flags ahead. None of them is a warning, not even the red ones.",
    ]
  }
}

const duck_reports: List<Text> = [
  "The ducks agree with me.",
  "Expect minor duck delays.",
  "Those ducks are not on my payroll.",
  "Two out of two ducks recommend it.",
]

// She has done the right thing, so she has gone round a hazard, or through something safe.
fn retorts_for(scene: Scene) -> List<Text> {
  match (scene.kind.measure, scene.is_hazard()) {
    (:nothing, _) => ["I will try to do worse."]
    (:depth, true) => [
      "You have missed the lake. Recalculating.",
      "But I had warmed it up for you.",
    ]
    (:depth, false) => ["Wet shoes are a start.", "Lovely. Next time, up to the neck."]
    (:drop, true) => ["That was the fastest way down.", "Your dog has canceled the descent."]
    (:drop, false) => ["One small step toward the lake.", "I had hoped for more of a plunge."]
    (:clearance, true) => [
      "It would only have been the top of the head.",
      "An alligator would have fit.",
    ]
    (:clearance, false) => ["Missed. I mean, well done.", "Have you considered a taller hat?"]
  }
}
