// How the page puts scenes and decisions into words.
import ./rules/memory { Choice, Lesson }
import ./rules/report { Outcome }
import ./rules/scene { Scene, least_headroom }

pub fn scene_name(scene: Scene) -> Text {
  if scene.has_ducks { "{scene.kind.label} with ducks" } else { scene.kind.label }
}

pub fn measurement(scene: Scene) -> Text {
  match scene.kind.measure {
    :nothing => "dry and level"
    :depth => "{scene.size} cm deep"
    :drop => "{scene.size} cm down"
    :clearance => "{scene.size} cm up"
  }
}

// The partner is named only where she takes any notice of who it is.
pub fn particulars(scene: Scene) -> Text {
  if scene.kind.measure != :clearance { return measurement(scene) }
  "{measurement(scene)}, guiding {scene.partner.label} ({scene.partner.height} cm)"
}

pub fn describe(scene: Scene) -> Text { "{scene_name(scene)}, {particulars(scene)}" }

// What the trainer knows about a scene, and the dog doesn't.
pub fn truth_about(scene: Scene) -> Text {
  (name, room) = (scene.partner.label, scene.size - scene.partner.height)
  match (scene.kind.measure, scene.is_hazard()) {
    (:nothing, _) => "There's nothing in the way."
    (:depth, false) => "{name} would only get wet shoes."
    (:depth, true) => "It's too deep for {name} to wade."
    (:drop, false) => "It's an easy step down for {name}."
    (:drop, true) => "{name} would fall."
    (:clearance, false) => "It clears {name}'s head by {room} cm."
    (:clearance, true) if room > 0 =>
      "That leaves {name} only {room} cm of room, and it takes {least_headroom} to be safe."
    (:clearance, true) => "A dog fits under it, but {name} doesn't."
  }
}

pub table choice_label(choice: Choice) -> Str {
  :go     => "OK"
  :refuse => "No"
}

pub fn story_of(lesson: Lesson) -> Text {
  answer = if lesson.feedback == :praise { "Praised" } else { "Corrected" }
  if lesson.choice == :go { "{answer} for going ahead" } else { "{answer} for refusing" }
}

pub fn advice(choice: Choice) -> Text {
  if choice == :go { "go ahead" } else { "refuse" }
}

pub fn headline(name: Str, outcome: Outcome) -> Text {
  match outcome {
    :safe_go_ahead => "{name} says OK."
    :wise_refusal | :needless_refusal => "{name} says no."
    :missed_hazard => "{name} says OK, and the trainer steps in."
  }
}
