// How the page puts scenes and decisions into words.
import ./rules/scene { Scene }

pub fn scene_name(scene: Scene) -> Text {
  if scene.has_ducks { "{scene.kind.label} with ducks" } else { scene.kind.label }
}

pub fn measurement(scene: Scene) -> Text {
  match scene.kind.measure {
    :nothing => "dry and level"
    :depth => "{scene.size} cm deep"
    :drop => "{scene.size} cm down"
    :clearance => "{scene.size} cm up"
  }
}

// The partner is named only where she takes any notice of who it is.
pub fn particulars(scene: Scene) -> Text {
  if scene.kind.measure != :clearance { return measurement(scene) }
  "{measurement(scene)}, guiding {scene.partner.label} ({scene.partner.height} cm)"
}

pub fn describe(scene: Scene) -> Text { "{scene_name(scene)}, {particulars(scene)}" }
