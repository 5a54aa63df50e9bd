import ./rules/memory { Feedback }

expect describe(Scene { kind: :path }) == "Clear path, dry and level"
expect describe(Scene { kind: :curb, size: 20 }) == "Curb, 20 cm down"

expect describe(Scene { kind: :water, size: 90, has_ducks: true })
  == "Open water with ducks, 90 cm deep"

expect describe(Scene { kind: :branch, size: 170, partner: :theo })
  == "Branch, 170 cm up, guiding Theo (190 cm)"

fn story(choice: Choice, feedback: Feedback) -> Text {
  story_of(Lesson { scene: Scene { kind: :path }, choice, feedback })
}

test story {
  :go, :praise      => "Praised for going ahead"
  :go, :correct     => "Corrected for going ahead"
  :refuse, :praise  => "Praised for refusing"
  :refuse, :correct => "Corrected for refusing"
}

test headline {
  "Bo", :safe_go_ahead    => "Bo says OK."
  "Bo", :wise_refusal     => "Bo says no."
  "Bo", :needless_refusal => "Bo says no."
  "Bo", :missed_hazard    => "Bo says OK, and the trainer steps in."
}
