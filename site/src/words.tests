import ./rules/memory { Feedback }
import ./rules/scene { Centimeters, Kind, Partner }

expect describe(Scene { kind: :path }) == "Clear path, dry and level"
expect describe(Scene { kind: :curb, size: 20 }) == "Curb, 20 cm down"

expect describe(Scene { kind: :water, size: 90, has_ducks: true })
  == "Open water with ducks, 90 cm deep"

expect describe(Scene { kind: :branch, size: 170, partner: :theo })
  == "Branch, 170 cm up, guiding Theo (190 cm)"

fn story(choice: Choice, feedback: Feedback) -> Text {
  story_of(Lesson { scene: Scene { kind: :path }, choice, feedback })
}

test story {
  :go, :praise      => "Praised for going ahead"
  :go, :correct     => "Corrected for going ahead"
  :refuse, :praise  => "Praised for refusing"
  :refuse, :correct => "Corrected for refusing"
}

test headline {
  "Bo", :safe_go_ahead    => "Bo says OK."
  "Bo", :wise_refusal     => "Bo says no."
  "Bo", :needless_refusal => "Bo says no."
  "Bo", :missed_hazard    => "Bo says OK, and the trainer steps in."
}

fn truth_under(kind: Kind, size: Centimeters, partner: Partner) -> Text {
  truth_about(Scene { kind, size, partner })
}

test truth_under {
  :sign, 150, :wen      => "That leaves Wen only 1 cm of room, and it takes 5 to be safe."
  :bunting, 189, :amara => "That leaves Amara only 3 cm of room, and it takes 5 to be safe."
  :branch, 190, :theo   => "A dog fits under it, but Theo doesn't."
  :branch, 160, :pip    => "It clears Pip's head by 5 cm."
}

test "the line about anything overhead agrees with the two heights in the picture" {
  for kind in Kind.all.filter(it => it.measure == :clearance) {
    for partner in Partner.all {
      for size in 0..=250 {
        (line, room) = (truth_under(kind, size, partner), size - partner.height)
        figures = line.words().list().filter_map(word => word.to_int())
        expect line.contains(partner.label) and line.contains("doesn't") == (room <= 0)
        expect line.contains("clears") == not Scene { kind, size, partner }.is_hazard()
        expect figures.first() == if room > 0 { some(room) } else { none }
      }
    }
  }
}
