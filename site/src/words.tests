expect describe(Scene { kind: :path }) == "Clear path, dry and level"
expect describe(Scene { kind: :curb, size: 20 }) == "Curb, 20 cm down"

expect describe(Scene { kind: :water, size: 90, has_ducks: true })
  == "Open water with ducks, 90 cm deep"

expect describe(Scene { kind: :branch, size: 170, partner: :theo })
  == "Branch, 170 cm up, guiding Theo (190 cm)"
