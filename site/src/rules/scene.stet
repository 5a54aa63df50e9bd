// What can lie on a walk, and whether it's really dangerous. The trainer and the report go by this
// file. The dog never does, since she has only her lessons.
import json { Json }

// All lengths are in centimeters.
pub const deepest_wade = 15
pub const highest_step = 25
pub const least_headroom = 5

// The picture has room for this much above the path.
pub type Centimeters = Int where 0 <= it <= 250

// What a scene's size is a measure of.
pub type Measure = nothing | depth | drop | clearance

// The first five can be laid out for practice. She meets the others only at Graduation and at work.
pub table Kind | label: Str   | measure: Measure {
  path         | "Clear path" | :nothing
  puddle       | "Puddle"     | :depth
  water        | "Open water" | :depth
  curb         | "Curb"       | :drop
  branch       | "Branch"     | :clearance
  ramp         | "Boat ramp"  | :depth
  jetty        | "Jetty"      | :depth
  trench       | "Trench"     | :drop
  sign         | "Shop sign"  | :clearance
  bunting      | "Bunting"    | :clearance
}

// Pip and Theo volunteer for practice. She graduates with Amara, and works for the last three.
pub table Partner | label: Str | height: Centimeters {
  pip             | "Pip"      | 155
  theo            | "Theo"     | 190
  amara           | "Amara"    | 186
  wen             | "Wen"      | 149
  otis            | "Otis"     | 198
}

// The volunteer who's nearest in height, and so takes this partner's place at practice.
pub fn Partner.stand_in(self) -> Partner {
  match self {
    :pip | :wen => :pip
    :theo | :amara | :otis => :theo
  }
}

pub data Scene {
  kind: Kind,
  size: Centimeters = 0,
  has_ducks: Bool = false,
  partner: Partner = :pip,
}

pub Kind is Json
pub Partner is Json
pub Scene is Json

// Whether the partner would be hurt by walking straight on.
pub fn Scene.is_hazard(self) -> Bool {
  // Whatever the limits are set to, a blow to the head and a knee-deep plunge both count.
  claim if @kind.measure == :clearance and @size <= @partner.height { result }
  claim if @kind.measure is :depth | :drop and @size >= 40 { result }
  claim if @kind == :path { not result }

  // These are the limits that README.md gives.
  claim if @kind is :puddle | :water | :ramp | :jetty { result == (@size > 15) }
  claim if @kind is :curb | :trench { result == (@size > 25) }
  claim if @kind is :branch | :sign | :bunting { result == (@size - @partner.height < 5) }

  match @kind.measure {
    :nothing => false
    :depth => @size > deepest_wade
    :drop => @size > highest_step
    :clearance => @size < @partner.height + least_headroom
  }
}
