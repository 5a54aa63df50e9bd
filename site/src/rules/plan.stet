// What the school can set up, and the practice walk that the player lays out from that.
import ./scene { Centimeters, Kind, Partner, Scene }

pub const most_stops = 8
pub const volunteers: List<Partner> = [:pip, :theo]

// Each prop comes in the sizes on its slider.
pub table Prop | kind: Kind | least: Centimeters | most: Centimeters | step: Centimeters
    | usual: Centimeters {
  puddle | :puddle | 2   | 14  | 3  | 8
  water  | :water  | 20  | 120 | 20 | 80
  curb   | :curb   | 10  | 80  | 10 | 10
  branch | :branch | 120 | 240 | 10 | 140
  path   | :path   | 0   | 0   | 1  | 0
}

pub fn Prop.sizes(self) -> List<Centimeters> {
  var sizes = List<Centimeters>()
  for notch in 0..=(@most - @least) / @step { sizes.push(@least + notch * @step) }
  sizes
}

pub fn Prop.comes_in(self, size: Centimeters) -> Bool {
  @least <= size <= @most and (size - @least) % @step == 0
}

// Every scene that the school can set up.
pub fn practice_scenes() -> List<Scene> {
  claim every scene in result { scene.partner is :pip | :theo }

  var scenes = List<Scene>()
  for prop in Prop.all {
    for size in prop.sizes() {
      for partner in volunteers {
        plain = Scene { kind: prop.kind, size, partner }
        scenes += [plain, Scene { ..plain, has_ducks: true }]
      }
    }
  }

  scenes
}

pub data Stop { key id: Int, prop: Prop, size: Centimeters, has_ducks: Bool }

pub fn Stop.scene(self, partner: Partner) -> Scene {
  Scene { kind: @prop.kind, size: @size, has_ducks: @has_ducks, partner }
}

pub data Plan {
  stops: List<Stop> = [],
  partner: Partner = :pip,
  selected_id: Int? = none,
  next_id: Int = 0,
}

// The first walk is chosen to show the trouble: once she's warned off the lake, she balks at the
// puddle.
pub fn first_plan() -> Plan {
  var plan = Plan {}
  for prop in [Prop.water, Prop.puddle, Prop.curb, Prop.branch] { plan.add(prop, prop.usual) }
  plan.select_first()
  plan
}

pub fn Plan.scenes(self) -> List<Scene> { @stops.map(stop => stop.scene(@partner)) }
pub fn Plan.is_full(self) -> Bool { @stops.size >= most_stops }
pub fn Plan.selected_position(self) -> Size? { @stops.find_where(stop => stop.id == @selected_id) }
pub fn Plan.select_first(edit self) { @selected_id = @stops.first()?.id }

// Adds a stop at the end and selects it, unless the walk is full.
pub fn Plan.add(edit self, prop: Prop, size: Centimeters, has_ducks: Bool = false) {
  if @is_full() { return }
  @stops.push(Stop { id: @next_id, prop, size, has_ducks })
  @selected_id = @next_id
  @next_id += 1
}

// The selection passes to the stop that takes its place, or else to the last one.
pub fn Plan.remove_selected(edit self) {
  position = @selected_position() else return
  _ = @stops.remove(position)
  @selected_id = if position < @stops.size { @stops[position].id } else { @stops.last()?.id }
}
