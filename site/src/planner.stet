// The controls for laying out a practice walk.
import icons { Icon }
import extra/sortable { Sortable }
import ./rules/plan { Plan, Prop, most_stops, volunteers }
import ./rules/scene { Partner }
import ./thumbnail { Thumbnail }
import ./words

fn random_plan() -> Plan {
  var drawn = Plan { partner: volunteers[Random.below(volunteers.size)] }
  var props: List<Prop> = [:puddle, :water, :curb, :curb, :branch, :branch]
  while not props.is_empty() {
    prop = props.remove(Random.below(props.size))
    sizes = prop.sizes()
    drawn.add(prop, sizes[Random.below(sizes.size)], has_ducks: Random.below(3) == 0)
  }

  drawn.select_first()
  drawn
}

pub view Planner(edit layout: Plan, on.start) {
  <div class="desk">
    <section class="panel">
      <header>
        <h2>"Lay out a walk"</h2>
        <PartnerPicker chosen={edit @layout.partner}/>
        <button class="primary" disabled={@layout.stops.is_empty()} on.click={on.start()}>
          <Icon name={icons.paw_print}/>"Start the walk"
        </button>
      </header>
      <Stops layout={edit @layout}/>
      <div class="row props">
        for prop in Prop.all {
          <button
            class="small"
            aria-label="Add {prop.kind.label.lower_ascii()}"
            disabled={@layout.is_full()}
            on.click={@layout.add(prop, prop.usual)}
          >
            <Icon name={icons.plus}/>{prop.kind.label}
          </button>
        }
        <button class="small ghost end" on.click={@layout = random_plan()}>
          <Icon name={icons.dices}/>"Surprise her"
        </button>
      </div>
    </section>
    <section class="panel editor">
      if @layout.selected_position() is some(position) {
        <StopEditor key={@layout.selected_id} layout={edit @layout} position={position}/>
      } else {
        <p class="muted">"Once the walk has a stop, you can change its size here."</p>
      }
    </section>
  </div>
}

pub view PartnerPicker(edit chosen: Partner) {
  <div class="segmented" role="group" aria-label="Her partner">
    for partner in volunteers {
      <button aria-pressed={@chosen == partner} on.click={@chosen = partner}>
        "With {partner.label}, {partner.height} cm"
      </button>
    }
  </div>
}

view Stops(edit layout: Plan) {
  if @layout.stops.is_empty() {
    <p class="no-stops">"There's nothing on this walk yet. Add up to {most_stops} stops."</p>
    return
  }

  <Sortable
    class="stops"
    items={@layout.stops}
    id={stop => stop.id}
    name={stop => stop.prop.kind.label}
    label="Stops"
    flow={:across}
    on.move={value.apply(edit @layout.stops, stop => stop.id)}
  >
    view row(stop) {
      scene = stop.scene(@layout.partner)
      <button
        class="plain stop"
        aria-label={words.describe(scene)}
        aria-pressed={stop.id == @layout.selected_id}
        on.click={@layout.selected_id = stop.id}
      >
        <Thumbnail scene={scene}/>
        <strong>{scene.kind.label}</strong>
        <small>{words.measurement(scene)}</small>
      </button>
    }
  </Sortable>
}

view StopEditor(edit layout: Plan, position: Size) {
  stop = @layout.stops.get(position) else return
  scene = stop.scene(@layout.partner)

  <header>
    <h2>"Stop {position + 1}: {scene.kind.label}"</h2>
    <button class="small ghost" on.click={@layout.remove_selected()}>
      <Icon name={icons.trash_2}/>"Remove"
    </button>
  </header>
  if stop.prop != :path {
    <label>
      {words.measurement(scene)}
      <input
        type="range"
        key={stop.prop}
        aria-label="Size"
        aria-valuetext={words.measurement(scene)}
        min={stop.prop.least}
        max={stop.prop.most}
        step={stop.prop.step}
        value={edit @layout.stops[position].size}
      />
    </label>
  }
  <label>
    <input type="checkbox" role="switch" checked={edit @layout.stops[position].has_ducks}/>
    "Ducks"
  </label>
  <p class="truth">
    <span class="tag" class.refuse={scene.is_hazard()} class.go={not scene.is_hazard()}>
      if scene.is_hazard() { "Hazard" } else { "Safe" }
    </span>
    " {words.truth_about(scene)}"
  </p>
}
