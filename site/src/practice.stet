// Practice walks, which are the only place where she's taught anything.
import ./art/staging { Shot }
import ./planner { Planner }
import ./rules/plan { first_plan }
import ./rules/scene { Scene }
import ./stage { Stage }

var layout = first_plan()

// While a walk is being laid out, the party poses at the selected stop.
live preview = match @layout.selected_position() {
  some(position) => Shot { stops: @layout.scenes(), position, beat: :posing }
  none => Shot { stops: [Scene { kind: :path, partner: @layout.partner }], beat: :posing }
}

pub view Practice() {
  <Stage shot={@preview}/>
  <Planner layout={edit @layout}/>
}
