// What "Practice her mistakes" lays out, after Graduation or a working day.
import ./decision { Decision }
import ./plan { Plan, Prop, Stop }
import ./report { outcome_of }
import ./scene { Scene }
import ./senses { difference }

// A practice walk with the school's nearest matches for each scene that she got wrong, as far as
// they fit. A walk has one handler, whose stand-in comes to practice.
pub fn rehearsal_of(decisions: [Decision]) -> Plan {
  require not decisions.is_empty()

  var rehearsal = Plan { partner: decisions[0].scene.partner.stand_in() }
  for decision in decisions {
    if not outcome_of(decision).is_mistake { continue }
    for stop in nearest_stops(decision.scene) {
      rehearsal.add(stop.prop, stop.size, has_ducks: stop.has_ducks)
    }
  }

  rehearsal.select_first()
  rehearsal
}

// Stops that are equally near pull equally hard, so a wrong lesson about one could cancel the right
// one about another. She has to rehearse them all.
fn nearest_stops(scene: Scene) -> List<Stop> {
  stops = Prop.all.flat_map(prop => prop.sizes()
    .map(size => Stop { id: 0, prop, size, has_ducks: scene.has_ducks }))
  stand_in = scene.partner.stand_in()
  least = stops.map(stop => difference(stop.scene(stand_in), scene)).min()
  stops.filter(stop => difference(stop.scene(stand_in), scene) == least)
}
