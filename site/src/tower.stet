// A finished tower, and what may be said about it.
import ./circuit { Circuit, falls_forever }
import ./design { Design }
import ./growth { grow_storeys }
import ./ornaments { Ornament, wishes }
import ./paradoxes { climbs_forever, could_be_built, flows_forever, waterfalls_are_highest }
import ./sight { is_in_the_way }
import ./structure { Storey }
import ./unhidden { joints_are_in_view }

pub type Tower {
  pub readonly storeys: List<Storey>,
  pub readonly ornaments: List<Ornament>,
  pub readonly left_out: List<Ornament>,
}
  // No ornament hides a false joint, on any storey.
  claim every ornament in @ornaments {
    every storey in @storeys {
      if storey.circuit.false_joint() is some(joint) { not is_in_the_way(ornament.block(), joint) }
    }
  }
  // Nor does any masonry, wheel or falling water.
  claim joints_are_in_view(@storeys)

pub fn Tower.grow(design: Design) -> Tower {
  claim result.storeys.size == design.height
  claim result.storeys.count(climbs_forever) == design.paradoxes - design.waterfalls
  claim result.storeys.count(flows_forever) == design.waterfalls
  claim every storey in result.storeys {
    climbs_forever(storey) or flows_forever(storey) or could_be_built(storey)
  }

  claim waterfalls_are_highest(result.storeys)

  storeys = grow_storeys(design)
  Tower.adorned(storeys, wishes(design, storeys))
}

pub fn Tower.adorned(storeys: [Storey], wished: [Ornament]) -> Tower {
  proved require joints_are_in_view(storeys)
  claim result.storeys == storeys

  // Hiding a joint is the only reason for leaving an ornament out.
  claim result.ornaments == wished.filter(ornament => not hides_a_joint(ornament, storeys))
  claim result.left_out == wished.filter(ornament => hides_a_joint(ornament, storeys))

  Tower {
    storeys,
    ornaments: wished.filter(ornament => not hides_a_joint(ornament, storeys)),
    left_out: wished.filter(ornament => hides_a_joint(ornament, storeys)),
  }
}

fn hides_a_joint(ornament: Ornament, storeys: [Storey]) -> Bool {
  claim result == any storey in storeys {
    storey.circuit.false_joint() is some(joint) and is_in_the_way(ornament.block(), joint)
  }

  storeys.any(
    storey => storey.circuit.false_joint() is some(joint) and ornament.block().hides(joint)
  )
}

// The routes that the page advertises as endless. Being Circuits, they're all closed.
pub fn Tower.endless_staircases(self) -> List<Circuit> {
  claim every circuit in result { circuit.steps_up() > circuit.steps_down() }
  claim result.size == @storeys.count(climbs_forever)
  claim result == @storeys.filter(climbs_forever).map(storey => storey.circuit)

  var found = List<Circuit>()
  for storey in @storeys {
    if storey.circuit.is_endless() { found.push(storey.circuit) }
  }

  found
}

// The routes that the page advertises as waterfalls.
pub fn Tower.endless_waterfalls(self) -> List<Circuit> {
  claim every circuit in result { falls_forever(circuit) }
  claim result == @storeys.filter(flows_forever).map(storey => storey.circuit)

  @storeys.filter(storey => storey.circuit.is_waterfall()).map(storey => storey.circuit)
}
