// Models the island that the tower stands on. It's under everything else, so it's painted first.
import ./camera { Vec }
import ./grid { Point }
import ./shapes { Face, Shape, upward, wire }
import ./structure { Storey }

// The paving reaches this far past the middle of the outermost pier.
const margin = 2.4
const step_height = 0.4
const step_width = 0.5
const step_count = 3
const stones_in_a_ring = 48
const farthest_middle = 9

// It's round, so it takes up the same room from every side.
pub data Terrace { middle: Vec, radius: F64 }

pub fn Terrace.under(storeys: [Storey]) -> Terrace {
  feet = storeys
    .flat_map(storey => storey.supports)
    .filter(support => support.foot == :ground)
    .map(support => Vec.of(Point { ..support.landing, z: 0 }))

  // The middle goes wherever it makes the island smallest.
  var best = Terrace.around(feet[0], feet)
  for x in -farthest_middle..=farthest_middle {
    for y in -farthest_middle..=farthest_middle {
      trial = Terrace.around(Vec(F64(x), F64(y), 0.0), feet)
      if trial.radius < best.radius { best = trial }
    }
  }

  best
}

fn Terrace.around(middle: Vec, feet: [Vec]) -> Terrace {
  var reach = 0.0
  for foot in feet {
    reach = max(reach, (foot.x - middle.x).hypot(foot.y - middle.y))
  }

  Terrace { middle, radius: reach + margin }
}

// Whether the whole of the column whose middle is here has paving under it.
pub fn Terrace.carries(self, x: Int, y: Int) -> Bool {
  (F64(x) - @middle.x).hypot(F64(y) - @middle.y) + 2.0.sqrt() <= @radius
}

fn outward(stone: F64) -> Vec {
  angle = (360.0 * stone / F64(stones_in_a_ring)).to_radians()
  Vec(angle.cos(), angle.sin(), 0.0)
}

// A level ring, whose last point repeats its first.
fn Terrace.ring(self, radius: F64, z: F64) -> List<Vec> {
  List.filled_by(stones_in_a_ring + 1, i => @middle.plus(outward(F64(i)).times(radius)).raised(z))
}

// The edge of a step, counting from the top one, at the height of some step.
fn Terrace.edge(self, step: Int, level: Int) -> List<Vec> {
  @ring(@radius + F64(step) * step_width, -F64(level) * step_height)
}

pub fn Terrace.waterline(self) -> List<Vec> { @edge(step_count - 1, step_count) }

pub fn Terrace.model(self) -> List<Shape> {
  var shapes = List<Shape>()
  for step in reverse 0..step_count {
    (top, bottom) = (@edge(step, step), @edge(step, step + 1))
    risers = List.filled_by(stones_in_a_ring, i => Face {
      corners: [top[i], top[i + 1], bottom[i + 1], bottom[i]],
      normal: outward(F64(i) + 0.5),
    })

    shapes.push(:drawn(risers, :shaded))
    shapes.push(:drawn([Face { corners: top, normal: upward }], :paving))
  }

  shapes.push(:drawn(@joints(), :faint_line))
  shapes
}

// The paving is laid in rings, and the joints of each are staggered from the last one's.
fn Terrace.joints(self) -> List<Face> {
  ring_count = 6
  var joints = List<Face>()
  for i in 1..ring_count {
    inner = @ring(@radius * F64(i) / F64(ring_count), 0.0)
    outer = @ring(@radius * F64(i + 1) / F64(ring_count), 0.0)
    for stone in i % 2..stones_in_a_ring by 2 { joints.push(wire([inner[stone], outer[stone]])) }
    joints.push(wire(inner))
  }

  joints
}
