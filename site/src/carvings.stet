// Models the ornaments. Each keeps inside the block that its form asks for.
import ./camera { Vec }
import ./ornaments { Ornament }
import ./piers { gateway, slab }
import ./shapes { Flat, Frame, Pen, Shape, Solid, Turning, arc, cuboid, rectangle, wire }

// These are profiles for the lathe, as a radius and a height, from the bottom up.
const onion: List<Flat> = [
  (0.7, 0.0), (0.72, 0.25), (0.9, 0.55), (0.99, 0.9), (0.96, 1.25), (0.8, 1.6),
  (0.52, 1.95), (0.26, 2.3), (0.1, 2.65), (0.0, 3.1),
]

const steeple: List<Flat> = [(0.98, 0.0), (0.7, 0.5), (0.44, 1.3), (0.0, 3.5)]

const cypress: List<Flat> = [
  (0.3, 0.0), (0.6, 0.35), (0.74, 1.0), (0.72, 1.9), (0.58, 3.0), (0.34, 4.1), (0.0, 5.3),
]

const bush: List<Flat> = [
  (0.15, 0.0), (0.48, 0.18), (0.64, 0.55), (0.62, 0.95), (0.44, 1.35), (0.2, 1.58), (0.0, 1.65),
]

const urn: List<Flat> = [(0.2, 0.0), (0.34, 0.25), (0.4, 0.6), (0.3, 0.75)]
const lantern_glass: List<Flat> = [(0.14, 0.0), (0.28, 0.7)]
const lantern_cap: List<Flat> = [(0.36, 0.7), (0.1, 1.0), (0.0, 1.2)]

// These are cut out of card, and always face the viewer.
const pennant: List<Flat> = [
  (0.0, 0.0), (0.35, 0.08), (0.68, -0.05), (1.0, 0.05), (0.72, -0.34), (0.98, -0.7),
  (0.66, -0.8), (0.34, -0.68), (0.0, -0.76),
]

const robed_figure: List<Flat> = [
  (-0.42, 0.0), (-0.28, 1.1), (-0.46, 1.3), (-0.36, 1.85), (-0.1, 1.98), (-0.2, 2.18),
  (-0.16, 2.42), (0.0, 2.5), (0.16, 2.42), (0.2, 2.18), (0.1, 1.98), (0.36, 1.85), (0.46, 1.3),
  (0.28, 1.1), (0.42, 0.0),
]

const pavilion_height = 3.4
const bracket_top = -1.4

pub fn model(ornament: Ornament) -> List<Solid> {
  frame = Frame { at: ornament.at, heading: ornament.facing }
  perch = frame.point(0.0, 0.0, bracket_top)
  match ornament.form {
    :onion_dome => pavilion(frame, turned(frame.point(0.0, 0.0, pavilion_height), onion, :green))
    :spire => pavilion(frame, spire(frame.point(0.0, 0.0, pavilion_height)))
    :drape => [frame.solid(drape(frame))]
    :flagpole => [frame.solid(bracket(frame) + flagpole(perch, 5.2))]
    :lamp_post => [frame.solid(lamp_post(frame))]
    :hanging_lantern => [frame.solid(hanging_lantern(frame))]
    :perched_statue => [frame.solid(bracket(frame) + statue(perch))]
    :garden_statue => [
      frame.solid(cuboid(frame.at, 0.5, 0.0, 1.2) + statue(frame.point(0.0, 0.0, 1.2))),
    ]
    :potted_tree => [
      frame.solid(bracket(frame) + turned(perch, urn, :red) + tree(perch.raised(0.6), bush)),
    ]
    :cypress => [frame.solid(tree(Vec.of(frame.at), cypress))]
  }
}

fn turned(base: Vec, profile: [Flat], pen: Pen) -> List<Shape> {
  [:turned(Turning { base, profile }, pen)]
}

fn pole(foot: Vec, height: F64) -> Shape {
  :drawn([wire([foot, foot.raised(height)])], :heavy_line)
}

// The climbers pass underneath.
fn pavilion(frame: Frame, take roof: List<Shape>) -> List<Solid> {
  eaves = pavilion_height - 0.25
  gateway(frame.at, eaves) + [slab(frame.at, eaves, pavilion_height), frame.solid(roof)]
}

fn spire(base: Vec) -> List<Shape> {
  flagpole(base.raised(3.3), 1.2) + turned(base, steeple, :red)
}

fn flagpole(foot: Vec, height: F64) -> List<Shape> {
  [:cutout(foot.raised(height - 0.1), pennant, :red), pole(foot, height)]
}

fn drape(frame: Frame) -> List<Shape> {
  cloth: List<Flat> = [(-0.6, -0.25), (0.6, -0.25), (0.6, -2.4), (0.0, -2.9), (-0.6, -2.4)]
  lozenge: List<Flat> = [(0.0, -0.8), (0.32, -1.4), (0.0, -2.0), (-0.32, -1.4)]
  [:drawn([frame.front(1.0, cloth)], :red), :drawn([frame.front(1.0, lozenge)], :gold)]
}

// A shelf that juts out from the landing behind it.
fn bracket(frame: Frame) -> List<Shape> {
  (back, front, half_width, edge) = (-1.0, 0.55, 0.55, bracket_top - 0.25)
  profile: List<Flat> = [
    (back, bracket_top),
    (front, bracket_top),
    (front, edge),
    (-0.5, -2.2),
    (back, -2.9),
  ]
  corners = rectangle(back, front, -half_width, half_width)
    .map(((ahead, aside)) => frame.point(ahead, aside, bracket_top))
  [
    :stone(frame.flank(half_width, profile)),
    :stone(frame.flank(-half_width, profile)),
    :stone(frame.front(front, rectangle(-half_width, half_width, edge, bracket_top))),
    :stone(wire(corners)),
  ]
}

fn lantern(base: Vec) -> List<Shape> {
  turned(base, lantern_glass, :gold) + turned(base, lantern_cap, :ink)
}

fn lamp_post(frame: Frame) -> List<Shape> {
  foot = frame.point(0.0, -0.62, 0.0)
  lantern(foot.raised(1.75)) + [pole(foot, 1.6)]
}

fn hanging_lantern(frame: Frame) -> List<Shape> {
  lantern(frame.point(0.0, 0.0, -1.95)) + [pole(frame.point(0.0, 0.0, -0.8), 0.8)]
}

// A geometer, who holds a golden ball.
fn statue(foot: Vec) -> List<Shape> {
  folds: List<Flat> = [
    (-0.28, 1.1), (-0.08, 1.3), (-0.18, 0.1), (0.0, 1.1), (0.18, 0.1), (0.08, 1.3), (0.28, 1.1),
  ]
  ball = arc(0.2, 1.45, 0.2) + arc(-0.2, 1.45, -0.2)
  [:cutout(foot, robed_figure, :lit), :cutout(foot, folds, :hairline), :cutout(foot, ball, :gold)]
}

fn tree(foot: Vec, crown: [Flat]) -> List<Shape> {
  var shapes: List<Shape> = [pole(foot, 0.6)]
  shapes.append(turned(foot.raised(0.6), crown, :leaf))
  shapes
}
