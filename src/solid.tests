// A crate's heat in three dimensions, for the tests to compare with. Its walls are cut into small
// bricks, so it assumes nothing about edges and corners. It has the library's films, one air in
// each case, the panel at one temperature, and no packs.
//
// A crate is symmetric, so this is the eighth of it around one corner. Everything is in SI units.

import math { pi }
import ./packing { Block, Case, Material, Packing }

// The resistance of a square meter's film of still air.
const film = 1.0 / 8.0

// Returns that of each film across a case's width, height and depth. In a narrow gap, a film has
// only half of the still air that's there.
fn films_in(case: Case, contents: Block) -> [F64; 3] {
  space = case.inside()
  [
    min((space.width - contents.width) / 4.0 / 0.025, film),
    min((space.height - contents.height) / 4.0 / 0.025, film),
    min((space.depth - contents.depth) / 4.0 / 0.025, film),
  ]
}

data Path { a: Size, b: Size, watts_per_degree: F64 }

// The lump at index 0 is the room.
data Solid { joules_per_degree: List<F64> = [0.0], paths: List<Path> = [] }

fn Solid.add(edit self, joules_per_degree: F64) -> Size {
  @joules_per_degree.push(joules_per_degree)
  @joules_per_degree.size - 1
}

// One step along an axis, from the middle of a case outward. It's in the layer at this index,
// counted from the outside, or else in the case's air, which comes after the layers.
data Span { meters: F64, layer: Size }

const spans_per_layer = 6

// The spans are shortest at the faces of each layer, where the heat turns a corner.
fn spans_across(case: Case, inside_mm: F64) -> List<Span> {
  var spans = List<Span>()
  for layer in reverse 0..=case.layers.size {
    for at in 0..spans_per_layer {
      (near, far) = (F64(at) / F64(spans_per_layer), F64(at + 1) / F64(spans_per_layer))
      mm = if case.layers.get(layer) is some(wall) {
        wall.thickness_mm * ((pi * near).cos() - (pi * far).cos()) / 2.0
      } else {
        inside_mm / 2.0 * ((1.0 - near).powi(3) - (1.0 - far).powi(3))
      }

      spans.push(Span { meters: mm / 1000.0, layer })
    }
  }

  spans
}

// A brick of a wall is a lump of its own, while one of air is a part of its case's.
data Brick { lump: Size, sides: [F64; 3], material: Material? }

// The lump of the air on one side of a wall, and its films.
data Air { lump: Size, films: [F64; 3] }

fn Brick.volume(self) -> F64 { @sides[0] * @sides[1] * @sides[2] }

// Returns a square meter's resistance from the brick's lump to its face along this axis.
fn Brick.resistance(self, axis: Size, air: Air) -> F64 {
  material = @material else return air.films[axis]
  @sides[axis] / 2.0 / material.conductivity
}

fn Solid.add_wall(edit self, case: Case, inner: Air, outer: Air) {
  axes = [case.width_mm, case.height_mm, case.depth_mm].map(mm => spans_across(case, mm))
  var bricks = List<Brick>()
  for x in axes[0] {
    for y in axes[1] {
      for z in axes[2] {
        var brick = Brick {
          lump: inner.lump,
          sides: [x.meters, y.meters, z.meters],
          material: none,
        }

        if case.layers.get(min(x.layer, min(y.layer, z.layer))) is some(layer) {
          brick.material = layer.material
          brick.lump = @add(brick.volume() * layer.material.density * layer.material.specific_heat)
        }

        bricks.push(brick)
      }
    }
  }

  n = axes[0].size
  for at, brick in bricks {
    for axis, stride in [n * n, n, 1] {
      next = if at / stride % n < n - 1 {
        bricks[at + stride]
      } else {
        Brick { ..brick, lump: outer.lump, material: none }
      }

      if next.lump == brick.lump { continue }
      area = brick.volume() / brick.sides[axis]
      watts_per_degree = area / (brick.resistance(axis, inner) + next.resistance(axis, outer))
      @paths.push(Path { a: brick.lump, b: next.lump, watts_per_degree })
    }
  }
}

// Returns the watts that leave each lump at these temperatures, but none for the room.
fn Solid.losses(self, degrees: [F64]) -> List<F64> {
  var watts = List.filled(degrees.size, 0.0)
  for path in @paths {
    flow = path.watts_per_degree * (degrees[path.a] - degrees[path.b])
    watts[path.a] += flow
    watts[path.b] -= flow
  }

  watts[0] = 0.0
  watts
}

fn dot(a: [F64], b: [F64]) -> F64 {
  var sum = 0.0
  for at, x in a { sum += x * b[at] }
  sum
}

// Returns the seconds by which each lump lags the room. When the room has long been cooling by a
// degree a second, so is every lump, which therefore loses as many watts as it has joules for a
// degree. This finds the temperatures that drive those losses, by conjugate gradients.
fn Solid.lags(self) -> List<F64> {
  size = @joules_per_degree.size
  var weights = List.filled(size, 0.0)
  for path in @paths {
    weights[path.a] += path.watts_per_degree
    weights[path.b] += path.watts_per_degree
  }

  var lags = List.filled(size, 0.0), unmet = copy @joules_per_degree
  var direction = List.filled_by(size, at => unmet[at] / weights[at])
  var error = dot(unmet, direction)
  good_enough = 1e-6 * error
  while error > good_enough {
    losses = @losses(direction)
    distance = error / dot(direction, losses)
    var next_error = 0.0
    for at in 0..size {
      lags[at] += distance * direction[at]
      unmet[at] -= distance * losses[at]
      next_error += unmet[at] * unmet[at] / weights[at]
    }

    for at, edit step in direction { step = unmet[at] / weights[at] + next_error / error * step }
    error = next_error
  }

  lags
}

// Returns how long a change in a still room takes, on average, to reach the panel.
pub fn solved_lag_minutes(packing: Packing) -> F64 {
  var solid = Solid {}, around = Air { lump: 0, films: [film; 3] }
  for index, case in packing.cases {
    contents = packing.cases.get(index + 1)?.outside() else packing.panel.block()
    lump = solid.add(1200.0 * packing.air_volume(index) / 8.0)
    air = Air { lump, films: films_in(case, contents) }
    solid.add_wall(case, air, around)
    around = air
  }

  (block, wood) = (packing.panel.block(), packing.panel.wood)
  panel = solid.add(block.volume() / 8.0 * wood.density * wood.specific_heat)
  both_faces = 2.0 * block.width * block.height / 8.0
  solid.paths.push(Path {
    a: panel,
    b: around.lump,
    watts_per_degree: both_faces / around.films[2],
  })

  solid.lags()[panel] / 60.0
}
