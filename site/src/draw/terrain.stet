// The road and the ground, converted to meters for the shaders to read.
import shading { Vec2, mix, saturate }
import ../column { layer_count }
import ../cover { board_mm, meters }
import ../ground { column_count }
import ../layer { layer_mm }
import ../road { Road, column_meters, first_gravel_mm, level_mm }

pub const bedrock_y: F32 = meters(level_mm)

// The surface of one column. `soil` and `road` are the y of their tops, and the rest are
// thicknesses.
pub data Strip { soil: F32, road: F32, foam: F32, pond: F32, pond_ice: F32, snow: F32 }
pub Strip is vector

pub fn Strip.water(self) -> F32 { @road - @pond }

pub fn Strip.top(self) -> F32 { @road - @pond - @snow }

// How far the ground itself has sunk, whatever has been laid on it since.
pub fn Strip.settled(self) -> F32 { @soil - meters(first_gravel_mm) }

// One layer. `ice` is the share of it that's ice, and `melted` the share of that ice that's water.
pub data Cell { top: F32, bottom: F32, ice: F32, melted: F32, thawed: F32, celsius: F32 }
pub Cell is vector

pub fn strips(road: Road) -> List<Strip> {
  // The picture gets the same road as the bus does.
  claim result.size == column_count
  claim every place in 0..column_count { result[place].road == meters(road.sag_mm(place)) }

  List.filled_by(column_count, place => {
    cover = road.covers[place]
    top = meters(road.sag_mm(place))
    Strip {
      soil: top + meters(cover.built_mm()),
      road: top,
      foam: meters(cover.boards * board_mm),
      pond: cover.pond,
      pond_ice: cover.pond_ice,
      snow: cover.snow,
    }
  })
}

pub fn cells(road: Road) -> List<Cell> {
  var all = List<Cell>()
  for column in road.ground.columns {
    var top_mm = level_mm - column.height()
    for layer in column.layers {
      all.push(Cell {
        top: meters(top_mm),
        bottom: meters(top_mm + layer.thickness()),
        ice: F32(layer.ice) / F32(max(layer.thickness(), layer_mm / 2)),
        melted: F32(layer.meltwater()) / F32(max(layer.ice, 1)),
        thawed: layer.thawed_share(),
        celsius: F32(layer.temperature()) / 1000,
      })

      top_mm += layer.thickness()
    }
  }

  all
}

// A place lies between the middles of two columns, `along` of the way from the left one.
pub data Between { left: Int where 0 <= it < column_count - 1, along: F32 }

pub fn between(x: F32) -> Between {
  columns = x / column_meters - 0.5
  left = columns.to_int_clamped(0, column_count - 2)
  Between { left, along: saturate(columns - F32(left)) }
}

pub fn strip_at(all: [Strip], x: F32) -> Strip {
  at = between(x)
  all[at.left] + (all[at.left + 1] - all[at.left]) * at.along
}

fn cell_of(all: [Cell], at: Between, depth: Int) -> Cell {
  index = at.left * layer_count + depth.clamp(0, layer_count - 1)
  all[index] + (all[index + layer_count] - all[index]) * at.along
}

// The ground at a point, blended from the layers around it. `layers` says how many layers down the
// point is, so a pattern that's drawn by it sinks with the earth.
pub data Sample { cell: Cell, layers: F32 }

pub fn sample(all: [Cell], point: Vec2) -> Sample {
  at = between(point.x)
  var depth = 0
  for stride in [16, 8, 4, 2, 1] {
    if cell_of(all, at, depth + stride).top <= point.y { depth += stride }
  }

  own = cell_of(all, at, depth)
  within = saturate((point.y - own.top) / (own.bottom - own.top))
  neighbor = cell_of(all, at, if within < 0.5 { depth - 1 } else { depth + 1 })
  Sample { cell: own + (neighbor - own) * (within - 0.5).abs(), layers: F32(depth) + within }
}
