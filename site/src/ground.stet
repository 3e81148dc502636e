// All of the ground under the road. Other modules can only change it through these methods, so its
// rules hold whatever the weather or the player does.
import ./column { Column, Depth }

pub const column_count = 120

// Columns are counted from the left.
pub type Place = Int where 0 <= it < column_count

pub type Side = left | right

// How much there was of everything when the road was built.
pub data Survey { soil: Int, ice: Int, volume: Int }

pub type Ground {
  pub readonly columns: List<Column>,
  pub readonly at_first: Survey,
  pub readonly drained: Int = 0,
} where columns.size == column_count
  // Soil is never lost.
  claim @columns.sum(column => column.soil()) == @at_first.soil
  // Ice leaves only by draining.
  claim @columns.sum(column => column.ice()) == @at_first.ice - @drained
  // The ground has settled by exactly the volume that has drained.
  claim @columns.sum(column => column.height()) == @at_first.volume - @drained
  claim every method { @follows(old self) }

// This is the same ground at a later time: it's measured from the same survey, and none of the ice
// that has drained has come back, in any layer.
pub spec fn Ground.follows(self, earlier: Ground) -> Bool {
  @at_first == earlier.at_first
    and @drained >= earlier.drained
    and every place in 0..column_count { @columns[place].follows(earlier.columns[place]) }
}

pub fn Ground.new(take columns: List<Column>) -> Ground {
  require columns.size == column_count
  claim result.columns == columns and result.drained == 0

  at_first = Survey {
    soil: columns.sum(column => column.soil()),
    ice: columns.sum(column => column.ice()),
    volume: columns.sum(column => column.height()),
  }

  Ground { columns, at_first }
}

pub fn Ground.warm(edit self, place: Place, depth: Depth, heat: Int) {
  claim @at_first == old @at_first and @drained == old @drained

  @columns[place].warm(depth, heat)
}

// Lets out as much as `most` of a column's meltwater, and returns how much went.
pub fn Ground.drain(edit self, place: Place, most: Size) -> Size {
  claim @at_first == old @at_first and @drained == old @drained + result
  claim @columns[place].height() == (old @columns)[place].height() - result
  claim every other in 0..column_count {
    other == place or @columns[other] == (old @columns)[other]
  }

  // It takes only ice that had already melted, from above the first frozen layer.
  claim every depth, was in (old @columns)[place].layers {
    was.ice - @columns[place].layers[depth].ice
      <= if depth < (old @columns)[place].thawed_layers() { was.meltwater() } else { 0 }
  }

  water = @columns[place].drain(most)
  @drained += water
  water
}

// Lets as much as `most` of one layer's soil slide between a column and the one on its right.
pub fn Ground.slump(edit self, left: Place, depth: Depth, toward: Side, most: Size) {
  require left + 1 < column_count
  claim @at_first == old @at_first and @drained == old @drained

  match toward {
    :right => @columns[left].slide_onto(edit @columns[left + 1], depth, most)
    :left => @columns[left + 1].slide_onto(edit @columns[left], depth, most)
  }
}
