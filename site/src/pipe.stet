// A cooling pipe, or thermosyphon. A fluid boils at its buried end and condenses in the fins on
// top, so it carries heat up and never down.
import ./column { Depth }
import ./ground { Ground, Place }
import ./layer { Layer }

// In a tick, a pipe carries one part in this many of the difference between its two ends.
const resistance = 2

// `depth` is the layer that its buried end is in.
pub data Pipe { place: Place, depth: Depth }

pub fn Pipe.end(self, ground: Ground) -> Layer { ground.columns[@place].layers[@depth] }

// The heat that a pipe carries in a tick, given the temperatures at its two ends.
pub fn heat_carried(air: Int, buried_end: Int) -> Int {
  // It works only in a frost, and only while the air is colder than its buried end. Then it always
  // works, and it never warms the ground.
  claim result >= 0
  claim (result > 0) == (air < 0 and air < buried_end)

  if air >= 0 or air >= buried_end { return 0 }
  (buried_end - air).ceil_div(resistance)
}

// Runs one tick.
pub fn Pipe.cool(self, edit ground: Ground, air: Int) {
  spec end_before = @end(old ground)

  claim @end(ground).heat <= end_before.heat
  claim (@end(ground).heat < end_before.heat) == (air < 0 and air < end_before.temperature())

  // It can't chill its end to below the air, and it touches nothing else.
  claim @end(ground).temperature() >= min(air, end_before.temperature())
  claim every place in 0..ground.columns.size {
    every depth in 0..column.layer_count {
      (place == @place and depth == @depth)
        or ground.columns[place].layers[depth] == (old ground).columns[place].layers[depth]
    }
  }

  claim ground.at_first == old ground.at_first and ground.drained == old ground.drained

  ground.warm(@place, @depth, -heat_carried(air, @end(ground).temperature()))
}
