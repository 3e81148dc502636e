// Heat spreading through the ground.
import ./column { layer_count }
import ./ground { Ground, column_count }

// In a tick, two layers that touch exchange a fifth of the difference between their temperatures.
// A layer has four neighbors, so any more than a quarter would overshoot.
fn flow(from: Int, to: Int) -> Int { (from - to) / 5 }

// Runs one tick. No heat crosses the surface, the bedrock or the two ends.
pub fn spread_heat(edit ground: Ground) {
  claim ground.follows(old ground) and ground.drained == old ground.drained

  before = temperatures(ground)
  for place in 0..column_count {
    for depth in 0..layer_count {
      at = place * layer_count + depth
      var gain = 0
      if depth > 0 { gain += flow(before[at - 1], before[at]) }
      if depth < layer_count - 1 { gain += flow(before[at + 1], before[at]) }
      if place > 0 { gain += flow(before[at - layer_count], before[at]) }
      if place < column_count - 1 { gain += flow(before[at + layer_count], before[at]) }
      ground.warm(place, depth, gain)
    }
  }
}

// Every layer's temperature, a column at a time.
fn temperatures(ground: Ground) -> List<Int> {
  var all = List<Int>()
  for column in ground.columns {
    for layer in column.layers { all.push(layer.temperature()) }
  }

  all
}
