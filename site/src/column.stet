// A stack of layers on bedrock. Each rests on the one below, so when meltwater leaves one, all the
// earth above drops into the gap.
import ./layer { Layer }

pub const layer_count = 32

// Layers are counted down from the surface.
pub type Depth = Int where 0 <= it < layer_count

pub type Column { pub readonly layers: List<Layer> } where layers.size == layer_count
  claim every method { @follows(old self) }

pub fn Column.new(take layers: List<Layer>) -> Column {
  require layers.size == layer_count

  Column { layers }
}

// The height of the surface above the bedrock.
pub fn Column.height(self) -> Int { @layers.sum(layer => layer.thickness()) }

pub fn Column.soil(self) -> Int { @layers.sum(layer => layer.soil) }

pub fn Column.ice(self) -> Int { @layers.sum(layer => layer.ice) }

pub fn Column.meltwater(self) -> Int { @layers.sum(layer => layer.meltwater()) }

// How many layers have thawed, from the surface down to the first that hasn't.
pub fn Column.thawed_layers(self) -> Int {
  @layers.find_where(layer => not layer.is_thawed()) else layer_count
}

// No layer has more ice than it had.
pub spec fn Column.follows(self, earlier: Column) -> Bool {
  every depth in 0..layer_count { @layers[depth].ice <= earlier.layers[depth].ice }
}

pub fn Column.warm(edit self, depth: Depth, heat: Int) {
  claim @soil() == old @soil() and @ice() == old @ice() and @height() == old @height()
  claim @layers[depth].heat == (old @layers)[depth].heat + heat
  claim every other in 0..layer_count { other == depth or @layers[other] == (old @layers)[other] }

  @layers[depth].warm(heat)
}

// Lets out as much as `most` from the highest pocket of meltwater, and returns how much went. Water
// can't get out through frozen ground.
pub fn Column.drain(edit self, most: Size) -> Size {
  claim @height() == old @height() - result and @ice() == old @ice() - result
  claim @soil() == old @soil()
  claim result <= most

  // Solid ice never drains.
  claim every depth in 0..layer_count {
    (old @layers)[depth].ice - @layers[depth].ice <= (old @layers)[depth].meltwater()
  }

  // Some water gets out just when there's a pocket with nothing frozen above it.
  claim (result > 0)
    == (most > 0 and any depth in 0..old @thawed_layers() { (old @layers)[depth].meltwater() > 0 })
  claim every depth in old @thawed_layers()..layer_count { @layers[depth] == (old @layers)[depth] }

  depth = @layers.find_where(layer => not layer.is_thawed() or layer.meltwater() > 0) else return 0
  @layers[depth].drain(most)
}

// Lets thawed soil slide from one layer to the same layer of a neighbor.
pub fn Column.slide_onto(edit self, edit other: Column, depth: Depth, most: Size) {
  claim @soil() + other.soil() == old @soil() + old other.soil()
  claim @height() + other.height() == old @height() + old other.height()
  claim @ice() == old @ice() and other.ice() == old other.ice()

  _ = @layers[depth].slide_onto(edit other.layers[depth], most)
}
