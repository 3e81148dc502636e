// Water running along the road and into its hollows.
import ./cover { Cover }

// Water that stands any higher than this runs off the side of the road.
pub const brim: F32 = -0.16

// Runs one tick. `beds` has the height of the gravel in each column, in meters above level.
pub fn flow(edit covers: [Cover], beds: [F32]) {
  claim every place, cover in covers { cover.has_works_of((old covers)[place]) }

  // A pass only carries water far in its own direction, so there's one each way.
  for left in 0..covers.size - 1 { level_pair(edit covers, beds, left) }
  for left in reverse 0..covers.size - 1 { level_pair(edit covers, beds, left) }
  for place in 0..covers.size { spill(edit covers[place], beds[place]) }
}

// Brings two neighbors' water as near to one level as it can get. Ice stays where it is.
fn level_pair(edit covers: [Cover], beds: [F32], left: Size) {
  (here, next) = (covers[left], covers[left + 1])
  drop = beds[left] + here.pond - beds[left + 1] - next.pond
  moved = max(min(drop / 2, here.pond - here.pond_ice), next.pond_ice - next.pond)
  covers[left].pond -= moved
  covers[left + 1].pond += moved
}

fn spill(edit cover: Cover, bed: F32) {
  cover.pond = max(min(cover.pond, brim - bed), 0.0)
  cover.pond_ice = min(cover.pond_ice, cover.pond)
}
