// Which piece of work can be taken back, and for how long.
import ./cover { Cover }
import ./ground { Place, column_count }
import ./job { Job }
import ./pipe { Pipe }

// This is the world's time, which passes faster in fast forward.
const chance_seconds = 10.0

// The chance to undo a job, which is over once there's no time left.
pub data Chance { job: Job, seconds_left: F64 = chance_seconds }

// `held` is the stroke that's down, once it has built something. Its time doesn't run until it's
// let go and becomes `latest`. Until then, `latest` can only be a Fill now that came during it.
pub type Chances { pub readonly held: Chance? = none, pub readonly latest: Chance? = none }

// The same jobs are on record, and no chance that was over has come back.
pub spec fn Chances.have_only_aged(self, earlier: Chances) -> Bool {
  has_only_aged(@held, earlier.held) and has_only_aged(@latest, earlier.latest)
}

spec fn has_only_aged(now: Chance?, earlier: Chance?) -> Bool {
  identical(now?.job, earlier?.job) and (is_open(earlier) or not is_open(now))
}

pub spec fn is_open(chance: Chance?) -> Bool { chance is some(given) and given.seconds_left > 0 }

pub spec fn covers_without(work: Chance?, covers: [Cover]) -> [Cover] {
  job = work?.job else return covers
  range_list(0, column_count).map(place => job.taken_from(place, covers[place]))
}

pub spec fn has_same_snow(before: [Cover], after: [Cover]) -> Bool {
  every place in 0..column_count { identical(after[place].snow, before[place].snow) }
}

pub fn Chances.new() -> Chances { Chances {} }

// The stroke that's down has just turned the covers from `before` into `after`, and sunk `pipes`.
pub fn Chances.add_to_stroke(edit self, before: [Cover], after: [Cover], pipes: [Pipe]) {
  claim @latest is none
  claim if has_same_snow(before, after) {
    identical(covers_without(@held, after), covers_without(old @held, before))
  }

  var chance = @held.take() else Chance { job: Job(before) }
  chance.job.add(before, after, pipes)
  (@held, @latest) = (chance, none)
}

pub fn Chances.end_stroke(edit self) {
  held = @held.take()
  if @latest is none { @latest = held }
}

pub fn Chances.add_fill(edit self, before: [Cover], after: [Cover], call_out: Size) {
  claim if has_same_snow(before, after) { identical(covers_without(@latest, after), before) }

  var job = Job(before, call_out: call_out)
  job.add(before, after, [])
  @latest = Chance { job }
}

pub fn Chances.pass_time(edit self, seconds: F32) {
  if edit @latest is some(chance) { chance.seconds_left -= F64(seconds) }
}

// The world is running with a wheel of the bus on that column.
pub fn Chances.drive_on(edit self, place: Place) {
  if edit @held is some(chance) and chance.job.has_laid_gravel_at(place) { chance.seconds_left = 0 }
  if edit @latest is some(chance) and chance.job.has_laid_gravel_at(place) {
    chance.seconds_left = 0
  }
}

pub fn Chances.end_all(edit self) {
  if edit @held is some(chance) { chance.seconds_left = 0 }
  if edit @latest is some(chance) { chance.seconds_left = 0 }
}

pub fn Chances.is_open(self) -> Bool { @latest is some(chance) and chance.seconds_left > 0 }

// Gives up the latest job, which can't be had again.
pub fn Chances.take_latest(edit self) -> Job? { @latest.take()?.job }
