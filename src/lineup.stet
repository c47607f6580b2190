// A scheduler's passes, and which of them have a lane to run in. Whenever one comes or goes, the
// lanes are shared out again.
import ./pass { Kind, Pass, Positive }

pub type Lineup {
  lanes: Positive,
  pub readonly passes: List<Pass> = [],   // Those nearest the front get the lanes.
  pub readonly running: List<Size> = [],  // Where those are, which is slow to find in a backlog.
}
  // The first pass is always running.
  claim (@passes.is_empty() or @running.first() == 0) and every at in @running { at < @passes.size }

pub fn Lineup.new(lanes: Positive) -> Lineup { Lineup { lanes } }

pub fn Lineup.pass_at(self, at: Size) -> edit Pass { @passes[at] }

// Whether a new pass of this kind could start at once.
pub fn Lineup.has_lane_for(self, kind: Kind) -> Bool { has_lane(@passes, @running, @lanes, kind) }

pub fn Lineup.push(edit self, take pass: Pass) { @insert(@passes.size, pass) }

pub fn Lineup.insert(edit self, at: Size, take pass: Pass) {
  @passes.insert(at, pass)
  @running = assign_lanes(@passes, @lanes)
}

pub fn Lineup.remove_empty_passes(edit self) {
  @passes.retain(pass => not pass.is_empty())
  @running = assign_lanes(@passes, @lanes)
}

// Returns where the passes that have a lane are. A pass keeps its lane until it's finished.
fn assign_lanes(passes: [Pass], lanes: Positive) -> List<Size> {
  claim passes.is_empty() or result.first() == 0
  claim result.size <= lanes and every at in result { at < passes.size }

  var running = List<Size>()
  for at, pass in passes {
    if running.size == lanes { break }
    if has_lane(passes, running, lanes, pass.kind) { running.push(at) }
  }

  running
}

// Follows' passes may only have three quarters of the lanes, and long ones half, or a quicker
// question would wait for one to end.
fn has_lane(passes: [Pass], running: [Size], lanes: Positive, kind: Kind) -> Bool {
  follows = running.count(at => passes[at].kind is not :quick)
  long = running.count(at => passes[at].kind is :long_follow)
  running.size < lanes
    and (kind is :quick or 4 * follows < 3 * lanes)
    and (kind is not :long_follow or 2 * long < lanes)
}
