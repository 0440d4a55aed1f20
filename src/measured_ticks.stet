// Says which ticks of a run are measured. Recoveries and probes count at those, and at no others.
import ./mesh { Mesh, Tick }
import ./routing { Policy }
import ./still_mesh

// This setting's `converge` is the first measured tick. Every setting is measured from there, so
// that none can hide what it does behind a slow start of its own.
const baseline = Policy { margin: 0, hold_down: 0 }

// They last from `first` to the end of the run. It's none if the run is too short to have any.
pub type MeasuredTicks { pub readonly first: Tick? }

pub fn MeasuredTicks.new(network: Mesh, ticks: Tick) -> MeasuredTicks {
  claim result.fits(network, ticks)

  MeasuredTicks { first: still_mesh.converge(network, baseline, ticks) }
}

// These are the right ones for this mesh and run length. No setting and no seed has a say in that.
pub spec fn MeasuredTicks.fits(self, network: Mesh, ticks: Tick) -> Bool {
  @first == still_mesh.converge(network, Policy { margin: 0, hold_down: 0 }, ticks)
}

// How many of the ticks before this one are measured.
pub spec fn MeasuredTicks.count_before(self, tick: Int) -> Int {
  if @first is some(first) { max(tick - first, 0) } else { 0 }
}

pub fn MeasuredTicks.has(self, tick: Tick) -> Bool { @first is some(first) and first <= tick }

// Returns a setting's `converge`. The baseline's is known already, which saves a run of the still
// mesh.
pub fn MeasuredTicks.converge_of(self, network: Mesh, policy: Policy, ticks: Tick) -> Tick? {
  proved require @fits(network, ticks)

  claim result == still_mesh.converge(network, policy, ticks)

  if policy == baseline { @first } else { still_mesh.converge(network, policy, ticks) }
}
