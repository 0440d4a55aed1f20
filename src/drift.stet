// Moves each link's latency over time.
import xxh
import extra/perlin
import ./mesh { Latency, Link, Mesh, Millis, Profile, Tick }

pub data LinkState { latency: Latency, is_up: Bool }

// The noise of each link, in the order of the mesh's links.
pub type Drift { pub readonly noises: List<perlin.Noise> }

pub fn Drift.new(network: Mesh, seed: u64) -> Drift {
  // Each link drifts at the pace of its own period.
  claim result.noises.size == network.links.values.size
  claim every index, link in network.links.values {
    identical(result.noises[index].grid_spacing, F64(link.profile.period))
  }

  Drift { noises: network.links.values.map(link => noise_for(network, link, seed)) }
}

// The noise comes from the names of the link's ends, and not from its place in the file, so editing
// one link doesn't change what happens to the others.
fn noise_for(network: Mesh, link: Link, seed: u64) -> perlin.Noise {
  names = [network.name_of(link.ends.0), network.name_of(link.ends.1)].sorted()
  perlin.Noise {
    grid_spacing: F64(link.profile.period),
    seed: xxh.xxh64(names.join(" "), seed),
    octaves: 2,
  }
}

// Returns the state of each link, in the order of the mesh's links.
pub fn Drift.states_at(self, network: Mesh, tick: Tick) -> List<LinkState> {
  require @noises.size == network.links.values.size

  claim result.size == network.links.values.size

  // Every latency stays between its link's floor and ceiling.
  claim every index, link in network.links.values {
    link.profile.floor <= result[index].latency <= link.profile.ceiling
  }

  // A link is down just when its file says so.
  claim every index, link in network.links.values {
    result[index].is_up
      == every outage in link.profile.downtime.outages { tick < outage.first or tick > outage.last }
  }

  List.filled_by(@noises.size, index => {
    profile = network.links.values[index].profile
    LinkState {
      latency: latency_for(profile, @noises[index].sample(F64(tick), 0.0)),
      is_up: not profile.downtime.has(tick),
    }
  })
}

// The noise is from -1 to 1.
fn latency_for(profile: Profile, noise: F64) -> Latency {
  claim profile.floor <= result <= profile.ceiling

  offset = (noise * F64(profile.drift.units)).round().to_int() else panic("the noise is finite")
  (profile.base + Millis.units(offset)).clamp(profile.floor, profile.ceiling)
}
