// When a link is down.
import ./mesh { Tick }

// The link is down at both of these ticks, and all between.
pub data Outage { first: Tick, last: Tick } where first <= last

pub type Downtime { pub readonly outages: List<Outage> }
  // They're in order and don't overlap, so a binary search can find a tick's outage.
  claim are_apart(@outages)

// The outages may come in any order, and may overlap.
pub fn Downtime.new(listed: [Outage]) -> Downtime {
  claim every tick: Int { covers(result.outages, tick) == covers(listed, tick) }

  sorted = listed.sorted_by(outage => outage.first)
  var outages = List<Outage>()
  for index, next in sorted {
    invariant if outages.size > 0 {
      index > 0 and outages[outages.size - 1].first <= sorted[index - 1].first
    }

    invariant every tick: Int { covers(outages, tick) == covers(sorted[..index], tick) }

    if edit outages.last() is some(latest) and next.first <= latest.last {
      latest.last = max(latest.last, next.last)
    } else {
      outages.push(next)
    }
  }

  Downtime { outages }
}

pub fn Downtime.has(self, tick: Tick) -> Bool {
  claim result == covers(@outages, tick)

  ended = @outages.partition_point(outage => outage.last < tick)
  @outages.get(ended) is some(next) and next.first <= tick
}

pub spec fn covers(outages: [Outage], tick: Int) -> Bool {
  any outage in outages { outage.first <= tick <= outage.last }
}

spec fn are_apart(outages: [Outage]) -> Bool {
  every i in 0..outages.size {
    every j in 0..i { outages[j].last < outages[i].first }
  }
}
