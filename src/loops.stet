// Follows the forwarding loops to one destination from tick to tick.
import ./cycles
import ./mesh { Tick }

// The members are positions among the mesh's routers, in the order that a packet visits them. The
// loop existed at both ticks, and all between.
pub data Loop { members: List<Size>, first_tick: Tick, last_tick: Tick }

pub fn Loop.duration(self) -> Int { @last_tick - @first_tick + 1 }

// `open` has the loops of the latest tick.
pub type Tracker { pub readonly open: List<Loop> = [] }

pub fn Tracker.new() -> Tracker {
  claim result.open.is_empty()

  Tracker {}
}

// The loops of this tick are just the cycles of its next hops, each once.
pub spec fn Tracker.shows(self, next_hops: [Size?], tick: Tick) -> Bool {
  (every each in @open {
    each.last_tick == tick
      and cycles.is_cycle(next_hops, each.members)
      and cycles.begins_with_lowest(each.members)
  })
    and (every router: Size { @open.count(each => each.members.has(router)) <= 1 })
    and every router: Size {
      every hops: Size {
        if hops > 0 and cycles.follow(next_hops, router, hops) == router {
          any each in @open { each.members.has(router) }
        }
      }
    }
}

// Each loop either carries on from the tick before, with its first tick, or begins at this one.
pub spec fn Tracker.continues(self, before: Tracker, tick: Tick) -> Bool {
  every each in @open {
    if any earlier in before.open { earlier.members == each.members } {
      any earlier in before.open {
        earlier.members == each.members and earlier.first_tick == each.first_tick
      }
    } else {
      each.first_tick == tick
    }
  }
}

// The loops of the tick before that are no longer there.
pub spec fn Tracker.ended_since(self, before: Tracker) -> [Loop] {
  before.open.filter(earlier => not @open.any(each => each.members == earlier.members))
}

// Takes the next hops of the next tick, and returns the loops that are gone.
pub fn Tracker.observe(edit self, next_hops: [Size?], tick: Tick) -> List<Loop> {
  claim @shows(next_hops, tick) and @continues(old self, tick)
  claim result == @ended_since(old self)

  found = cycles.find(next_hops).sorted()
  ended = @open.filter(earlier => not found.has(earlier.members))
  @open = found.map(members => {
    earlier: read Loop? = @open.first_where(each => each.members == members)
    Loop { members, first_tick: earlier?.first_tick else tick, last_tick: tick }
  })

  ended
}
