// Follows the forwarding loops to one destination from tick to tick.
import ./cycles
import ./mesh { Tick }

// The members are positions among the mesh's routers, in the order that a packet visits them. The
// loop existed at both ticks, and all between.
pub data Loop { members: List<Size>, first_tick: Tick, last_tick: Tick }

pub fn Loop.duration(self) -> Int { @last_tick - @first_tick + 1 }

// `open` has the loops of the latest tick.
pub type Tracker { pub readonly open: List<Loop> = [] }

pub fn Tracker.new() -> Tracker { Tracker {} }

// The loops of this tick are just the cycles of its next hops.
pub spec fn Tracker.shows(self, next_hops: [Size?], tick: Tick) -> Bool {
  (every each in @open {
    each.last_tick == tick and cycles.is_cycle(next_hops, each.members)
  })
    and every router: Size {
      every hops: Size {
        if hops > 0 and cycles.follow(next_hops, router, hops) == router {
          any each in @open { each.members.has(router) }
        }
      }
    }
}

// Takes the next hops of the next tick, and returns the loops that are gone.
pub fn Tracker.observe(edit self, next_hops: [Size?], tick: Tick) -> List<Loop> {
  claim @shows(next_hops, tick)

  // A loop either begins now or carries on from the tick before, and none vanishes unreported.
  claim every each in @open {
    if any earlier in old @open { earlier.members == each.members } {
      any earlier in old @open {
        earlier.members == each.members and earlier.first_tick == each.first_tick
      }
    } else {
      each.first_tick == tick
    }
  }

  claim every earlier in old @open {
    result.has(earlier) != any each in @open { each.members == earlier.members }
  }

  found = cycles.find(next_hops).sorted()
  ended = @open.filter(earlier => not found.has(earlier.members))
  @open = found.map(members => {
    earlier: read Loop? = @open.first_where(each => each.members == members)
    Loop { members, first_tick: earlier?.first_tick else tick, last_tick: tick }
  })

  ended
}
