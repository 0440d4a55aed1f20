// The routers, and the links between them.
import idmap { Id, IdMap }
import ./downtime { Downtime }

// Milliseconds, to the microsecond. They're exact, so a tie with the margin really is a tie.
pub type Millis = Decimal(3)

// With this limit, the cost of a path through every router that an IdMap can hold fits in a Millis.
pub const max_latency: Millis = 1_000_000
pub type Latency = Millis where 0 <= it <= max_latency, "must be from 0 to 1000000 ms"

// The noise loses its precision not far beyond this many ticks.
pub const max_ticks = 1_000_000_000_000
pub type Tick = Int where 0 <= it <= max_ticks, "must be from 0 to 1000000000000"

// A shorter period would make the latency jump, and not drift.
pub const min_period = 10
pub type Period = Int where min_period <= it <= max_ticks

// How a link behaves over time.
pub data Profile {
  base: Latency,
  drift: Latency,  // how far the noise may push the latency from the base
  floor: Latency,
  ceiling: Latency,
  period: Period,  // the noise's time scale: a swing takes about 1.2 periods, and a ripple 0.6
  downtime: Downtime,
} where floor <= base <= ceiling

// A link works in both directions, with the same latency.
pub data Link { ends: (Id<Router>, Id<Router>), profile: Profile }

// One end of a link, as the router at that end sees it.
pub data Port { link: Id<Link>, neighbor: Id<Router> }

pub data Router { name: Text, ports: List<Port> = [] }

pub type Mesh {
  pub readonly routers: IdMap<Router> = IdMap.new(),
  pub readonly links: IdMap<Link> = IdMap.new(),
  ids_by_name: Map<Text, Id<Router>> = Map(),
}
  // No id dangles.
  claim every _, id in @ids_by_name { @routers.has(id) }
  claim every link in @links.values { @routers.has(link.ends.0) and @routers.has(link.ends.1) }
  claim every router in @routers.values {
    every port in router.ports { @links.has(port.link) and @routers.has(port.neighbor) }
  }
  // A port's link joins the port's router to its neighbor.
  claim every id: Id<Router> {
    if @routers.has(id) {
      every port in @routers.at(id).ports {
        @links.has(port.link)
          and (@links.at(port.link).ends == (id, port.neighbor)
            or @links.at(port.link).ends == (port.neighbor, id))
      }
    }
  }
  // Each link has a port at both ends, so routing overlooks none.
  claim every id: Id<Link> {
    if @links.has(id) {
      (a, b) = @links.at(id).ends
      @routers.has(a)
        and @routers.at(a).ports.has(Port { link: id, neighbor: b })
        and @routers.has(b)
        and @routers.at(b).ports.has(Port { link: id, neighbor: a })
    }
  }
  // A router's ports lead to different routers, so a change of port is a change of next hop.
  claim every router in @routers.values { router.ports.all_distinct(port => port.neighbor) }
  claim every link in @links.values { link.ends.0 != link.ends.1 }

pub type Refusal =
  | repeated_router(Text)
  | unknown_router(Text)
  | link_to_itself(Text)
  | repeated_link(Text, Text)

pub fn Mesh.new() -> Mesh { Mesh {} }

pub fn Mesh.name_of(self, router: Id<Router>) -> Str { @routers.at(router).name }

pub fn Mesh.router_named(self, name: Str) -> Id<Router>? { @ids_by_name.get(name) }

pub fn Mesh.add_router(edit self, name: Str) {
  if @ids_by_name.has(name) { fail Refusal.repeated_router(name) }
  @ids_by_name[name] = @routers.add(Router { name })
}

// Two routers have at most one link, so that a next hop also says which link is used.
pub fn Mesh.add_link(edit self, from_name: Str, to_name: Str, take profile: Profile) {
  from = @ids_by_name.get(from_name) else fail Refusal.unknown_router(from_name)
  to = @ids_by_name.get(to_name) else fail Refusal.unknown_router(to_name)
  if from == to { fail Refusal.link_to_itself(from_name) }
  if @routers.at(from).ports.any(port => port.neighbor == to) {
    fail Refusal.repeated_link(from_name, to_name)
  }

  link = @links.add(Link { ends: (from, to), profile })
  @routers.at(from).ports.push(Port { link, neighbor: to })
  @routers.at(to).ports.push(Port { link, neighbor: from })
}
