// Services, which are ranges of one protocol's ports, and the order that they're kept in.
import ./firewall { Packet, Protocol, Rule }
import ./ranges { Port, Ports }

pub data Service { protocol: Protocol, ports: Ports }

pub fn service_of(rule: Rule) -> Service { Service { protocol: rule.protocol, ports: rule.ports } }

pub spec fn serves(services: [Service], protocol: Protocol, port: Int) -> Bool {
  any service in services {
    service.protocol == protocol and service.ports.first <= port <= service.ports.last
  }
}

pub spec fn Service.has(self, packet: Packet) -> Bool {
  @protocol == packet.protocol and @ports.first <= packet.port <= @ports.last
}

// This is more than there are ports, so that TCP's last slot doesn't touch UDP's first.
const slots_per_protocol = 1 << 17

// This is above every service's `stop`.
pub const end_of_slots = 2 * slots_per_protocol

// A port's place on one line of numbers, where TCP's come before UDP's.
pub fn slot(protocol: Protocol, port: Port) -> Int {
  if protocol is :tcp { port } else { slots_per_protocol + port }
}

// A service has the slots in `start..stop`.
pub fn start(service: Service) -> Int { slot(service.protocol, service.ports.first) }
pub fn stop(service: Service) -> Int { slot(service.protocol, service.ports.last) + 1 }

// Whether `b` comes after `a`, and doesn't touch it.
pub spec fn leaves_gap(a: Service, b: Service) -> Bool {
  (a.protocol is :tcp and b.protocol is :udp)
    or (a.protocol == b.protocol and a.ports.last + 1 < b.ports.first)
}

// All that one source may reach.
pub type Services { pub readonly items: List<Service> }
  claim every i in 0..@items.size {
    every j in i + 1..@items.size { leaves_gap(@items[i], @items[j]) }
  }

pub fn join_ports(given: [Service]) -> Services {
  claim every protocol: Protocol, port: Int {
    serves(result.items, protocol, port) == serves(given, protocol, port)
  }

  in_order = given.sorted_by(service => start(service))
  var items = List<Service>()
  for at, service in in_order {
    invariant every protocol: Protocol, port: Int {
      serves(items, protocol, port) == serves(in_order[..at], protocol, port)
    }

    invariant if items.last() is some(previous) {
      every later in in_order[at..] { start(previous) <= start(later) }
    }

    if items.last() is some(previous) and start(service) <= stop(previous) {
      ports = Ports {
        first: previous.ports.first,
        last: max(previous.ports.last, service.ports.last),
      }

      items[items.size - 1] = Service { protocol: service.protocol, ports }
    } else {
      items.push(service)
    }
  }

  Services { items }
}

pub fn Services.starting_in(self, from: Int, to: Int) -> Services {
  claim every service: Service {
    result.items.has(service) == (@items.has(service) and from <= start(service) < to)
  }

  later = @items[@items.partition_point(service => start(service) < from)..]
  Services { items: copy later[..later.partition_point(service => start(service) < to)] }
}

pub fn Services.stopping_in(self, from: Int, to: Int) -> Services {
  claim is_part(result, self, from, to)

  Services { items: @items.filter(service => from <= stop(service) < to) }
}

pub spec fn is_part(part: Services, whole: Services, from: Int, to: Int) -> Bool {
  every service: Service {
    part.items.has(service) == (whole.items.has(service) and from <= stop(service) < to)
  }
}

pub fn Services.within(self, wanted: Service) -> [Service] {
  claim every port: Int {
    if wanted.ports.has(port) {
      serves(result, wanted.protocol, port) == serves(@items, wanted.protocol, port)
    }
  }

  later = @items[@items.partition_point(service => stop(service) <= start(wanted))..]
  later[..later.partition_point(service => start(service) < stop(wanted))]
}
