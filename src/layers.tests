import ./firewall { Protocol }
import ./ranges { Addresses, Ports }
import ./services { Service, join_ports }

type Small = Int where 1 <= it <= 9
type SmallWork = Int where 1 <= it <= 20
data Span { one_end: Small, other_end: Small }

fn Span.sources(self) -> Addresses {
  Addresses {
    first: :v4(u32(min(@one_end, @other_end))),
    last: :v4(u32(max(@one_end, @other_end))),
  }
}

// These are the lowest ports or the highest, so that TCP's last is next to UDP's first.
data SmallService { protocol: Protocol, first: Small, more: Small?, is_high: Bool }

fn SmallService.service(self) -> Service {
  shift = if @is_high { 65_535 - 9 } else { 0 }
  ports = Ports { first: @first + shift, last: min(@first + (@more else 0) / 2, 9) + shift }
  Service { protocol: @protocol, ports }
}

data SmallLayer { spans: (Span, Span), services: (SmallService, SmallService), gives_way: Bool }

fn SmallLayer.layer(self) -> Layer {
  Layer {
    sources: Frozen.of(AddressSet.of([@spans.0.sources(), @spans.1.sources()])),
    services: Frozen.of(join_ports([@services.0.service(), @services.1.service()])),
  }
}

fn layers_of(small: [SmallLayer], taken: Span) -> Layers {
  Layers {
    firm: small.filter(each => not each.gives_way).map(each => each.layer()),
    yielding: small.filter(each => each.gives_way).map(each => each.layer()),
    taken: AddressSet.of([taken.sources()]),
  }
}

fn Layers.all_at_once(self) -> Allowed { merge(@firm).union(merge(@yielding).without(@taken)) }

fn in_order(rules: [Rule]) -> List<Rule> { rules.sorted_by(rule => rule.sort_key()) }

test "slices give the same rules as all of the ports at once, and go over just the same limits" (
  small: List<SmallLayer>,
  taken: Span,
  work: SmallWork,
) {
  layers = layers_of(small, taken)
  whole = in_order(layers.all_at_once().rules(1000))
  expect in_order(layers.rules(whole.size, work)) == whole
  for limit in 0..whole.size { expect layers.rules(limit, work).size > limit }
}

test "slices trim rules as all of the ports at once would" (
  small: List<SmallLayer>,
  taken: Span,
  installed: List<(Span, SmallService)>,
  work: SmallWork,
) {
  layers = layers_of(small, taken)
  rules = installed.map(((span, each)) => {
    Rule { protocol: each.protocol, sources: span.sources(), ports: each.service().ports }
  })

  expect Set.of(layers.trim(rules, 10_000, work))
    == Set.of(layers.all_at_once().trim(rules, 10_000))
}
