// The explain command, which shows each hop of a route, and who supplied its rules.
part of main

fn explain(map: NamedMap, addresses: [Text], limit: HopLimit) -> Status {
  claim if succeeds and result is :fine { has_every_route_arrived() }

  each_given(addresses, start => {
    route = map.follow(start, limit)
    Console.print(report.explanation(route, map.trace_route(route)))
    status_of(route)
  })
}
