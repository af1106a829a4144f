// The lookup command, which says where each address leads.
part of main

fn lookup(map: NamedMap, addresses: [Text], limit: HopLimit) -> Status {
  claim if succeeds and result is :fine { has_every_route_arrived() }

  each_given(addresses, start => {
    route = map.follow(start, limit)
    Console.print(report.answer(route))
    status_of(route)
  })
}
