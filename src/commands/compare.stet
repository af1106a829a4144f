// The compare command, which lists the addresses that two maps send to different places.
part of main

fn compare(old_map: NamedMap, new_map: NamedMap, list: Path?, limit: HopLimit) -> Status {
  // The maps pass only if every address that was judged ends at the same place in both.
  claim if succeeds and result is :fine {
    every comparison.judge returned verdict { verdict is :same }
  }

  // And only if a rule moved at least one of them.
  claim if succeeds and result is :fine {
    any routes.follow returned route { not route.hops.is_empty() }
  }

  var tally = Tally {}, has_met_rule = false
  status = each_listed(io.reader_or_stdin(list), start => {
    // What's judged is this address's route in the old map, and its route in the new one.
    claim if succeeds {
      routes.follow(old_map.contents, start, limit) returns old_route
        and routes.follow(new_map.contents, start, limit) returns new_route
        and (result is :fine) == (comparison.judge(old_route.ending, new_route.ending) is :same)
    }

    before = old_map.follow(start, limit)
    after = new_map.follow(start, limit)
    if not before.hops.is_empty() or not after.hops.is_empty() { has_met_rule = true }
    verdict = comparison.judge(before.ending, after.ending)
    tally.add(verdict)
    if verdict is :same { return :fine }
    Console.print(report.difference(before, after))
    :findings
  })

  Console.print(report.comparison_summary(tally))
  if has_met_rule { return status }
  complain("nothing was compared, since neither map has a rule for any address listed")
  :trouble
}
