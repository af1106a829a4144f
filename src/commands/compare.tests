import server/scenarios { CommandResult, run_command, write_file }
import /src/model { Campus, Draft, Drafts, Limit, Visit, buildable }

test "compare lists the addresses that end elsewhere, but not those with a new route"
    with scenarios {
  with_map(() => {
    write_file(
      "new.csv",
      """
        kind,from,to,department
        exact,/fees.html,/science/physics/tuition,Bursar
        folder,/phys/labs/,/labs/,Physics
        exact,/jobs,https://jobs.example/,Personnel
        """,
    )
    write_file("list", "/fees.html\n/phys/labs/a\n/phys/a\n/jobs\n/other\n")
    expect run_command("build new.csv -o new.map").exit_code == 0
    expect run_command("compare old.map new.map list") == CommandResult {
      exit_code: 1,
      stdout: """
        /phys/labs/a
          old: /science/physics/labs/a
          new: /labs/a
        /phys/a
          old: /science/physics/a
          new: has no rule
        /jobs
          old: has no rule
          new: https://jobs.example/
        2 the same, 3 changed, 0 over the hop limit

        """,
    }

    expect run_command("compare old.map old.map list")
      == CommandResult { stdout: "5 the same, 0 changed, 0 over the hop limit\n" }
  })
}

test "compare reports a route over the hop limit even if both maps have it" with scenarios {
  with_map(() => {
    trail = "exceeds the limit of 1 hop: /news -> /news/archive -> ..."
    expect run_command("compare old.map old.map - --max-hops 1", input: "/news") == CommandResult {
      exit_code: 1,
      stdout: "/news\n  old: {trail}\n  new: {trail}\n0 the same, 0 changed, 1 over the hop limit\n",
    }
  })
}

test "compare tells a second # in a fragment from its escape" with scenarios {
  with_no_files(() => {
    write_file("was.csv", portal_rules.replace("#fees", "%23fees"))
    write_file("it.csv", portal_rules)
    expect run_command("build was.csv -o old.map").exit_code == 0
    expect run_command("build it.csv -o new.map").exit_code == 0
    expect run_command("compare old.map new.map -", input: "/help\n/phys/x\n") == CommandResult {
      exit_code: 1,
      stdout: """
        /help
          old: https://portal.example/#/help%23fees
          new: https://portal.example/#/help#fees
        1 the same, 1 changed, 0 over the hop limit

        """,
    }
  })
}

test "a map with no query rules can be compared with one that has some" with scenarios {
  with_query_map(() => {
    expect run_command("build live.csv -o live.map").exit_code == 0
    list = "/page.php?id=7\n/page.php?id=8\n/fees.html\n"
    expect run_command("compare live.map new.map -", input: list) == CommandResult {
      exit_code: 1,
      stdout: """
        /page.php?id=7
          old: /search?id=7
          new: /bursar/fees
        2 the same, 1 changed, 0 over the hop limit

        """,
    }
  })
}

test "compare shows what --either-slash changes" with scenarios {
  with_slash_maps(() => {
    list = "/phys/staff\n/phys/staff/\n/admissions\n/admissions/\n/law/\n"
    expect run_command("compare old.map new.map -", input: list) == CommandResult {
      exit_code: 1,
      stdout: """
        /phys/staff/
          old: /science/physics/staff/
          new: /people
        /admissions
          old: has no rule
          new: /study
        3 the same, 2 changed, 0 over the hop limit

        """,
    }
  })
}

// What can't be compared

const nothing_compared = "nothing was compared, since neither map has a rule for any address listed"

test "compare names the file or the line that it can't read" with scenarios {
  with_map(() => {
    expect run_command("compare old.map old.csv -")
      == trouble("old.csv: it isn't a compiled redirect map")
    expect run_command("compare old.map old.map x") == trouble("\"x\": no such file or folder")
    expect run_command("compare old.map old.map -", input: "a\n/fees.html") == CommandResult {
      ..trouble("line 1 isn't a path that starts with /"),
      stdout: "1 the same, 0 changed, 0 over the hop limit\n",
    }

    expect run_command("compare old.map old.map -", input: "a\n/a") == CommandResult {
      ..trouble("line 1 isn't a path that starts with /\nredirects: {nothing_compared}"),
      stdout: "1 the same, 0 changed, 0 over the hop limit\n",
    }
  })
}

test "compare doesn't pass maps that differ on a list that no rule touches" with scenarios {
  with_map(() => {
    write_file("new.csv", "{header}exact,/fees.html,/b,Law,")
    expect run_command("build new.csv -o new.map").exit_code == 0
    expect run_command("compare old.map new.map -") == CommandResult {
      ..trouble(nothing_compared),
      stdout: "0 the same, 0 changed, 0 over the hop limit\n",
    }

    summary = "2 the same, 0 changed, 0 over the hop limit\n"
    other = each("new.map", "old.map")
    expect run_command("compare old.map {other} -", input: "/fees.html,120\n/library\n")
      == CommandResult { ..trouble(nothing_compared), stdout: summary }
    expect run_command("compare old.map old.map -", input: "/fees.html\n/library\n")
      == CommandResult { stdout: summary }
  })
}

test "compare doesn't pass a list whose lines end in CR alone" with scenarios {
  with_map(() => {
    write_file("new.csv", header)
    expect run_command("build new.csv -o new.map").exit_code == 0
    expect run_command("compare old.map new.map -", input: "/a\r/fees.html\r").exit_code == 2
  })
}

// Against the model

fn comparison_of(
  old_campus: Campus,
  new_campus: Campus,
  visits: [Visit],
  limit: Limit,
) -> CommandResult {
  var listed = "", same = 0, changed = 0, over = 0, hops = 0
  for visit in visits {
    (before, after) = (old_campus.journey(visit, limit), new_campus.journey(visit, limit))
    hops += before.hops.size + after.hops.size
    if before.end is none or after.end is none {
      over += 1
    } else if before.end != after.end {
      changed += 1
    } else {
      same += 1
      continue
    }

    listed.add("{before.start}\n  old: {outcome_of(before)}\n  new: {outcome_of(after)}\n")
  }

  stdout = "{listed}{same.with_commas()} the same, {changed.with_commas()} changed, "
    + "{over.with_commas()} over the hop limit\n"
  if hops == 0 { return CommandResult { ..trouble(nothing_compared), stdout } }
  CommandResult { exit_code: if listed == "" { 0 } else { 1 }, stdout }
}

// The maps share most of their rules, so that they often differ at just a few addresses.
test "compare lists just the addresses whose ends differ in the model" (
  common: Drafts,
  dropped: Draft?,
  added: Draft?,
  limit: Limit,
  picks: List<u8>,
  either_slash: (Bool, Bool),
) with scenarios {
  with_no_files(() => {
    old_campus =
      buildable(if dropped is some(draft) { common + [draft] } else { common }, either_slash.0)
    new_campus =
      buildable(if added is some(draft) { common + [draft] } else { common }, either_slash.1)
    expect build_campus(old_campus, "old.map").exit_code == 0
    expect build_campus(new_campus, "new.map").exit_code == 0

    // A short list often has no address with a rule, or has one with a rule in just one map.
    all = model.visits()
    for visits in [all, picks.map(pick => all[Int(pick) % all.size])] {
      expect run_command(
        "compare old.map new.map - --max-hops {limit}",
        input: visit_list(visits, :plain),
      ) == comparison_of(old_campus, new_campus, visits, limit)
    }
  })
}
