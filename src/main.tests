// These tests run the real main on a simulated machine.
import server/scenarios {
  CommandResult, check_all_or_nothing, check_concurrent, read_file, read_file_bytes, run_command,
  write_file,
}

const header = "kind,from,to,department,note\n"

const old_rules = """
  kind,from,to,department,note
  exact,/fees.html,/bursar/fees,Bursar,2004 redesign
  exact,/bursar/fees,/phys/tuition,Physics,
  folder,/phys/,/science/physics/,Physics,Merged into Science
  folder,/news/,/news/archive/,Press,
  """

// Runs a test's commands on a machine where old.csv has been built into old.map.
fn with_map(scene: fn()) {
  scenarios.run(main, autostart: false, files: [("old.csv", old_rules)], () => {
    expect run_command("build old.csv -o old.map")
      == CommandResult { stdout: "2 exact rules (1 shortened) and 2 folder rules in 458 bytes\n" }
    scene()
  })
}

fn trouble(message: Str) -> CommandResult {
  CommandResult { exit_code: 2, stderr: "redirects: {message}\n" }
}

test "a loop across two departments' files stops the build, and the old map stays" with scenarios {
  with_map(() => {
    before = read_file_bytes("old.map")
    write_file("law.csv", "{header}exact,/phys/tuition,/fees.html,Law,\"Back\nagain\"")
    expect run_command("build old.csv law.csv -o old.map") == CommandResult {
      exit_code: 1,
      stderr: """
        redirects: a loop of 3 exact rules:
          exact /fees.html -> /bursar/fees
            Bursar (old.csv:2): 2004 redesign
          exact /bursar/fees -> /phys/tuition
            Physics (old.csv:3)
          exact /phys/tuition -> /fees.html
            Law (law.csv:2): Back\u{fffd}again

        """,
    }

    expect read_file_bytes("old.map") == before
  })
}

test "a bad row stops the build, and no map is written" with scenarios {
  with_map(() => {
    write_file("law.csv", "{header}folder,/phys,/law,Law,")
    expect run_command("build law.csv old.csv -o new.map") == CommandResult {
      exit_code: 1,
      stderr: "redirects: old.csv:4: Law already sends this to /law (law.csv:2)\n",
    }

    expect read_file_bytes("new.map") is none
  })
}

test "a build needs its rules, and won't overwrite them" with scenarios {
  with_map(() => {
    expect run_command("build -o new.map").exit_code == 2
    expect run_command("build x.csv -o new.map") == trouble("\"x.csv\": no such file or folder")
    expect run_command("build old.csv -o ./old.csv")
      == trouble("the map would overwrite the rules in old.csv")
    expect read_file("old.csv") == old_rules
  })
}

test "whatever fails during a build, the map is the old one or the new one" with scenarios {
  with_map(() => {
    write_file("new.csv", "{header}exact,/a,/b,Law,")
    check_all_or_nothing("build new.csv -o old.map")
  })
}

test "a lookup during a build answers from the old map or the new one" with scenarios {
  with_map(() => {
    write_file("new.csv", "{header}exact,/fees.html,/b,Law,")
    build = "build new.csv -o old.map"
    other = each("lookup old.map /fees.html", "build old.csv -o old.map")
    check_concurrent(build, other)
    check_concurrent(other, build)
  })
}

test "lookup answers each address on its own line" with scenarios {
  with_map(() => {
    expected = CommandResult {
      stdout: "/fees.html?y=1 -> /science/physics/tuition?y=1\n/~jo has no rule\n",
    }

    expect run_command("lookup old.map /fees.html?y=1 /%7Ejo") == expected
    expect run_command("lookup old.map", input: "/fees.html?y=1\r\n\n /~jo ") == expected
  })
}

test "a lookup over the hop limit is reported with its trail, and the rest go on" with scenarios {
  with_map(() => {
    expect run_command("lookup old.map /news/a /fees.html --max-hops 2") == CommandResult {
      exit_code: 1,
      stdout: "/news/a exceeds the limit of 2 hops: "
        + "/news/a -> /news/archive/a -> /news/archive/archive/a -> ...\n"
        + "/fees.html -> /science/physics/tuition\n",
    }

    expect run_command("lookup old.map /news").stdout.contains("the limit of 10 hops")
    expect run_command("lookup old.map /news --max-hops 0")
      == trouble("--max-hops: has to be at least 1 (see --help)")
  })
}

test "a bad address is named, and the rest go on" with scenarios {
  with_map(() => {
    expect run_command("lookup old.map fees /a") == CommandResult {
      ..trouble("'fees' isn't a path that starts with /"),
      stdout: "/a has no rule\n",
    }

    expect run_command("lookup old.map", input: "\nhttp://a/\n/a\n") == CommandResult {
      ..trouble("line 2 isn't a path that starts with /"),
      stdout: "/a has no rule\n",
    }
  })
}

test "a file that isn't a whole map gives no answers" with scenarios {
  with_map(() => {
    bytes = read_file_bytes("old.map") else panic("it was built")
    write_file("cut.map", bytes[..bytes.size - 1])
    expect run_command("lookup cut.map /a") == trouble("cut.map: the map is damaged")
    expect run_command("lookup old.csv /a") == trouble("old.csv: it isn't a compiled redirect map")
  })
}

test "explain shows every rule of a shortened chain, and all who supplied it" with scenarios {
  with_map(() => {
    write_file("law.csv", "{header}exact,/bursar/fees,/phys/tuition,Law,Ours too")
    expect run_command("build old.csv law.csv -o new.map").exit_code == 0
    expect run_command("explain new.map /fees.html#top /a") == CommandResult {
      stdout: """
        /fees.html#top -> /science/physics/tuition#top
          hop 1 to /phys/tuition#top, shortened from 2 rules
            exact /fees.html -> /bursar/fees
              Bursar (old.csv:2): 2004 redesign
            exact /bursar/fees -> /phys/tuition
              Physics (old.csv:3)
              Law (law.csv:2): Ours too
          hop 2 to /science/physics/tuition#top
            folder /phys/ -> /science/physics/
              Physics (old.csv:4): Merged into Science
        /a has no rule

        """,
    }
  })
}

test "explain shows the rules of a route that exceeds the hop limit" with scenarios {
  with_map(() => {
    expect run_command("explain old.map /news/a --max-hops 1") == CommandResult {
      exit_code: 1,
      stdout: """
        /news/a exceeds the limit of 1 hop: /news/a -> /news/archive/a -> ...
          hop 1 to /news/archive/a
            folder /news/ -> /news/archive/
              Press (old.csv:5)

        """,
    }
  })
}

test "compare lists the addresses that end elsewhere, but not those with a new route"
    with scenarios {
  with_map(() => {
    write_file(
      "new.csv",
      """
        kind,from,to,department
        exact,/fees.html,/science/physics/tuition,Bursar
        folder,/phys/labs/,/labs/,Physics
        exact,/jobs,https://jobs.example/,Personnel
        """,
    )
    write_file("list", "/fees.html\n/phys/labs/a\n/phys/a\n/jobs\n/other\n")
    expect run_command("build new.csv -o new.map").exit_code == 0
    expect run_command("compare old.map new.map list") == CommandResult {
      exit_code: 1,
      stdout: """
        /phys/labs/a
          old: /science/physics/labs/a
          new: /labs/a
        /phys/a
          old: /science/physics/a
          new: has no rule
        /jobs
          old: has no rule
          new: https://jobs.example/
        2 the same, 3 changed, 0 over the hop limit

        """,
    }

    expect run_command("compare old.map old.map list")
      == CommandResult { stdout: "5 the same, 0 changed, 0 over the hop limit\n" }
  })
}

test "compare reports a route over the hop limit even if both maps have it" with scenarios {
  with_map(() => {
    trail = "exceeds the limit of 1 hop: /news -> /news/archive -> ..."
    expect run_command("compare old.map old.map - --max-hops 1", input: "/news") == CommandResult {
      exit_code: 1,
      stdout: "/news\n  old: {trail}\n  new: {trail}\n0 the same, 0 changed, 1 over the hop limit\n",
    }
  })
}

test "compare names the file or the line that it can't read" with scenarios {
  with_map(() => {
    expect run_command("compare old.map old.csv -")
      == trouble("old.csv: it isn't a compiled redirect map")
    expect run_command("compare old.map old.map x") == trouble("\"x\": no such file or folder")
    expect run_command("compare old.map old.map -", input: "a\n/a") == CommandResult {
      ..trouble("line 1 isn't a path that starts with /"),
      stdout: "1 the same, 0 changed, 0 over the hop limit\n",
    }
  })
}
