import server/scenarios {
  CommandResult, check_all_or_nothing, check_concurrent, read_file, read_file_bytes, run_command,
  write_file,
}
import /src/model { Campus, Drafts }

test "a build's summary counts the query rules, and those that were shortened" with scenarios {
  with_query_map(() => {
    expect run_command("build live.csv cms.csv -o new.map") == CommandResult {
      stderr: "5 exact rules (1 shortened), 6 query rules (1 shortened) and 1 folder rule in 1,326 bytes\n",
    }
  })
}

test "a build replaces the map only if no rules clash or loop" (drafts: Drafts) with scenarios {
  with_map(() => {
    before = read_file_bytes("old.map")
    campus = Campus(drafts, either_slash: each(false, true))
    expect build_campus(campus, "old.map").exit_code == if campus.is_buildable() { 0 } else { 1 }
    expect (read_file_bytes("old.map") != before) == campus.is_buildable()
  })
}

// Bad rows

test "a bad row stops the build, and no map is written" with scenarios {
  with_old_sheet(() => {
    write_file("law.csv", "{header}folder,/phys,/law,Law,")
    expect run_command("build law.csv old.csv -o new.map") == CommandResult {
      exit_code: 1,
      stderr: "redirects: old.csv:4: Law already sends this to /law (law.csv:2)\n",
    }

    expect read_file_bytes("new.map") is none
  })
}

test "a star that's meant as a wildcard stops the build" with scenarios {
  with_no_files(() => {
    write_file("star.csv", "{header}folder,/old/*,/new/*,Arts,")
    expect run_command("build star.csv -o star.map") == CommandResult {
      exit_code: 1,
      stderr: "redirects: star.csv:2: 'from' has a * in its path: a folder rule needs no star, "
        + "and %2A names a page that really has one\n",
    }

    expect read_file_bytes("star.map") is none
  })
}

test "a query rule that clashes or has a star stops the build" with scenarios {
  with_no_files(() => {
    rows = "query,/page.php?id=7&t=a+b,/fees,Law,\nquery,/page.php?t=a%20b&id=7,/grants,Arts,\n"
    write_file("bad.csv", "{header}{rows}query,/page.php?id=*,/fees,Law,")
    expect run_command("build bad.csv -o bad.map") == CommandResult {
      exit_code: 1,
      stderr: """
        redirects: bad.csv:3: Law already sends this to /fees (bad.csv:2)
        redirects: bad.csv:4: 'from' has a *: a query rule has no wildcards, and %2A names a real star

        """,
    }

    expect read_file_bytes("bad.map") is none
  })
}

test "one build reports every file's bad rows, and its loops too" with scenarios {
  with_no_files(() => {
    write_file("a.csv", "{header}exact,/a,/a,Law,\nexact,/b,/c,,\nexact,/c\nexact,d,/e,Law,")
    write_file("b.csv", "{header}page,/f,/g,Art,")
    expect run_command("build a.csv b.csv -o new.map") == CommandResult {
      exit_code: 1,
      stderr: """
        redirects: a.csv:3: 'department' is empty
        redirects: a.csv:4: a row has a different number of cells than the header
        redirects: b.csv:2: 'kind' has to be query, exact or folder
        redirects: a loop of 1 exact rule:
          exact /a -> /a
            Law (a.csv:2)

        """,
    }

    expect read_file_bytes("new.map") is none
  })
}

// Loops

test "a loop across two departments' files stops the build, and the old map stays" with scenarios {
  with_map(() => {
    before = read_file_bytes("old.map")
    write_file("law.csv", "{header}exact,/phys/tuition,/fees.html,Law,\"Back\nagain\"")
    expect run_command("build old.csv law.csv -o old.map") == CommandResult {
      exit_code: 1,
      stderr: """
        redirects: a loop of 3 exact rules:
          exact /fees.html -> /bursar/fees
            Bursar (old.csv:2): 2004 redesign
          exact /bursar/fees -> /phys/tuition
            Physics (old.csv:3)
          exact /phys/tuition -> /fees.html
            Law (law.csv:2): Back\u{fffd}again

        """,
    }

    expect read_file_bytes("old.map") == before
  })
}

test "a no-break space after an address doesn't hide a loop" with scenarios {
  with_no_files(() => {
    write_file("law.csv", "{header}exact,/a,/b\u{a0},Law,\nexact,/b,/a,Law,")
    expect run_command("build law.csv -o new.map").stderr.contains("a loop of 2 exact rules")
  })
}

test "an escaped apostrophe doesn't hide a loop" with scenarios {
  with_no_files(() => {
    write_file("law.csv", "{header}exact,/o'brien,/staff,Arts,\nexact,/staff,/o%27brien,Law,")
    outcome = run_command("build law.csv -o new.map")
    expect outcome.exit_code == 1 and outcome.stderr.contains("a loop of 2 exact rules")
  })
}

test "a loop through a query rule stops the build, and is listed beside any others" with scenarios {
  with_query_map(() => {
    before = read_file_bytes("new.map")
    write_file(
      "loop.csv",
      "{header}query,/page.php?id=7,/fees?id=7,Law,\nexact,/fees,/page.php,Bursar,",
    )
    listed = """
      redirects: a loop of 2 rules:
        query /page.php?id=7 -> /fees?id=7
          Law (loop.csv:2)
        exact /fees -> /page.php
          Bursar (loop.csv:3)

      """
    expect run_command("build loop.csv -o new.map")
      == CommandResult { exit_code: 1, stderr: listed }

    write_file("art.csv", "{header}exact,/a,/a,Art,\nquery,/page.php?id=8,/a,Art,")
    expect run_command("build loop.csv art.csv -o new.map") == CommandResult {
      exit_code: 1,
      stderr: "redirects: a loop of 1 exact rule:\n  exact /a -> /a\n    Art (art.csv:2)\n{listed}",
    }

    expect read_file_bytes("new.map") == before
  })
}

test "a borrowed rule that closes a loop stops the build, and is listed as written" with scenarios {
  with_slash_maps(() => {
    before = read_file_bytes("new.map")
    rows = "exact,/a,/b/,Law,\nquery,/p?id=7,/fees/?id=7,Art,\nexact,/fees,/p,Bursar,\n"
      + "exact,/b,/a/,Web,\nexact,/law,/law/,Law,"
    write_file("a.csv", "{header}{rows}")
    expect run_command("build a.csv -o old.map").exit_code == 0
    expect run_command("build a.csv --either-slash -o new.map") == CommandResult {
      exit_code: 1,
      stderr: """
        redirects: a loop of 2 exact rules:
          exact /a -> /b/
            Law (a.csv:2)
          exact /b -> /a/
            Web (a.csv:5)
        redirects: a loop of 2 rules:
          query /p?id=7 -> /fees/?id=7
            Art (a.csv:3)
          exact /fees -> /p
            Bursar (a.csv:4)

        """,
    }

    expect read_file_bytes("new.map") == before
  })
}

test "a rule that only adds or removes a slash isn't a loop" with scenarios {
  with_no_files(() => {
    write_file(
      "a.csv",
      """
        kind,from,to,department
        exact,/law,/law/,Law
        folder,/law/,/school-of-law/,Law
        exact,/arts/,/arts,Arts
        exact,/music,/music/?tab=1,Music
        exact,/art.html,/arts/,Arts
        exact,/shop,https://shop.example/shop/,Shop
        """,
    )
    expect run_command("build a.csv --either-slash -o a.map").exit_code == 0
    answers = """
      /law -> /school-of-law/
      /law/ -> /school-of-law/
      /arts/ -> /arts
      /arts has no rule
      /music -> /music/?tab=1
      /music/ has no rule
      /art.html/ -> /arts
      /shop/ -> https://shop.example/shop/

      """
    list = answers.lines().map(line => line.cut(' ').0).join("\n")
    expect run_command("lookup a.map", input: list) == CommandResult { stdout: answers }
  })
}

// If /a borrowed the rule of /a/, either sheet would have a second loop.
test "a page whose own rule loops still borrows nothing" with scenarios {
  with_no_files(() => {
    others =
      each("exact,/a/,/a,Art,\nquery,/p?x,/q,Art,", "exact,/a/,/p?x,Art,\nquery,/p?x,/a,Art,")
    write_file("a.csv", "{header}exact,/a,/a,Law,\n{others}")
    expect run_command("build a.csv --either-slash -o new.map") == CommandResult {
      exit_code: 1,
      stderr: "redirects: a loop of 1 exact rule:\n  exact /a -> /a\n    Law (a.csv:2)\n",
    }
  })
}

// The file that's replaced

fn not_a_map(file: Str) -> CommandResult { trouble("{file} isn't a map, so it won't be replaced") }

test "a build needs its rules, and won't overwrite them" with scenarios {
  with_old_sheet(() => {
    expect run_command("build -o new.map").exit_code == 2
    expect run_command("build x.csv -o new.map") == trouble("\"x.csv\": no such file or folder")
    expect run_command("build old.csv -o ./old.csv") == not_a_map("./old.csv")
    write_file("law.csv", header)
    expect run_command("build law.csv old.csv -o old.csv") == not_a_map("old.csv")
    expect read_file("old.csv") == old_rules

    // This sheet begins as a map does.
    write_file("law.csv", "RMAP id,{header}")
    expect run_command("build old.csv law.csv -o ./law.csv")
      == trouble("the map would overwrite the rules in law.csv")
    expect read_file("law.csv") == "RMAP id,{header}"
  })
}

test "a build whose map's name was forgotten leaves the first sheet alone" with scenarios {
  with_old_sheet(() => {
    write_file("law.csv", "{header}folder,/c%2B%2B/,/law/c++/,Law,")
    expect run_command("build -o old.csv law.csv") == not_a_map("old.csv")
    expect read_file("old.csv") == old_rules
  })
}

table Inputs  | names: Str        | exit_code: Int {
  good        | "old.csv"         | 0
  bad_row     | "old.csv bad.csv" | 1
  looping     | "loop.csv"        | 1
  missing     | "x.csv"           | 2
  the_map_too | "old.csv out"     | 2
}

type MapStart = Int where 0 <= it <= 20

// The file is the first few bytes of a map, if any, and then anything at all.
test "a build replaces only a file that's empty or begins as a map does" (
  kept: MapStart,
  rest: List<u8>,
  sheets: Inputs,
) with scenarios {
  with_map(() => {
    write_file("bad.csv", "{header}page,/a,/b,Law,")
    write_file("loop.csv", "{header}exact,/a,/a,Law,")
    map = read_file_bytes("old.map") else panic("it was built")
    before = concat([map[..kept], rest])
    write_file("out", before)

    outcome = run_command("build {sheets.names} -o out")
    if before.is_empty() or before.starts_with("RMAP") {
      expect outcome.exit_code == sheets.exit_code
    } else {
      expect outcome == not_a_map("out")
    }

    expect read_file_bytes("out") == if outcome.exit_code == 0 { map } else { before }
  })
}

test "whatever fails during a build, the map is the old one or the new one" with scenarios {
  with_map(() => {
    write_file("new.csv", "{header}exact,/a,/b,Law,")
    check_all_or_nothing("build new.csv -o old.map")
  })
}

test "a lookup during a build answers from the old map or the new one" with scenarios {
  with_map(() => {
    write_file("new.csv", "{header}exact,/fees.html,/b,Law,")
    build = "build new.csv -o old.map"
    other = each("lookup old.map /fees.html", "build old.csv -o old.map")
    check_concurrent(build, other)
    check_concurrent(other, build)
  })
}
