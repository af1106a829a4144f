import server/scenarios { CommandResult, run_command, write_file }
import /src/model { Drafts, Limit, Spelling, buildable }

test "lookup answers each address on its own line" with scenarios {
  with_map(() => {
    expected = CommandResult {
      stdout: "/fees.html?y=1 -> /science/physics/tuition?y=1\n/~jo has no rule\n",
    }

    expect run_command("lookup old.map /fees.html?y=1 /%7Ejo") == expected
    expect run_command("lookup old.map", input: "/fees.html?y=1\r\n\n /~jo ") == expected
  })
}

test "lookup follows the best query rule at every step, and drops what it matched" with scenarios {
  with_query_map(() => {
    answers = """
      /page.php?utm=x&id=7#top -> /bursar/fees?utm=x#top
      /page.php?id=7&x=1&lang=fr -> /fr/frais?v=2
      /page.php?id=7&cat=3 -> /news?id=7
      /page.php?id=70 -> /search?id=70
      /page.php?ID=7 -> /search?ID=7
      /page.php?print=&id=9 -> /search?id=9
      /?t=Main%20Page&q=node%2F7 -> https://wiki.example/main
      /?t=Main%2BPage&q=node/7 has no rule
      /cms/page.php?id=7 -> /bursar/fees
      /old.php?id=7 -> /bursar/fees
      /old.php -> /search
      /p -> /home

      """
    list = answers.lines().map(line => line.cut(' ').0).join("\n")
    expect run_command("lookup new.map", input: list) == CommandResult { stdout: answers }
    expect run_command("lookup new.map", input: "/page.php?id=8&&%69d=7&b=%2f&id=7")
      == CommandResult { stdout: "/page.php?id=8&&id=7&b=%2F&id=7 -> /bursar/fees?id=8&b=%2F\n" }
  })
}

test "with --either-slash, a page with no exact rule borrows its other form's" with scenarios {
  with_slash_maps(() => {
    answers = """
      /phys/staff -> /people
      /phys/staff/ -> /people
      /phys/staff/jones -> /science/physics/staff/jones
      /phys/staff%2F -> /science/physics/staff%2F
      /admissions -> /study
      /admissions/ -> /study
      /law -> /schools/law/
      /law/ -> /schools/law/home
      / has no rule
      /admissions?year=2004 -> /archive/2004
      /admissions?year=2005#fees -> /study?year=2005#fees
      /admissions/?year=2004 -> /study?year=2004
      /physics/staff/?a=1 -> /people?a=1

      """
    list = answers.lines().map(line => line.cut(' ').0).join(" ")
    expect run_command("lookup new.map {list}") == CommandResult { stdout: answers }
  })
}

test "lookup prints the model's ends and trails" (drafts: Drafts, spelling: Spelling, limit: Limit)
    with scenarios {
  with_no_files(() => {
    campus = buildable(drafts, either_slash: each(false, true))
    expect build_campus(campus, "new.map").exit_code == 0
    var expected = CommandResult {}
    for visit in model.visits() {
      journey = campus.journey(visit, limit)
      arrow = if journey.end is none or journey.hops.is_empty() { "" } else { "-> " }
      expected.stdout.add("{journey.start} {arrow}{outcome_of(journey)}\n")
      if journey.end is none { expected.exit_code = 1 }
    }

    list = visit_list(model.visits(), spelling)
    expect run_command("lookup new.map --max-hops {limit}", input: list) == expected
  })
}

// Punctuation

test "a page is found whether or not its punctuation is escaped" with scenarios {
  with_no_files(() => {
    write_file(
      "arts.csv",
      """
        kind,from,to,department
        exact,/o'brien(1).pdf,/people/o%27brien%2ccv.pdf,Arts
        exact,/people/o%27brien%2Ccv.pdf,/cv?a=%26&b=*,Arts
        exact,/five%2a,https://archive.example/web/*/o%27b,Arts
        folder,/c%2B%2B/,/law/c++/,Law
        """,
    )
    expect run_command("build arts.csv -o new.map").exit_code == 0
    list = "/o%27brien%281%29.pdf\n/five*\n/c++/a%40b%3bc%2fd%2527?x=%2B#%28\n/o%2527brien(1).pdf\n"
    expect run_command("lookup new.map --max-hops 100", input: list) == CommandResult {
      stdout: """
        /o'brien(1).pdf -> /cv?a=%26&b=*
        /five* -> https://archive.example/web/*/o%27b
        /c++/a@b%3Bc%2Fd%2527?x=%2B#%28 -> /law/c++/a@b%3Bc%2Fd%2527?x=%2B#%28
        /o%2527brien(1).pdf has no rule

        """,
    }

    expect run_command("lookup new.map /o%27brien%281%29.pdf")
      == CommandResult { stdout: "/o'brien(1).pdf -> /cv?a=%26&b=*\n" }
  })
}

test "a query, a fragment and another site's path keep their punctuation" with scenarios {
  with_no_files(() => {
    write_file("it.csv", portal_rules)
    expect run_command("build it.csv -o new.map").exit_code == 0
    list = "/help\n/faq\n/find\n/p?k=a|b&m=\{1}#x#y\n/phys/a|b?c=^\"#d#e\n"
    expect run_command("lookup new.map", input: list) == CommandResult {
      stdout: """
        /help -> https://portal.example/#/help#fees
        /faq -> https://portal.example/#/help%23fees
        /find -> https://lib.example/a|b^c?q=\{x}|`y`\\z&r=%7C%3Cb%3E
        /p?k=a|b&m=\{1}#x#y -> /q?m=\{1}#x#y
        /phys/a%7Cb?c=^%22#d#e -> /science/a%7Cb?c=^%22#d#e

        """,
    }
  })
}

// The hop limit

test "a lookup over the hop limit is reported with its trail, and the rest go on" with scenarios {
  with_map(() => {
    expect run_command("lookup old.map /news/a /fees.html --max-hops 2") == CommandResult {
      exit_code: 1,
      stdout: "/news/a exceeds the limit of 2 hops: "
        + "/news/a -> /news/archive/a -> /news/archive/archive/a -> ...\n"
        + "/fees.html -> /science/physics/tuition\n",
    }

    expect run_command("lookup old.map /news").stdout.contains("the limit of 10 hops")
    expect run_command("lookup old.map /news --max-hops 0") == trouble(bad_limit)
  })
}

test "a route may take 10 hops by default, and no more" with scenarios {
  with_no_files(() => {
    var rows: Text = header
    for step in 0..11 { rows.add("folder,/{step}/,/{step + 1}/,Law,\n") }
    write_file("new.csv", rows)
    expect run_command("build new.csv -o new.map").exit_code == 0
    expect run_command("lookup new.map /1/a") == CommandResult { stdout: "/1/a -> /11/a\n" }
    expect run_command("lookup new.map /0/a").exit_code == 1
  })
}

test "a folder that moves into itself can't be followed for thousands of hops" with scenarios {
  with_map(() => {
    expect run_command("lookup old.map /fees.html --max-hops 101") == trouble(bad_limit)
    expect run_command("lookup old.map /news/a --max-hops 3000") == trouble(bad_limit)
  })
}
