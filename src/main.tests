// These tests run the real main on a simulated machine. Each command's own tests are beside it in
// commands/, and use the helpers here. This file has those that span several commands.
import codec
import server/scenarios { CommandResult, read_file_bytes, run_command, write_file }
import ./layout
import ./model { Campus, Journey, Spelling, Visit }
import ./samples { reseal }

const header = "kind,from,to,department,note\n"

const old_rules = """
  kind,from,to,department,note
  exact,/fees.html,/bursar/fees,Bursar,2004 redesign
  exact,/bursar/fees,/phys/tuition,Physics,
  folder,/phys/,/science/physics/,Physics,Merged into Science
  folder,/news/,/news/archive/,Press,
  """

// Each with_ function runs a test's commands on a new machine, which has the files that it names.
fn with_no_files(scene: fn()) { scenarios.run(main, autostart: false, scene) }

fn with_old_sheet(scene: fn()) {
  scenarios.run(main, autostart: false, files: [("old.csv", old_rules)], scene)
}

// Here old.csv has been built into old.map.
fn with_map(scene: fn()) {
  with_old_sheet(() => {
    expect run_command("build old.csv -o old.map")
      == CommandResult { stderr: "2 exact rules (1 shortened) and 2 folder rules in 458 bytes\n" }
    scene()
  })
}

const live_rules = """
  kind,from,to,department
  exact,/fees.html,/bursar/fees,Bursar
  exact,/page.php,/search,Web
  exact,/old.php,/older.php,Web
  exact,/older.php,/page.php,Web
  folder,/cms/,/,Web
  """

const cms_rules = """
  kind,from,to,department
  query,/page.php?id=7,/fees.html,Law
  query,/page.php?lang=fr&id=7,/fr/frais?v=2,Languages
  query,/page.php?cat=3,/news,Press
  query,/page.php?id=7&lang=%66r,/fr/frais?v=2,Law
  query,/?q=node/7&t=Main+Page,https://wiki.example/main,Library
  query,/page.php?print,/page.php,Web
  query,/p?id=1,/home,Web
  exact,/p,/p?id=1,Web
  """

// Here live.csv and cms.csv have been built into new.map.
fn with_query_map(scene: fn()) {
  scenarios.run(
    main,
    autostart: false,
    files: [("live.csv", live_rules), ("cms.csv", cms_rules)],
    () => {
      expect run_command("build live.csv cms.csv -o new.map").exit_code == 0
      scene()
    },
  )
}

const slash_rules = """
  kind,from,to,department,note
  folder,/phys/,/science/physics/,Physics,
  exact,/phys/staff,/people,Physics,Staff list
  exact,/admissions/,/study,Admissions,
  exact,/law,/schools/law/,Law,
  exact,/law/,/schools/law/home,Law,
  query,/admissions?year=2004,/archive/2004,Archives,
  exact,/phys/staff,/people,Web,
  folder,/physics/,/phys/,Web,
  """

// Here r.csv has been built into new.map with --either-slash, and into old.map without it.
fn with_slash_maps(scene: fn()) {
  scenarios.run(main, autostart: false, files: [("r.csv", slash_rules)], () => {
    counts = "4 exact rules (0 shortened), 1 query rule (0 shortened) and 2 folder rules"
    for command in ["build r.csv --either-slash -o new.map", "build r.csv -o old.map"] {
      outcome = run_command(command)
      expect outcome.exit_code == 0 and outcome.stdout == "" and outcome.stderr.starts_with(counts)
    }

    scene()
  })
}

const portal_rules = """
  kind,from,to,department
  exact,/help,https://portal.example/#/help#fees,IT
  exact,/faq,https://portal.example/#/help%23fees,IT
  exact,/find,https://lib.example/a|b^c?q=\{x}|`y`\\z&r=%7c<b>,Library
  query,/p?k=a%7Cb,/q,Web
  folder,/phys/,/science/,Physics
  """

fn trouble(message: Str) -> CommandResult {
  CommandResult { exit_code: 2, stderr: "redirects: {message}\n" }
}

const bad_limit = "--max-hops: has to be from 1 to 100 (see --help)"

fn build_campus(campus: Campus, map: Str) -> CommandResult {
  for (file, text) in campus.sheets { write_file(file, text) }
  run_command(
    "build a.csv b.csv -o {map}{if campus.either_slash { " --either-slash" } else { "" }}"
  )
}

fn outcome_of(journey: Journey) -> Text {
  if journey.end is some(end) {
    return if journey.hops.is_empty() { "has no rule" } else { end }
  }

  trail = [journey.start] + journey.hops.map(hop => hop.to) + ["..."]
  "exceeds the limit of {journey.hops.size.with_noun("hop")}: {trail.join(" -> ")}"
}

fn visit_list(visits: [Visit], spelling: Spelling) -> Text {
  visits.map(visit => "{visit.written(spelling)}\n").join("")
}

// Options

test "every command takes a hop limit of 1 to 100, and no other" (drawn: Int) with scenarios {
  with_map(() => {
    command = each("lookup old.map", "explain old.map", "compare old.map old.map -")
    for limit in [0, 1, 100, 101, drawn % 200, drawn] {
      outcome = run_command("{command} --max-hops={limit}", input: "/news/a")
      if 1 <= limit <= 100 {
        expect outcome.exit_code == 1 and outcome.stdout.contains("the limit of {limit} hop")
      } else {
        expect outcome == trouble(bad_limit)
      }
    }
  })
}

test "only build takes --either-slash, and its help explains it" with scenarios {
  with_slash_maps(() => {
    command = each(
      "lookup old.map --either-slash /admissions",
      "explain new.map /admissions --either-slash",
      "compare old.map new.map - --either-slash",
    )
    outcome = run_command(command, input: "/law")
    expect outcome.exit_code == 2
      and outcome.stdout == ""
      and outcome.stderr.contains("--either-slash")
    help = run_command("build --help").stdout
    expect help.contains("--either-slash") and help.contains("final slash")
  })
}

// Opening a map

test "a file that isn't a whole map gives no answers" with scenarios {
  with_map(() => {
    bytes = read_file_bytes("old.map") else panic("it was built")
    write_file("cut.map", bytes[..bytes.size - 1])
    expect run_command("lookup cut.map /a") == trouble("cut.map: the map is damaged")
    expect run_command("lookup old.csv /a") == trouble("old.csv: it isn't a compiled redirect map")
  })
}

test "a map of version 1, which could miss pages, is refused until it's built again"
    with scenarios {
  with_map(() => {
    var bytes = read_file_bytes("old.map") else panic("it was built")
    bytes.store_le32(layout.version_at, 1)
    write_file("v1.map", bytes)
    command = each(
      "lookup v1.map",
      "explain v1.map",
      "compare v1.map old.map -",
      "compare old.map v1.map -",
    )
    expect run_command(command, input: "/fees.html")
      == trouble("v1.map: it has another version of the format, so build it again")
    expect run_command("build old.csv -o v1.map").exit_code == 0
    expect run_command(command, input: "/fees.html").exit_code == 0
  })
}

// An earlier program built this with --either-slash, from the rows exact,/a,/a/?x and
// query,/a/?x,/b#c#d|e. It let /a/ borrow the first, and it escaped the second's fragment.
const earlier_map =
  "Uk1BUAQAAAA35hZQXgAAAAUAAAAvYS8/eAMAAABMYXcAAAAABQAAAG8uY3N2EAAAABAAAAABAAAAAQAAABkAAAAg"
    + "AAAAJAAAAAIAAAAtAAAAAAAAAAAAAAABAAAAYQAAAAAAAAAAAQAAAFkAAABNAAAAAQAAAHgMAAAAL2IjYyUyM2Ql"
    + "N0NldwAAAHcAAAABAAAAAQAAABkAAAAgAAAAJAAAAAMAAAByAAAAhwAAAKcAAAAAAAAAAAAAAAMAAAA3OCAAAAAA"
    + "AAAAAAEAAAC7AAAArwAAAMIAAAAAAAAAAAAAAAAAAAAAAAAAAQAAACAAAADWAAAAAAAAAAAAAAABAAAAWQAAAOIA"
    + "AAD2AAAA"

test "an earlier program's map keeps its destinations, and lends no page a way back to itself"
    with scenarios {
  with_no_files(() => {
    write_file("a.map", codec.from_base64(earlier_map) else panic("it's base64"))
    expect run_command("lookup a.map /a /a/")
      == CommandResult { stdout: "/a -> /b#c%23d%7Ce\n/a/ has no rule\n" }
  })
}

// Saves a copy of old.map as forged.map, with a text spoiled and the checksum made good again.
fn forge(text: Str) {
  var bytes = read_file_bytes("old.map") else panic("it was built")
  bytes[bytes.find_bytes(text) else panic("the map has this text")] = 0xff
  reseal(edit bytes, :paths_only)
  write_file("forged.map", bytes)
}

test "damage that's only met along a route is blamed on its own map" with scenarios {
  with_map(() => {
    damaged = trouble("forged.map: the map is damaged")
    forge("/phys/tuition")
    expect run_command("lookup forged.map /fees.html") == damaged
    expect run_command("compare forged.map old.map -", input: "/fees.html") == damaged
    expect run_command("compare old.map forged.map -", input: "/fees.html") == damaged

    forge("Bursar")
    expect run_command("explain forged.map /fees.html") == damaged
  })
}

// All the commands together

const exported_rules = "\u{feff}Department,Year, From ,TO,Kind,Note\r\n"
  + "Bursar,2004,/fees.html,/bursar/fees?y=2004#due,Exact,\"Moved, twice\"\r\n"
  + ",,,,,\r\n"
  + "Law,2009,/bursar/fees,/phys/tuition#now,exact,\r\n"
  + "Physics,2011,/phys,/science/physics,folder,Merged\r\n"
  + "Web,2012,/phys/,/science/physics/,folder,\r\n"
  + "Labs,2015,/phys/labs/,https://Labs.example/,folder,\r\n"
  + "Press,2016,/news/,/news/archive/,folder,\r\n"
  + "Web,2018,/old/,/,folder,\r\n"

test "a spreadsheet's export goes through every command" with scenarios {
  with_no_files(() => {
    write_file("r.csv", exported_rules)
    built = run_command("build r.csv -o r.map")
    expect built.exit_code == 0 and built.stdout == ""
    expect built.stderr.starts_with("2 exact rules (1 shortened) and 4 folder rules")

    expect run_command("explain r.map /fees.html?mine#top") == CommandResult {
      stdout: """
        /fees.html?mine#top -> /science/physics/tuition?y=2004#now
          hop 1 to /phys/tuition?y=2004#now, shortened from 2 rules
            exact /fees.html -> /bursar/fees?y=2004#due
              Bursar (r.csv:2): Moved, twice
            exact /bursar/fees -> /phys/tuition#now
              Law (r.csv:4)
          hop 2 to /science/physics/tuition?y=2004#now
            folder /phys/ -> /science/physics/
              Physics (r.csv:5): Merged
              Web (r.csv:6)

        """,
    }

    list = "/phys\n/physics\n\n/x/..//phys/./labs/c%2B%2B.pdf\nhttps://uni.example/phys\n"
      + "/old//evil.example\n/old/\\evil.example\n/Phys/a\n"
    expect run_command("lookup r.map", input: list) == CommandResult {
      ..trouble("line 5 isn't a path that starts with /"),
      stdout: """
        /phys -> /science/physics
        /physics has no rule
        /phys/labs/c++.pdf -> https://labs.example/c++.pdf
        /old/evil.example -> /evil.example
        /old/%5Cevil.example -> /%5Cevil.example
        /Phys/a has no rule

        """,
    }

    trail = "exceeds the limit of 2 hops: "
      + "/news/1 -> /news/archive/1 -> /news/archive/archive/1 -> ..."
    expect run_command("explain r.map /news/1 --max-hops 2") == CommandResult {
      exit_code: 1,
      stdout: """
        /news/1 {trail}
          hop 1 to /news/archive/1
            folder /news/ -> /news/archive/
              Press (r.csv:8)
          hop 2 to /news/archive/archive/1
            folder /news/ -> /news/archive/
              Press (r.csv:8)

        """,
    }

    write_file("list.txt", "/fees.html\n/news/1\n")
    expect run_command("compare r.map r.map list.txt --max-hops 2") == CommandResult {
      exit_code: 1,
      stdout: "/news/1\n  old: {trail}\n  new: {trail}\n1 the same, 0 changed, 1 over the hop limit\n",
    }

    // A build that's refused leaves the map as it was.
    write_file(
      "law.csv",
      "kind,from,to,department\nexact,/jobs,/careers,Law\nfolder,/phys/,/law/,Law\n",
    )
    expect run_command("build r.csv law.csv -o r.map") == CommandResult {
      exit_code: 1,
      stderr: "redirects: law.csv:3: Physics already sends this to /science/physics (r.csv:5)\n",
    }

    expect run_command("lookup r.map /jobs /phys/a")
      == CommandResult { stdout: "/jobs has no rule\n/phys/a -> /science/physics/a\n" }
    expect run_command("lookup r.csv /phys/a") == trouble("r.csv: it isn't a compiled redirect map")
  })
}
