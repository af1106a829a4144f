import server/scenarios { CommandResult, run_command, write_file }

test "explain shows every rule of a shortened chain, and all who supplied it" with scenarios {
  with_old_sheet(() => {
    write_file("law.csv", "{header}exact,/bursar/fees,/phys/tuition,Law,Ours too")
    expect run_command("build old.csv law.csv -o new.map").exit_code == 0
    expect run_command("explain new.map /fees.html#top /a") == CommandResult {
      stdout: """
        /fees.html#top -> /science/physics/tuition#top
          hop 1 to /phys/tuition#top, shortened from 2 rules
            exact /fees.html -> /bursar/fees
              Bursar (old.csv:2): 2004 redesign
            exact /bursar/fees -> /phys/tuition
              Physics (old.csv:3)
              Law (law.csv:2): Ours too
          hop 2 to /science/physics/tuition#top
            folder /phys/ -> /science/physics/
              Physics (old.csv:4): Merged into Science
        /a has no rule

        """,
    }
  })
}

test "explain shows the rules of a route that exceeds the hop limit" with scenarios {
  with_map(() => {
    expect run_command("explain old.map /news/a --max-hops 1") == CommandResult {
      exit_code: 1,
      stdout: """
        /news/a exceeds the limit of 1 hop: /news/a -> /news/archive/a -> ...
          hop 1 to /news/archive/a
            folder /news/ -> /news/archive/
              Press (old.csv:5)

        """,
    }
  })
}

test "a folder can move to a URL that ends in two slashes" with scenarios {
  with_no_files(() => {
    archive = "https://archive.example/2005/http://"
    write_file("new.csv", "{header}folder,/mirror/,{archive},Library,")
    expect run_command("build new.csv -o new.map").exit_code == 0
    expect run_command("explain new.map /mirror/a.example/b") == CommandResult {
      stdout: """
        /mirror/a.example/b -> {archive}a.example/b
          hop 1 to {archive}a.example/b
            folder /mirror/ -> {archive}
              Library (new.csv:2)

        """,
    }
  })
}

test "explain shows a query rule as it was first written, and where chains stop" with scenarios {
  with_query_map(() => {
    list = "/old.php?id=7&utm=x\n/page.php?id=7&lang=fr\n/old.php\n"
    expect run_command("explain new.map", input: list) == CommandResult {
      stdout: """
        /old.php?id=7&utm=x -> /bursar/fees?utm=x
          hop 1 to /page.php?id=7&utm=x, shortened from 2 rules
            exact /old.php -> /older.php
              Web (live.csv:4)
            exact /older.php -> /page.php
              Web (live.csv:5)
          hop 2 to /bursar/fees?utm=x, shortened from 2 rules
            query /page.php?id=7 -> /fees.html
              Law (cms.csv:2)
            exact /fees.html -> /bursar/fees
              Bursar (live.csv:2)
        /page.php?id=7&lang=fr -> /fr/frais?v=2
          hop 1 to /fr/frais?v=2
            query /page.php?lang=fr&id=7 -> /fr/frais?v=2
              Languages (cms.csv:3)
              Law (cms.csv:5)
        /old.php -> /search
          hop 1 to /page.php, shortened from 2 rules
            exact /old.php -> /older.php
              Web (live.csv:4)
            exact /older.php -> /page.php
              Web (live.csv:5)
          hop 2 to /search
            exact /page.php -> /search
              Web (live.csv:3)

        """,
    }
  })
}

test "explain shows a borrowed rule as its row wrote it" with scenarios {
  with_slash_maps(() => {
    expect run_command("explain new.map /physics/staff/ /admissions") == CommandResult {
      stdout: """
        /physics/staff/ -> /people
          hop 1 to /phys/staff/
            folder /physics/ -> /phys/
              Web (r.csv:9)
          hop 2 to /people
            exact /phys/staff -> /people
              Physics (r.csv:3): Staff list
              Web (r.csv:8)
        /admissions -> /study
          hop 1 to /study
            exact /admissions/ -> /study
              Admissions (r.csv:4)

        """,
    }
  })
}

test "a chain is shortened through a borrowed rule" with scenarios {
  with_no_files(() => {
    write_file("a.csv", "{header}exact,/a,/b,Law,\nexact,/b/,/c/,Art,")
    expect run_command("build a.csv --either-slash -o a.map").stderr
      .starts_with("2 exact rules (1 shortened)")
    expect run_command("explain a.map /a/ --max-hops 1") == CommandResult {
      stdout: """
        /a/ -> /c/
          hop 1 to /c/, shortened from 2 rules
            exact /a -> /b
              Law (a.csv:2)
            exact /b/ -> /c/
              Art (a.csv:3)

        """,
    }
  })
}
