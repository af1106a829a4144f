import server/scenarios { CommandResult, run_command, write_file }
import /src/samples { Padding, control_chars }

test "what can't be seen around an address changes no answer" (blanks: Padding) with scenarios {
  with_map(() => {
    expected = CommandResult { stdout: "/phys/voil%C3%A0 -> /science/physics/voil%C3%A0\n" }
    padded = blanks.around("/phys/voilà")
    expect run_command("lookup old.map", input: "{blanks.around("")}\n{padded}\n") == expected
    expect run_command("lookup old.map '{padded}'") == expected
  })
}

test "an Arabic letter mark around an address is dropped" with scenarios {
  with_no_files(() => {
    write_file("a.csv", "{header}exact,/fees\u{61c},\u{61c}/new\u{61c},Bursar,")
    expect run_command("build a.csv -o new.map").exit_code == 0
    expect run_command("lookup new.map", input: "/fees\n\u{61c}/fees\u{61c}\n")
      == CommandResult { stdout: "/fees -> /new\n/fees -> /new\n" }
  })
}

test "a bad address is named, and the rest go on" with scenarios {
  with_map(() => {
    expect run_command("lookup old.map fees /a") == CommandResult {
      ..trouble("'fees' isn't a path that starts with /"),
      stdout: "/a has no rule\n",
    }

    expect run_command("lookup old.map", input: "\nhttp://a/\n/a\n") == CommandResult {
      ..trouble("line 2 isn't a path that starts with /"),
      stdout: "/a has no rule\n",
    }
  })
}

test "a line break or a control character beyond ASCII is refused too" with scenarios {
  with_map(() => {
    complaint = "has a line break, a tab or another control character in it"
    write_file("labs.csv", "{header}folder,/phys/labs/,/labs/,Physics,")
    expect run_command("build old.csv labs.csv -o new.map").exit_code == 0
    outcome = run_command("compare old.map new.map -", input: "/phys/x\u{85}/phys/labs/x\n")
    expect outcome.exit_code == 2 and outcome.stderr.contains("line 1 {complaint}")

    write_file("bad.csv", "{header}exact,/dean\u{92}s,/dean,Law,")
    expect run_command("build bad.csv -o bad.map")
      == CommandResult { exit_code: 1, stderr: "redirects: bad.csv:2: 'from' {complaint}\n" }

    list = concat([
      "/phys/x\u{85}/phys/y\n/phys/x\u{2028}/phys/y\n/phys/x\u{2029}y\n/phys/dean\u{92}s\n",
      "/phys/a%C2%85b\n/phys/Å\n/phys/z\u{85}\n/phys/dean",
      [0x92],
      "s\n",
    ])
    expect run_command("lookup old.map", input: list) == CommandResult {
      exit_code: 2,
      stdout: """
        /phys/a%C2%85b -> /science/physics/a%C2%85b
        /phys/%C3%85 -> /science/physics/%C3%85
        /phys/z -> /science/physics/z
        /phys/dean%92s -> /science/physics/dean%92s

        """,
      stderr: [1, 2, 3, 4].map(line => "redirects: line {line} {complaint}\n").join(""),
    }
  })
}

test "two addresses are never answered as one" with scenarios {
  with_map(() => {
    complaint = "has a line break, a tab or another control character in it"
    for between in control_chars() {
      joined = "/a{between}/fees.html"
      if between != '\n' {
        expect run_command("lookup old.map", input: "{joined}\n/b")
          == CommandResult { ..trouble("line 1 {complaint}"), stdout: "/b has no rule\n" }
      }

      // No argument can hold a NUL.
      if between != '\0' {
        expect run_command("lookup old.map '{joined}'")
          == trouble("'/a\u{fffd}/fees.html' {complaint}")
      }
    }
  })
}

test "the worst result sets the exit code, wherever it comes" with scenarios {
  with_map(() => {
    expect run_command("lookup old.map {each("bad /news /a", "/a /news bad")}").exit_code == 2
    list = each("bad\n/news\n/a", "/a\n/news\nbad")
    expect run_command("lookup old.map", input: list).exit_code == 2
    expect run_command("compare old.map old.map -", input: list).exit_code == 2
  })
}
