// These tests run the real main on a simulated machine.
import server/scenarios {
  CommandResult, check_all_or_nothing, read_file, read_file_bytes, run_command, write_file,
}

const header = "kind,from,to,department,note\n"

const old_rules = """
  kind,from,to,department,note
  exact,/fees.html,/bursar/fees,Bursar,2004 redesign
  exact,/bursar/fees,/phys/tuition,Physics,
  folder,/phys/,/science/physics/,Physics,Merged into Science
  folder,/news/,/news/archive/,Press,
  """

// Runs a test's commands on a machine where old.csv has been built into old.map.
fn with_map(scene: fn()) {
  scenarios.run(main, autostart: false, files: [("old.csv", old_rules)], () => {
    expect run_command("build old.csv -o old.map")
      == CommandResult { stdout: "2 exact rules (1 shortened) and 2 folder rules in 458 bytes\n" }
    scene()
  })
}

fn trouble(message: Str) -> CommandResult {
  CommandResult { exit_code: 2, stderr: "redirects: {message}\n" }
}

test "a loop across two departments' files stops the build, and the old map stays" with scenarios {
  with_map(() => {
    before = read_file_bytes("old.map")
    write_file("law.csv", "{header}exact,/phys/tuition,/fees.html,Law,\"Back\nagain\"")
    expect run_command("build old.csv law.csv -o old.map") == CommandResult {
      exit_code: 1,
      stderr: """
        redirects: a loop of 3 exact rules:
          /fees.html -> /bursar/fees
            Bursar (old.csv:2): 2004 redesign
          /bursar/fees -> /phys/tuition
            Physics (old.csv:3)
          /phys/tuition -> /fees.html
            Law (law.csv:2): Back\u{fffd}again

        """,
    }

    expect read_file_bytes("old.map") == before
  })
}

test "a bad row stops the build, and no map is written" with scenarios {
  with_map(() => {
    write_file("law.csv", "{header}folder,/phys,/law,Law,")
    expect run_command("build law.csv old.csv -o new.map") == CommandResult {
      exit_code: 1,
      stderr: "redirects: old.csv:4: Law already sends this to /law (law.csv:2)\n",
    }

    expect read_file_bytes("new.map") is none
  })
}

test "a build needs its rules, and won't overwrite them" with scenarios {
  with_map(() => {
    expect run_command("build -o new.map").exit_code == 2
    expect run_command("build x.csv -o new.map") == trouble("\"x.csv\": no such file or folder")
    expect run_command("build old.csv -o ./old.csv")
      == trouble("the map would overwrite the rules in old.csv")
    expect read_file("old.csv") == old_rules
  })
}

test "whatever fails during a build, the map is the old one or the new one" with scenarios {
  with_map(() => {
    write_file("new.csv", "{header}exact,/a,/b,Law,")
    check_all_or_nothing("build new.csv -o old.map")
  })
}
