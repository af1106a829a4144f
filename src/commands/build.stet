// The build command, which compiles sheets of rules and saves their map.
part of main

fn build(sheets: [cli.File], out: cli.File, either_slash: Bool) -> Status {
  // No map is saved if any rule was refused.
  claim before io.save(_, _, _) {
    every sheet.read_into returned problems { problems.is_empty() }
  }

  // The saved map borrows rules just when that was asked for.
  claim before io.save(_, bytes, _) { layout.is_either_slash(bytes) == either_slash }

  // A build succeeds just when it has saved its map.
  claim (succeeds and result is :fine) == (io.save returned _)

  // Standard output may be the map itself, and failing to print there would fail a saved build.
  claim never uses Console
  claim never uses Stdout

  check_replaceable(out)
  var rules = RuleSet(either_slash)
  has_bad_row = read_sheets(edit rules, sheets, out)

  // This goes on after a bad row, so that one run reports the loops too.
  compiled = compile_or_report(rules) else return :findings
  if has_bad_row { return :findings }

  save_map(out, compiled.bytes)
  io.print_error(report.build_summary(rules, compiled))
  :fine
}

// Adds each sheet's rules, reports the bad rows, and returns whether there were any. Fails on
// reaching a sheet that the map would overwrite.
fn read_sheets(edit rules: RuleSet, sheets: [cli.File], out: cli.File) -> Bool {
  var has_bad_row = false
  for file in sheets {
    invariant has_bad_row or every sheet.read_into returned problems { problems.is_empty() }

    if io.is_same_file(file.path(), out.path()) { fail WouldOverwrite { sheet: file.text() } }
    refused = sheet.read_into(edit rules, file.text(), io.read(file.path()))
    for problem in refused { complain(problem.text()) }
    if not refused.is_empty() { has_bad_row = true }
  }

  has_bad_row
}

// Returns the map, or none after reporting that the rules loop or are too many.
fn compile_or_report(rules: RuleSet) -> Compiled? {
  compiled = map_writer.compile(rules) catch e {
    match e {
      chains.Loops(known) => loops.report_without_map(rules, known, print_loop)
      map_writer.TooLarge(_) => complain("the map would be larger than 4 GiB")
    }

    return none
  }

  loop_count = loops.report_from_map(rules, compiled.bytes, print_loop)
  if loop_count > 0 { none } else { compiled }
}

fn print_loop(rules: [WrittenRule]) { io.print_error("redirects: {report.loop_text(rules)}") }

fn save_map(out: cli.File, bytes: [u8]) {
  // Another file may have taken the map's place while the rules were read and compiled.
  check_replaceable(out)
  io.save(out.path(), bytes)
}

// Fails for a regular file, unless it's empty or begins as a map of any version does. A device or a
// pipe is never read.
fn check_replaceable(out: cli.File) {
  found = io.stat(out.path()) else return
  if found.kind is not :file or found.size == 0 { return }
  start = io.open(out.path()).read_exact(0, layout.magic.size)
  if start != layout.magic.bytes { fail NotAMap { name: out.text() } }
}

data NotAMap { name: Text }

NotAMap is Shown {
  fn text(self) -> Text { "{@name} isn't a map, so it won't be replaced" }
}

data WouldOverwrite { sheet: Text }

WouldOverwrite is Shown {
  fn text(self) -> Text { "the map would overwrite the rules in {@sheet}" }
}
