// The command line, and all of the program's reading and writing.
import cli
import io
import printf
import ./chains
import ./map_writer
import ./report
import ./rule_set { RuleSet }
import ./sheet

// The only thing that's ever written is a whole map that compiled.
claim before io.save(_, bytes, _) {
  last map_writer.compile returned compiled and bytes == compiled.bytes
}

claim never uses files except [files.read, io.save]

// Compiles redirect rules into a map, and answers lookups from it.
type Command =
  | build(sheets: Sheets, Build)  // compile CSV files of rules into a map

type Sheets = List<cli.File> where it.size > 0

data Build {
  out: cli.File,  // where to write the map
}

Command is cli.Cli
Build is cli.Cli { out as "-o --out MAP" }

// How a run went, from best to worst.
table Status | exit_code: u8 {
  fine       | 0
  findings   | 1
  trouble    | 2
}

fn main() -> u8 {
  command = cli.read<Command>("redirects") catch e { return cli.report(e) }
  status = run(command) catch e {
    complain("{e}")
    Status.trouble
  }

  status.exit_code
}

fn run(command: Command) -> Status {
  match command {
    :build(sheets, options) => build(sheets, options.out.path())
  }
}

fn build(sheets: [cli.File], out: Path) -> Status {
  // No map is saved if any rule was refused.
  claim before io.save(_, _, _) {
    every sheet.read_into returned problems { problems.is_empty() }
  }

  var rules = RuleSet {}, is_refused = false
  for file in sheets {
    invariant is_refused or every sheet.read_into returned problems { problems.is_empty() }

    if io.is_same_file(file.path(), out) {
      complain("the map would overwrite the rules in {file.text()}")
      return :trouble
    }

    refused = sheet.read_into(edit rules, file.text(), io.read(file.path()))
    for problem in refused { complain(problem.text()) }
    if not refused.is_empty() { is_refused = true }
  }

  // This goes on after a bad row, so that one run reports the loops too.
  compiled = map_writer.compile(rules) catch e {
    match e {
      chains.Loops(loops) => for found in loops.all {
        io.print_error("redirects: {report.loop_text(rules.exact, found)}")
      }
      map_writer.TooLarge(_) => complain("the map would be larger than 4 GiB")
    }

    return :findings
  }

  if is_refused { return :findings }
  io.save(out, compiled.bytes)
  Console.print(report.build_summary(rules, compiled))
  :fine
}

fn complain(message: Str) {
  io.print_error("redirects: {printf.replace_control_chars(message)}")
}
