// The command line, and what the commands share. With its parts in commands/, this module does all
// of the program's reading and writing, and the claims below cover them too.
part commands/build, commands/lookup, commands/explain, commands/compare, commands/given_addresses

import cli
import io
import printf
import system
import ./address { Address }
import ./chains
import ./comparison { Tally }
import ./layout
import ./loops
import ./map_file { MapFile, Unreadable }
import ./map_writer { Compiled }
import ./provenance { TracedHop, WrittenRule }
import ./report
import ./routes { HopLimit, Route }
import ./rule_set { RuleSet }
import ./sheet
import ./typed_input

// The only thing that's ever written is a whole map that compiled.
claim before io.save(_, bytes, _) {
  last map_writer.compile returned compiled and bytes == compiled.bytes
}

// No loop was found in that map.
claim before io.save(_, bytes, _) {
  last loops.report_from_map(_, searched, _) returned 0 and searched == bytes
}

// It never takes the place of a file that was seen to hold anything but a map.
claim before io.save(path, _, _) {
  last io.stat(path) returned found
    and if found is some(file) and file.kind is :file {
      file.size == 0
        or (last io.open(path) returned _
          and last io.File.read_exact(_, 0, layout.magic.size) returned some(start)
          and start == layout.magic.bytes)
    }
}

claim never uses files except [files.read, io.save]

// Compiles redirect rules into a map, and answers lookups from it. Given no addresses, lookup and
// explain read one from each line of standard input.
type Command =
  | build(sheets: Sheets, Build)                           // compile CSV files of rules
  | lookup(map: cli.File, addresses: List<Text>, Follow)   // say where each address leads
  | explain(map: cli.File, addresses: List<Text>, Follow)  // show each hop, and who supplied it
  // list the addresses in LIST that two maps send to different places
  | compare(old_map: cli.File, new_map: cli.File, list: cli.FileOrDash, Follow)

type Sheets = List<cli.File> where it.size > 0

data Build {
  out: cli.File,  // where to write the map
  // let a page with no exact rule use that of the same path with its final slash added or removed
  either_slash: Bool,
}

data Follow {
  max_hops: HopLimit = 10,  // how many redirects one lookup may follow, from 1 to 100
}

Command is cli.Cli
Follow is cli.Cli
Build is cli.Cli { out as "-o --out MAP" }

// How a command went, from best to worst.
table Status | exit_code: u8 {
  fine       | 0
  findings   | 1
  trouble    | 2
}

// These replace a command's own exit code if its standard output wasn't all written.
const lost_output_code = 101
const closed_pipe_code = 141

fn Status.or_worse(self, other: Status) -> Status {
  claim result.exit_code == max(@exit_code, other.exit_code)

  if other.exit_code > @exit_code { other } else { self }
}

// A map, and the name to blame if it turns out to be damaged.
type NamedMap { name: Text, contents: MapFile }

data BadMap { name: Text, reason: Unreadable }

BadMap is Shown {
  fn text(self) -> Text { "{@name}: {@reason.message}" }
}

fn main() -> u8 {
  // Any other exit code means that a command's whole report was written, whatever the run found.
  claim result is 101 | 141 or after Console.print(_) returned _ { Stdout.flush returned :done }

  // A loss is never kept quiet, unless the reader closed the pipe.
  claim after Stdout.flush returned :failed(reason) {
    reason is :closed or (io.print_error called and result == 101)
  }

  command = cli.read<Command>("redirects") catch e { return cli.report(e) }
  status = run(command) catch e {
    complain("{e}")
    Status.trouble
  }

  // The runtime reports lost output only in a run that would exit with 0.
  match Stdout.flush() {
    :done => status.exit_code
    :failed(:closed) => closed_pipe_code
    :failed(reason) => {
      complain("standard output couldn't be written: {reason}")
      lost_output_code
    }
  }
}

fn run(command: Command) -> Status {
  match command {
    :build(sheets, options) => build(sheets, options.out, options.either_slash)
    :lookup(map, addresses, options) => lookup(NamedMap.open(map), addresses, options.max_hops)
    :explain(map, addresses, options) => explain(NamedMap.open(map), addresses, options.max_hops)
    :compare(old_map, new_map, list, options) =>
      compare(NamedMap.open(old_map), NamedMap.open(new_map), list.path(), options.max_hops)
  }
}

// A run that met a route over the hop limit mustn't exit with 0.
spec fn has_every_route_arrived() -> Bool {
  every routes.follow returned route { route.ending is :arrived(_) }
}

fn status_of(route: Route) -> Status {
  claim (result is :fine) == (route.ending is :arrived(_))

  match route.ending {
    :arrived(_) => :fine
    :over_limit => :findings
  }
}

fn NamedMap.open(file: cli.File) -> NamedMap {
  bytes = io.read(file.path())
  contents = map_file.open(bytes) catch reason { fail BadMap { name: file.text(), reason } }
  NamedMap { name: file.text(), contents }
}

fn NamedMap.follow(self, start: Address, limit: HopLimit) -> Route {
  routes.follow(@contents, start, limit) catch reason { fail BadMap { name: @name, reason } }
}

fn NamedMap.trace_route(self, route: Route) -> List<TracedHop> {
  provenance.trace_route(@contents, route) catch reason { fail BadMap { name: @name, reason } }
}

fn complain(message: Str) {
  io.print_error("redirects: {printf.replace_control_chars(message)}")
}
