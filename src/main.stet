// herdwatch turns a file of fixed-size records into a numbered feed of changes.
import cli
import io
import json
import ./herd { Herd }
import ./herd_file
import ./layout { Layout }

// Turns a herd program's record file into a numbered feed of changes.
type Command =
  | check(Check)  // print the animals in the herd file, to try out a layout

data Check {
  layout: cli.File,  // the JSON file that describes the records
  herd: cli.File,    // the herd program's file, which is only read
}

Command is cli.Cli
Check is cli.Cli { layout as "--layout FILE", herd as "--herd FILE" }

data BadLayout { message: LogLine }

fn read_layout(file: cli.File) -> Layout {
  source = io.read(file.path()) catch e { fail BadLayout { message: "{e}" } }
  layout.parse(source) catch e { fail BadLayout { message: "{file}: {e}" } }
}

fn sorted_by_tag(take animals: Herd) -> Herd {
  var pairs = animals.into_list()
  pairs.sort_by(pair => pair.0[..])
  Map.of_pairs(pairs)
}

fn check(options: Check) {
  animals = herd_file.decode(read_layout(options.layout), io.read(options.herd.path()))
  Console.print(json.pretty(json.encode(sorted_by_tag(animals))))
}

fn run(command: Command) {
  match command {
    :check(options) => check(options)
  }
}

fn main() -> u8 {
  command = cli.read<Command>("herdwatch") catch e { return cli.report(e) }
  run(command) catch e {
    if e is BadLayout(bad) { return io.report(2, "herdwatch: {bad.message}") }
    return io.report(1, "herdwatch: {e}")
  }

  0
}
