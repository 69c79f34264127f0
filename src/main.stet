// The command line. Each command has a module of its own.
import cli
import io
import system
import ./build_command { BuildOptions, build }
import ./expand_command { expand }
import ./saving { Destination }

// Remodels a full list of word forms as a Hunspell dictionary with shared rules.
type Command =
  | build(list: cli.File, BuildOptions)   // write the dictionary and its rules
  | expand(aff: cli.File, dic: cli.File)  // print every spelling that the two files give

Command is cli.Cli

claim never uses files except [files.read, Destination.save]
claim never uses Destination.save except [build]

fn run(command: Command) {
  match command {
    :build(list, options) => build(list, options)
    :expand(aff, dic) => expand(aff, dic)
  }
}

fn main() -> u8 {
  command = cli.read<Command>("affixer") catch e { return cli.report(e) }
  run(command) catch failure {
    return io.report(failure.trouble.exit_code, "affixer: {system.unquoted_line(failure.message)}")
  }

  0
}
