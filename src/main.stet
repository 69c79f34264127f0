// The command line, and all reading and writing.
import cli
import io
import system
import ./hunspell
import ./hunspell_reader

// Remodels a full list of word forms as a Hunspell dictionary with shared ending rules.
type Command =
  | expand(aff: cli.File, dic: cli.File)  // print every spelling that the two files give

Command is cli.Cli

table Trouble  | exit_code: u8 {
  bad_input    | 1
  read_failed  | 2
  write_failed | 3
}

type Failure { trouble: Trouble, message: Text }

fn bad_line(file: cli.File, line_number: Int, message: Str) -> Failure {
  Failure { trouble: :bad_input, message: "{file.text()}:{line_number}: {message}" }
}

fn read_text(file: cli.File) -> Text {
  io.read_text(file.path()) catch e {
    trouble: Trouble = if e.reason is :not_utf8 { :bad_input } else { :read_failed }
    fail Failure { trouble, message: e.unquoted() }
  }
}

fn expand(aff: cli.File, dic: cli.File) {
  files = hunspell.Files { aff: read_text(aff), dic: read_text(dic) }
  dictionary = hunspell_reader.read(files) catch e {
    fail bad_line(if e.file is :aff { aff } else { dic }, e.line_number, e.problem.message)
  }

  var spellings = dictionary.expand().into_list()
  spellings.sort()
  io.with_stdout(add => for spelling in spellings { add("{spelling}\n") }) catch e {
    fail Failure { trouble: :write_failed, message: "the output is incomplete: {e.unquoted()}" }
  }
}

fn run(command: Command) {
  match command {
    :expand(aff, dic) => expand(aff, dic)
  }
}

fn main() -> u8 {
  command = cli.read<Command>("affixer") catch e { return cli.report(e) }
  run(command) catch failure {
    return io.report(failure.trouble.exit_code, "affixer: {system.unquoted_line(failure.message)}")
  }

  0
}
