// The command line, and all reading and writing.
import cli
import io
import system
import ./affixes { Dictionary }
import ./failures { Failure, Trouble, bad_line, not_printed, not_saved }
import ./hunspell { Naming }
import ./hunspell_reader
import ./list_reader { read_list }
import ./remodel { remodel, remodel_with_prefixes }
import ./report { report }
import ./saving { Destination }
import ./warnings

// Remodels a full list of word forms as a Hunspell dictionary with shared rules.
type Command =
  | build(list: cli.File, BuildOptions)   // write the dictionary and its rules
  | expand(aff: cli.File, dic: cli.File)  // print every spelling that the two files give

data BuildOptions {
  out: cli.File,                                 // the folder to write them in
  name: Name = "words",                          // call them NAME.aff and NAME.dic
  max_groups: GroupLimit = hunspell.max_groups,  // the most rule groups that the checker allows
  prefixes: Bool,                                // also make rules for the beginnings of words
  letters: Bool,                                 // name the groups A to Z and a to z, so 52 at most
}

type Name = Text
  where not it.is_empty() and not it.has('/'), "has to be a file's name, with no folder"

type GroupLimit = Int where 0 <= it <= hunspell.max_groups

Command is cli.Cli
BuildOptions is cli.Cli { out as "-o --out FOLDER", name as "--name NAME" }

fn BuildOptions.naming(self) -> Naming {
  if @letters { :letters } else { :numbers }
}

// Every group needs a name, so there may be fewer than the checker would allow.
fn BuildOptions.group_limit(self) -> Size {
  claim result == if @letters { min(@max_groups, 52) } else { @max_groups }

  min(@max_groups, @naming().max_groups)
}

claim never uses files except [files.read, Destination.save]
claim never uses Destination.save except [build]

// The proofs are about the Dictionary, so this checks that the files say just the same.
fn write_checked(dictionary: Dictionary, naming: Naming) -> hunspell.Files {
  proved require dictionary.groups.size <= naming.max_groups

  files = hunspell.write(dictionary, naming)
  read_back = hunspell_reader.read(files) catch _ { panic("the new files can't be read back") }
  if read_back != dictionary { panic("the new files don't say what was meant") }

  files
}

fn build(file: cli.File, options: BuildOptions) {
  // The files that are saved read back as just the list's spellings, within the limit.
  claim before Destination.save(_, files) {
    last read_list(file) returned source
      and last hunspell_reader.read(files) returned saved
      and saved.groups.size <= options.max_groups
      and (not options.letters or saved.groups.size <= 52)
      and every spelling: Text { saved.spells(spelling) == source.list.approved.has(spelling) }
  }

  // They have fewer entries than they would without prefixes, or else are the same dictionary.
  claim before Destination.save(_, files) {
    last read_list(file) returned source
      and last hunspell_reader.read(files) returned saved
      and (saved == remodel(source.list, options.group_limit())
        or (options.prefixes
          and saved.entries.size < remodel(source.list, options.group_limit()).entries.size))
  }

  // Nothing is saved to a place that wasn't first found to be clear of the list.
  claim before Destination.save(place, _) {
    last Destination.would_overwrite(place, file.path()) returned false
  }

  // A build succeeds only if it has saved the files, and printed the whole report on them.
  claim if succeeds {
    last read_list(file) returned source
      and last Destination.save(_, files) returned _
      and last write_checked(dictionary, options.naming()) returned files
      and io.printed()
        == report(source.list, dictionary, options.group_limit(), options.prefixes).bytes
  }

  // It gives one warning for each thing that's amiss, and writes nothing else on standard error.
  claim never uses Stderr
  claim never uses Log except [warn, io.lock]  // Destination.save silences the lock.
  claim if fails { warn never called }
  claim if succeeds {
    last read_list(file) returned source
      and last Destination.save(_, files) returned _
      and last write_checked(dictionary, _) returned files
      and warn.calls.size == warnings.count_amiss(source, dictionary, files)
  }

  source = read_list(file)
  list = source.list
  destination = Destination.new(options.out.path(), options.name)
  is_clash = destination.would_overwrite(file.path()) catch e { fail not_saved(e) }
  if is_clash {
    fail Failure { trouble: :cannot_start, message: "the output would overwrite {file.text()}" }
  }

  limit = options.group_limit()
  dictionary = if options.prefixes {
    remodel_with_prefixes(list, limit)
  } else {
    remodel(list, limit)
  }

  files = write_checked(dictionary, options.naming())
  destination.save(files) catch e { fail not_saved(e) }
  io.write_stdout(report(list, dictionary, limit, options.prefixes)) catch e { fail not_printed(e) }

  for warning in warnings.for_build(source, dictionary, files, destination) { warn(warning) }
}

fn warn(warning: Str) {
  claim Log.line.calls.size == 1

  Log.line("affixer: warning: {system.unquoted_line(warning)}")
}

fn read_files(aff: cli.File, dic: cli.File) -> hunspell.Files {
  loaded = saving.load(aff.path(), dic.path()) catch e {
    trouble: Trouble = if e.reason is :not_utf8 { :bad_input } else { :cannot_start }
    fail Failure { trouble, message: e.unquoted() }
  }

  loaded else fail Failure {
    trouble: :cannot_start,
    message: "{dic.text()}: it was replaced while it was being read",
  }
}

fn expand(aff: cli.File, dic: cli.File) {
  files = read_files(aff, dic)
  dictionary = hunspell_reader.read(files) catch e {
    fail bad_line(if e.file is :aff { aff } else { dic }, e.line_number, e.problem.message)
  }

  var spellings = dictionary.expand().into_list()
  spellings.sort()
  io.with_stdout(add => for spelling in spellings { add("{spelling}\n") }) catch e {
    fail not_printed(e)
  }
}

fn run(command: Command) {
  match command {
    :build(list, options) => build(list, options)
    :expand(aff, dic) => expand(aff, dic)
  }
}

fn main() -> u8 {
  command = cli.read<Command>("affixer") catch e { return cli.report(e) }
  run(command) catch failure {
    return io.report(failure.trouble.exit_code, "affixer: {system.unquoted_line(failure.message)}")
  }

  0
}
