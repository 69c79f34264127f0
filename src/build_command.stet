// The build command, which turns a list into the two files and a report.
import cli
import io
import system
import ./affixes { Dictionary }
import ./failures { Failure, not_printed, not_saved }
import ./hunspell { Naming }
import ./hunspell_reader
import ./list_reader { read_list }
import ./remodel { remodel, remodel_with_prefixes }
import ./report { report }
import ./saving { Destination }
import ./warnings

pub data BuildOptions {
  out: cli.File,                                 // the folder to write them in
  name: Name = "words",                          // call them NAME.aff and NAME.dic
  max_groups: GroupLimit = hunspell.max_groups,  // the most rule groups that the checker allows
  prefixes: Bool,                                // also make rules for the beginnings of words
  letters: Bool,                                 // name the groups A to Z and a to z, so 52 at most
}

type Name = Text
  where not it.is_empty() and not it.has('/'), "has to be a file's name, with no folder"

type GroupLimit = Int where 0 <= it <= hunspell.max_groups

BuildOptions is cli.Cli { out as "-o --out FOLDER", name as "--name NAME" }

fn BuildOptions.naming(self) -> Naming {
  if @letters { :letters } else { :numbers }
}

// Every group needs a name, so there may be fewer than the checker would allow.
fn BuildOptions.group_limit(self) -> Size {
  claim result == if @letters { min(@max_groups, 52) } else { @max_groups }

  min(@max_groups, @naming().max_groups)
}

fn refuse_to_overwrite(file: cli.File, destination: Destination) {
  is_clash = destination.would_overwrite(file.path()) catch e { fail not_saved(e) }
  if is_clash {
    fail Failure { trouble: :cannot_start, message: "the output would overwrite {file.text()}" }
  }
}

// The proofs are about the Dictionary, so this checks that the files say just the same.
fn write_checked(dictionary: Dictionary, naming: Naming) -> hunspell.Files {
  proved require dictionary.groups.size <= naming.max_groups

  files = hunspell.write(dictionary, naming)
  read_back = hunspell_reader.read(files) catch _ { panic("the new files can't be read back") }
  if read_back != dictionary { panic("the new files don't say what was meant") }

  files
}

pub fn build(file: cli.File, options: BuildOptions) {
  // The files that are saved read back as just the list's spellings, within the limit.
  claim before Destination.save(_, files) {
    last read_list(file) returned source
      and last hunspell_reader.read(files) returned saved
      and saved.groups.size <= options.max_groups
      and (not options.letters or saved.groups.size <= 52)
      and every spelling: Text { saved.spells(spelling) == source.list.approved.has(spelling) }
  }

  // They have fewer entries than they would without prefixes, or else are the same dictionary.
  claim before Destination.save(_, files) {
    last read_list(file) returned source
      and last hunspell_reader.read(files) returned saved
      and (saved == remodel(source.list, options.group_limit())
        or (options.prefixes
          and saved.entries.size < remodel(source.list, options.group_limit()).entries.size))
  }

  // Nothing is saved to a place that wasn't first found to be clear of the list.
  claim before Destination.save(place, _) {
    last Destination.would_overwrite(place, file.path()) returned false
  }

  // A build succeeds only if it has saved the files, and printed the whole report on them.
  claim if succeeds {
    last read_list(file) returned source
      and last Destination.save(_, files) returned _
      and last write_checked(dictionary, options.naming()) returned files
      and io.printed()
        == report(source.list, dictionary, options.group_limit(), options.prefixes).bytes
  }

  // It gives one warning for each thing that's amiss, and writes nothing else on standard error.
  claim never uses Stderr
  claim never uses Log except [warn, io.lock]  // Destination.save silences the lock.
  claim if fails { warn never called }
  claim if succeeds {
    last read_list(file) returned source
      and last Destination.save(_, files) returned _
      and last write_checked(dictionary, _) returned files
      and warn.calls.size == warnings.count_amiss(source, dictionary, files)
  }

  source = read_list(file)
  destination = Destination.new(options.out.path(), options.name)
  refuse_to_overwrite(file, destination)

  (list, limit) = (source.list, options.group_limit())
  dictionary = if options.prefixes {
    remodel_with_prefixes(list, limit)
  } else {
    remodel(list, limit)
  }

  files = write_checked(dictionary, options.naming())
  destination.save(files) catch e { fail not_saved(e) }
  io.write_stdout(report(list, dictionary, limit, options.prefixes)) catch e { fail not_printed(e) }
  for warning in warnings.for_build(source, dictionary, files, destination) { warn(warning) }
}

fn warn(warning: Str) {
  claim Log.line.calls.size == 1

  Log.line("affixer: warning: {system.unquoted_line(warning)}")
}
