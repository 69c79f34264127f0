// The expand command, which prints every spelling that the two files give.
import cli
import io
import ./failures { Failure, Trouble, bad_line, not_printed }
import ./hunspell
import ./hunspell_reader
import ./saving

fn read_files(aff: cli.File, dic: cli.File) -> hunspell.Files {
  loaded = saving.load(aff.path(), dic.path()) catch e {
    trouble: Trouble = if e.reason is :not_utf8 { :bad_input } else { :cannot_start }
    fail Failure { trouble, message: e.unquoted() }
  }

  loaded else fail Failure {
    trouble: :cannot_start,
    message: "{dic.text()}: it was replaced while it was being read",
  }
}

pub fn expand(aff: cli.File, dic: cli.File) {
  files = read_files(aff, dic)
  dictionary = hunspell_reader.read(files) catch e {
    fail bad_line(if e.file is :aff { aff } else { dic }, e.line_number, e.problem.message)
  }

  var spellings = dictionary.expand().into_list()
  spellings.sort()
  io.with_stdout(add => for spelling in spellings { add("{spelling}\n") }) catch e {
    fail not_printed(e)
  }
}
