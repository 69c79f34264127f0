// Reads the academy's list from its file.
import cli
import io
import ./failures { Failure, bad_line }
import ./word_list { WordList }

pub data ListFile {
  name: Text,
  list: WordList,
  cut_line: Int?,  // The number of the last line, if that has a word and no newline.
}

// Whether the list has the forms and the labels of the lines that were read, and no others.
spec fn is_as_read(list: WordList) -> Bool {
  has_forms = every spelling: Text {
    list.approved.has(spelling) == any io.Reader.read_line(_, _) returned next {
      next is some(line) and word_list.line_approves(line, spelling)
    }
  }

  has_labels = every label: Text {
    every spelling: Text {
      list.gives(label, spelling) == any io.Reader.read_line(_, _) returned next {
        next is some(line) and word_list.line_gives(line, label, spelling)
      }
    }
  }

  has_forms and has_labels
}

// read_line doesn't say whether its line had a newline, so this looks first, and consumes nothing.
fn has_newline_ahead(edit input: io.Reader) -> Bool {
  claim input.position() == (old input).position()

  var searched = 0
  while input.fill(searched + 1) > searched {
    if input.buffered()[searched..].has('\n') { return true }
    searched = input.buffered().size
  }

  false
}

fn read_lines(file: cli.File) -> ListFile {
  // It reads to the end of the file, and passes over no line.
  claim if succeeds {
    last io.Reader.read_line returned none and is_as_read(result.list)
  }

  var input = io.reader(file.path()), list = WordList.new(), line_number = 0
  var cut_line: Int? = none
  loop {
    invariant is_as_read(list)

    has_newline = has_newline_ahead(edit input)
    line = input.read_line() else break
    line_number += 1
    parsed = word_list.parse_line(line) catch problem {
      fail bad_line(file, line_number, problem.message)
    }

    if parsed is some(listing) {
      list.add(listing)
      if not has_newline { cut_line = line_number }
    }
  }

  ListFile { name: file.text(), list, cut_line }
}

pub fn read_list(file: cli.File) -> ListFile {
  claim if succeeds {
    last io.Reader.read_line returned none and is_as_read(result.list)
  }

  source = read_lines(file) catch io.Error(error) {
    fail Failure { trouble: :cannot_start, message: error.unquoted() }
  }

  // Hunspell can't load a dictionary with no entries.
  if source.list.approved.is_empty() {
    fail Failure { trouble: :bad_input, message: "{file.text()}: the list has no words" }
  }

  source
}
