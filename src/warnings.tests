import random
import server/scenarios { CommandResult, read_file, run_command, set_disk_fault, write_file }
import ./main { build_list, built_pair, different, expand_saved, figures, with_tool }
import ./samples { language, language_with_prefixes, text_from, text_of }

fn long_line_warning(place: Str) -> Text {
  "affixer: warning: {place}: Vim would misread this line, which has 500 bytes or more\n"
}

pub fn columns_warning(counts: Str) -> Text {
  "affixer: warning: {counts} base words are unapproved: "
    + "the columns should be the base word, then the form, then any label\n"
}

fn cut_warning(line_number: Int) -> Text {
  "affixer: warning: list.tsv:{line_number}: "
    + "the last line has no newline, so the list may be cut short\n"
}

fn rules_warning(rules: Str, entries: Str) -> Text {
  "affixer: warning: it took {rules} to save {entries}: more groups may need fewer rules\n"
}

// What a build should warn of, worked out from the list's text and the two saved files alone.
fn expected_warnings(list: Str) -> Text {
  (aff, dic) = built_pair()
  var warnings = ""
  for (name, text) in [("aff", aff), ("dic", dic)] {
    for at, line in text.split('\n').list() {
      if line.bytes.size > 499 {
        warnings.add(long_line_warning("out/words.{name}:{at + 1}"))
        break
      }
    }
  }

  rows = list.lines().filter(line => not line.is_blank()).map(line => line.split('\t').list())
  bases = different(rows.map(row => "{row[0]}"))
  forms = different(rows.map(row => "{row.get(1) else row[0]}"))
  unapproved = bases.count(base => not forms.has(base))
  if F64(unapproved) / F64(bases.size) > 0.25 {
    warnings.add(columns_warning("{unapproved} of {bases.size}"))
  }

  pieces = list.split('\n').list()
  if not pieces[pieces.size - 1].is_blank() { warnings.add(cut_warning(pieces.size)) }

  rules = aff.lines().count(line => line.count(" ") == 4)
  saved = forms.size - (dic.lines().size - 1)
  if rules > saved {
    warnings.add(rules_warning(rules.with_noun("rule"), saved.with_noun("entry", "entries")))
  }

  warnings
}

fn check_warnings(list: Str, options: Str) {
  with_tool(() => {
    warnings = build_list(list, options).stderr
    expect warnings == expected_warnings(list)
  })
}

test "build warns of the first line that's too long for Vim, and still writes it" with scenarios {
  list = "{"a".repeat(499)}\n{"é".repeat(250)}\n{"ž".repeat(260)}\n"
  with_tool(() => {
    built = build_list(list)
    expect built.stderr == long_line_warning("out/words.dic:3")
    expect figures(built) == "3 3 0 3 0 0 65,000 0 0 0"
    expect read_file("out/words.dic") == "3\n{list}"
  })
}

test "each file with a long line gets a warning, and the rules come first" with scenarios {
  ending = "s".repeat(488)  // The rest of its rule takes 10 bytes.
  with_tool(() => {
    expect build_list(text_of("a a{ending}s; b b{ending}s")).stderr == ""

    list = text_of("a a{ending}ss; b b{ending}ss; {"c".repeat(500)}")
    expect build_list(list, "--name en").stderr
      == long_line_warning("out/en.aff:5") + long_line_warning("out/en.dic:4")
  })
}

// Accents, escaped slashes, groups and conditions decide which of these lines are too long.
test "lines of about 500 bytes get just the warnings that they should" (seed: u32) with scenarios {
  var rng = random.new(seed), lines = language_with_prefixes(seed)
  (beginning, ending) = ("é".repeat(240 + rng.below(10)), "z".repeat(484 + rng.below(8)))
  for (base, form) in language(seed) {
    lines.push((beginning + base, beginning + form))
    if base == form and rng.chance(0.3) { lines.push((base, form + ending)) }
  }

  check_warnings(text_from(lines) + "a\n", each("", "--prefixes --letters --max-groups 3"))
}

test "build warns of a list with the wrong columns" with scenarios {
  with_tool(() => {
    built = build_list("cat\tcat\ncats\tcat\ndog\tdog\ndogs\tdog\n")
    expect built.stderr == columns_warning("2 of 4")
    expect figures(built) == "2 2 0 2 0 0 65,000 0 2 0"
    expect build_list("cat\tN;SG\ncats\tN;PL\n").stderr == columns_warning("2 of 2")
  })
}

test "roots count as unapproved base words, and participles with no entry don't" with scenarios {
  verbs = "amar amo amado amada; cantar canto cantado cantada; amado amada; cantado cantada"
  with_tool(() => {
    built = build_list(text_of("{verbs}; lup- lupus lupo; serv- servus servo"))
    expect built.stderr == columns_warning("2 of 6")
    expect figures(built) == "12 4 4 0 8 2 65,000 4 2 0"
  })
}

test "exactly a quarter of the different base words may be unapproved" with scenarios {
  with_tool(() => {
    expect build_list("a\nb\nc\nd-\tda\nd-\tde\nd-\tdi\n").stderr == ""
    expect build_list("a\na\na\tan\nb\nd-\tda\n").stderr == columns_warning("1 of 3")
  })
}

test "lines with their columns swapped get just the warnings that they should" (seed: u32)
    with scenarios {
  var rng = random.new(seed)
  share_swapped = each(0.0, 0.05, 0.15, 1.0)
  lines = language(seed).map(((base, form)) => {
    if rng.chance(share_swapped) { (form, base) } else { (base, form) }
  })

  check_warnings(text_from(lines) + "a\n", "")
}

test "build warns of a last line with no newline, and still uses it" with scenarios {
  with_tool(() => {
    built = build_list("city\tcity\n\ncity\tcit")
    expect built.stderr == cut_warning(3)
    expect figures(built) == "2 2 0 2 0 0 65,000 0 0 0"
    expect expand_saved() == CommandResult { stdout: "cit\ncity\n" }
  })
}

test "a list that's cut anywhere is refused, or gets just the warnings that it should"
    with scenarios {
  start = each("", "\u{feff}")
  whole = "{start}go\r\n \t\r\ngo\twent\tV \r\n\u{200b}\nÉire\n\n".bytes
  with_tool(() => {
    for size in 0..=whole.size {
      write_file("list.tsv", whole[..size])
      built = run_command("build list.tsv -o out")
      if built.exit_code == 0 {
        list = whole[..size].utf8() else panic("a list that's accepted is UTF-8")
        expect built.stderr == expected_warnings(list)
      } else {
        expect built.exit_code == 1 and not built.stderr.contains("warning")
      }
    }
  })
}

// The list is read in chunks, and the first two end at 4,096 and 12,288 bytes.
test "a last line is judged alike wherever a chunk of the file ends" with scenarios {
  blank_lines = each(4096, 12_288) - each(0..=6)
  check_warnings("\n".repeat(blank_lines) + each("city", "city\n", "city\r\n"), "")
}

const gappy_nouns = "dog doga dogam dogami; bag bagam bagech bagem; tap tapech tapem; "
  + "mop mopam mopami mopech; lip lipa lipem"

test "build warns of more rules than entries saved, but not of as many" with scenarios {
  with_tool(() => {
    more = build_list(text_of(gappy_nouns), "--max-groups 2")
    expect more.stderr == rules_warning("14 rules", "13 entries")
    expect figures(more) == "18 5 5 0 13 2 2 14 0 0"

    fuller = "lip lipam lipami lipech; rug rugam rugami rugem; dog dogech dogem"
    equal = build_list(text_of(fuller), "--max-groups 2")
    expect equal.stderr == ""
    expect figures(equal) == "11 3 3 0 8 2 2 8 0 0"
  })
}

// Few small lists have more rules than entries saved, so this one adds gaps to one that does, and
// fills others. That gives lists with more, with as many and with fewer.
test "words with gaps get just the warnings that they should" (seed: u32) with scenarios {
  var rng = random.new(seed), lines = List<(Text, Text)>()
  for paradigm in gappy_nouns.split(';') {
    forms = paradigm.words().list()
    lines.push((forms[0], forms[0]))
    for ending in ["a", "am", "ami", "ech", "em"] {
      form = forms[0] + ending
      if forms.has(form) != rng.chance(0.06) { lines.push((forms[0], form)) }
    }
  }

  check_warnings(text_from(lines), "--max-groups 2 {each("", "--prefixes", "--letters")}")
}

// Returns a list that deserves every warning, under a limit of two groups.
fn list_with_everything_amiss() -> Text {
  long_words = text_of(gappy_nouns.replace("ech", "ech" + "o".repeat(495)) + "; {"x".repeat(500)}")
  long_words + "a\tb\nc\td\ne\tf"
}

test "a build gives every warning that applies, in order" with scenarios {
  with_tool(() => {
    expect build_list(list_with_everything_amiss(), "--max-groups 2").stderr
      == long_line_warning("out/words.aff:6")
        + long_line_warning("out/words.dic:10")
        + columns_warning("3 of 9")
        + cut_warning(22)
        + rules_warning("14 rules", "13 entries")
  })
}

test "a build that fails gives no warning" with scenarios {
  with_tool(() => {
    write_file("list.tsv", list_with_everything_amiss())
    set_disk_fault(:full)
    failed = run_command("build list.tsv -o out --max-groups 2")
    expect failed.exit_code == 3 and failed.stderr.lines().size == 1
    expect failed.stderr.starts_with("affixer: couldn't save: ")
  })
}
