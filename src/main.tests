// These tests run the real main on a simulated machine.
import random
import server/scenarios {
  CommandResult, check_concurrent, main_host, read_file, run_command, set_disk_fault, write_file,
}
import sim
import ./samples { language, language_with_prefixes, text_from, text_of }

pub fn with_tool(scene: fn()) { scenarios.run(main, autostart: false, scene) }

pub fn refusal(exit_code: Int, message: Str) -> CommandResult {
  CommandResult { exit_code, stderr: "affixer: {message}\n" }
}

// Writes the list as list.tsv, and builds it in the folder out, which has to succeed.
pub fn build_list(list: Str, options: Str = "") -> CommandResult {
  write_file("list.tsv", list)
  built = run_command("build list.tsv -o out {options}")
  expect built.exit_code == 0
  built
}

pub fn saved_pair() -> (Text?, Text?) { (read_file("out/words.aff"), read_file("out/words.dic")) }

// The same, where a build has succeeded.
pub fn built_pair() -> (Text, Text) {
  (some(aff), some(dic)) = saved_pair() else panic("a build that succeeds saves both files")
  (aff, dic)
}

pub fn expand_saved() -> CommandResult { run_command("expand out/words.aff out/words.dic") }

pub fn different(texts: [Text]) -> List<Text> { Set.of(texts).keys().sorted() }

// What expand should print for this list, which has no blank lines.
pub fn spellings_in(list: Str) -> Text {
  forms = list.lines().map(line => "{line.split('\t').get(1) else line}")
  different(forms).map(form => "{form}\n").join("")
}

// Splits a row of the report.
pub fn cells(row: Str) -> List<Text> {
  row.split_text("  ").map(cell => "{cell.trim()}").filter(cell => cell != "")
}

// The figures of a report that has no labels, with spaces between them.
pub fn figures(built: CommandResult) -> Text {
  built.stdout.lines().map(row => cells(row)[1]).join(" ")
}

test "build reports what it saved, and the labels that it lost" with scenarios {
  stdout = """
    Approved spellings     6
    Entries                4
      stems with groups    2
      kept whole           2
    Entries saved          2
    Groups                 1
      allowed              5
    Rules                  1
    Unapproved base words  1
    Labels lost            2

    Lost label  Spellings  Example
    N;PL                4  cats
    N;SG                1  cat

    """

  list = "cat\tcat\tN;SG\ncat\tcats\tN;PL\ndog\ndog\tdogs\tN;PL\nox\toxen\tN;PL\nox\toxes\tN;PL\n"
  with_tool(() => {
    expect build_list(list, "--max-groups 5")
      == CommandResult { stdout, stderr: columns_warning("1 of 3") }
  })
}

test "build reports a label whole, however long it is" with scenarios {
  label = each("V;IND;PST;3;SG", "3ª persona del pretérito", "V;".repeat(200))
  with_tool(() => {
    expect build_list("amar\tamó\t{label}\n").stdout.ends_with("\n{label}          1  amó\n")
  })
}

const labels: List<Text> = ["", "N", "n", "N;PL", "V;IND;PST;3;SG", "V;IND;PST;3;PL", "3ª persona"]

data Line { base: Text, form: Text, label: Text }

// The report's cells, worked out from the list's lines and the two files alone.
fn expected_report(
  lines: [Line],
  aff: Str,
  dic: Str,
  limit: Int,
  with_prefixes: Bool,
) -> List<List<Text>> {
  forms = different(lines.map(line => line.form))
  bases = different(lines.map(line => line.base))
  lost = different(lines.map(line => line.label)).filter(label => label != "")
  entries = dic.lines()[1..]
  stems = entries.count(entry => entry.replace("\\/", "").has('/'))
  field_counts = aff.lines().map(line => line.split(' ').count())
  var rows: List<List<Text>> = [
    ["Approved spellings", "{forms.size}"],
    ["Entries", "{entries.size}"],
    ["stems with groups", "{stems}"],
    ["kept whole", "{entries.size - stems}"],
    ["Entries saved", "{forms.size - entries.size}"],
    ["Groups", "{field_counts.count(count => count == 4)}"],
    ["allowed", "{limit}"],
    ["Rules", "{field_counts.count(count => count == 5)}"],
    ["Unapproved base words", "{bases.count(base => not forms.has(base))}"],
    ["Labels lost", "{lost.size}"],
  ]

  prefix_groups = aff.lines().count(line => line.starts_with("PFX") and line.count(" ") == 3)
  if with_prefixes { rows.insert(6, ["of prefixes", "{prefix_groups}"]) }
  if not lost.is_empty() { rows.extend([[], ["Lost label", "Spellings", "Example"]]) }
  for label in lost {
    labeled = different(lines.filter(line => line.label == label).map(line => line.form))
    rows.push([label, "{labeled.size}", labeled[0]])
  }

  rows
}

type SmallLimit = Int where 0 <= it <= 12

test "the report agrees with the list and the files" (seed: u32, limit: SmallLimit) with scenarios {
  var rng = random.new(seed)
  var lines: List<Line> = [Line { base: "a", form: "a", label: "" }]  // An empty list is refused.
  label_count = 1 + rng.below(labels.size)
  with_prefixes = each(false, true)
  for (base, form) in if with_prefixes { language_with_prefixes(seed) } else { language(seed) } {
    lines.push(Line { base, form, label: labels[rng.below(label_count)] })
  }

  list = lines.map(line => "{line.base}\t{line.form}\t{line.label}\n").join("")
  option = if with_prefixes { "--prefixes" } else { "" }
  with_tool(() => {
    built = build_list(list, "--max-groups {limit} {option}")
    (aff, dic) = built_pair()
    expect built.stdout.lines().map(cells) == expected_report(lines, aff, dic, limit, with_prefixes)
    expect expand_saved().stdout == spellings_in(list)
  })
}

const czech = "dělat dělám děláš nedělat nedělám neděláš; volat volám voláš nevolat nevolám nevoláš"

test "with prefixes, a word and all of its combined forms take one entry" with scenarios {
  stdout = """
    Approved spellings         12
    Entries                     2
      stems with groups         2
      kept whole                0
    Entries saved              10
    Groups                      2
      of prefixes               1
      allowed              65,000
    Rules                       3
    Unapproved base words       0
    Labels lost                 0

    """

  with_tool(() => {
    expect build_list(text_of(czech), "--prefixes") == CommandResult { stdout }
    expect saved_pair()
      == (
        "SET UTF-8\nFLAG num\n\nSFX 1 Y 2\nSFX 1 at ám at\nSFX 1 at áš at\n\nPFX 2 Y 1\nPFX 2 0 ne .\n",
        "2\ndělat/1,2\nvolat/1,2\n",
      )
  })
}

// Checks that the saved files expand to just the list's forms, and returns the report's figures.
fn figures_if_exact(paradigms: Str, options: Str) -> Text {
  list = text_of(paradigms)
  built = build_list(list, options)
  expect expand_saved().stdout == spellings_in(list)
  figures(built)
}

test "under a tight limit, a word with a gap gives up its prefix for its endings" with scenarios {
  with_gap = "{czech}; udělat udělám uděláš neudělat neuděláš"
  with_tool(() => {
    expect figures_if_exact(with_gap, "--prefixes --max-groups 2") == "17 5 3 2 12 2 1 2 3 0 0"
    expect read_file("out/words.dic") == "5\ndělat/1,2\nneudělat\nneuděláš\nudělat/1\nvolat/1,2\n"
  })
}

const adjectives = "mladý mladá mladší nemladý nemladá; starý stará starší nestarý nestará"

test "a prefix may go with only some of the endings" with scenarios {
  with_tool(() => {
    expect figures_if_exact(adjectives, "--prefixes") == "10 2 2 0 8 3 1 65,000 3 0 0"
  })
}

test "a prefix that never acts alone, or that one word has, makes no rule" with scenarios {
  german = "machen macht gemacht; sagen sagt gesagt; gut ungut"
  with_tool(() => {
    expect figures_if_exact(german, "--prefixes") == "8 6 2 4 2 1 0 65,000 1 0 0"
  })
}

test "a prefix takes the only group if it saves more than an ending" with scenarios {
  mixed = "bád bhád; bó bhó; bean bhean; cat cats; dog dogs"
  with_tool(() => {
    expect figures_if_exact(mixed, "--prefixes --max-groups 1") == "10 7 3 4 3 1 1 1 1 0 0"
  })
}

test "without the option, prefixed forms stay whole" with scenarios {
  with_tool(() => {
    expect not build_list(text_of("bád bhád; bó bhó")).stdout.contains("prefixes")
    expect saved_pair() == ("SET UTF-8\nFLAG num\n", "4\nbhád\nbhó\nbád\nbó\n")
  })
}

test "with letters, build writes rules that serve another dictionary too" with scenarios {
  stdout = """
    Approved spellings      6
    Entries                 4
      stems with groups     2
      kept whole            2
    Entries saved           2
    Groups                  1
      allowed              26
    Rules                   1
    Unapproved base words   0
    Labels lost             0

    """

  list = text_of("cat cats; dog dogs; mouse mice")
  with_tool(() => {
    write_file("mine.dic", "2\nbird/A\nfish\n")
    expect build_list(list, "--letters --max-groups 26") == CommandResult { stdout }
    expect saved_pair()
      == ("SET UTF-8\n\nSFX A N 1\nSFX A 0 s .\n", "4\ncat/A\ndog/A\nmice\nmouse\n")
    expect run_command("expand out/words.aff mine.dic")
      == CommandResult { stdout: "bird\nbirds\nfish\n" }
  })
}

test "prefix groups have letters too" with scenarios {
  with_tool(() => {
    expect figures_if_exact(adjectives, "--prefixes --letters --max-groups 26")
      == "10 2 2 0 8 3 1 26 3 0 0"
    expect read_file("out/words.dic") == "2\nmladý/ABC\nstarý/ABC\n"
  })
}

// Each class has two words and an ending of its own. They all end alike, so no group can be shared.
fn classes_ending_alike(count: Size) -> Text {
  List
    .filled_by(count, class => "a{class}oo a{class}oox{class}; b{class}oo b{class}oox{class}")
    .join("; ")
}

test "when the letters run out, the forms that are left stay whole" with scenarios {
  count = each(51, 52, 53, 60)
  (option, allowed) =
    each(("", 52), ("--max-groups 53", 52), ("--max-groups 52", 52), ("--max-groups 51", 51))
  groups = min(count, allowed)
  (stems, whole) = (2 * groups, 4 * (count - groups))
  with_tool(() => {
    expect figures_if_exact(classes_ending_alike(count), "--prefixes --letters {option}")
      == "{4 * count} {stems + whole} {stems} {whole} {stems} {groups} 0 {allowed} {groups} 0 0"
  })
}

// Renames the groups of two files by hand.
fn with_letters(aff: Str, dic: Str) -> (Text?, Text?) {
  var rules = "SET UTF-8\n", entries = ""
  for line in aff.lines()[2..] {
    var fields = line.split(' ').map(field => "{field}")
    if fields.size > 1 { fields[1] = letter_for(fields[1]) }
    rules.add("{fields.join(" ")}\n")
  }

  for line in dic.lines() {
    hidden = line.replace("\\/", "\t")
    (word, numbers) = hidden.cut('/')
    entries.add(word.replace("\t", "\\/"))
    if numbers is some(listed) { entries.add("/{listed.split(',').map(letter_for).join("")}") }
    entries.add("\n")
  }

  (rules, entries)
}

fn letter_for(digits: Str) -> Text {
  number = digits.to_int() else panic("a group has a number")
  "{Char(u8(if number <= 26 { Int('A') + number - 1 } else { Int('a') + number - 27 }))}"
}

type AnyLimit = Int where 0 <= it <= 70

test "letters change only the names, under a limit of 52 at most" (seed: u32, limit: AnyLimit)
    with scenarios {
  option = each("", "--prefixes")
  list = text_from(language_with_prefixes(seed)) + text_of(classes_ending_alike(1 + Int(seed) % 60))
  with_tool(() => {
    numbered = build_list(list, "--max-groups {min(limit, 52)} {option}")
    expanded = expand_saved()
    expect expanded.exit_code == 0

    (aff, dic) = built_pair()
    expect build_list(list, "--letters --max-groups {limit} {option}") == numbered
    expect saved_pair() == with_letters(aff, dic)
    expect expand_saved() == expanded
  })
}

fn long_line_warning(place: Str) -> Text {
  "affixer: warning: {place}: Vim would misread this line, which has 500 bytes or more\n"
}

test "build warns of the first line that's too long for Vim, and still writes it" with scenarios {
  list = "{"a".repeat(499)}\n{"é".repeat(250)}\n{"ž".repeat(260)}\n"
  with_tool(() => {
    built = build_list(list)
    expect built.stderr == long_line_warning("out/words.dic:3")
    expect figures(built) == "3 3 0 3 0 0 65,000 0 0 0"
    expect read_file("out/words.dic") == "3\n{list}"
  })
}

test "each file with a long line gets a warning, and the rules come first" with scenarios {
  ending = "s".repeat(488)  // The rest of its rule takes 10 bytes.
  with_tool(() => {
    expect build_list(text_of("a a{ending}s; b b{ending}s")).stderr == ""

    list = text_of("a a{ending}ss; b b{ending}ss; {"c".repeat(500)}")
    expect build_list(list, "--name en").stderr
      == long_line_warning("out/en.aff:5") + long_line_warning("out/en.dic:4")
  })
}

// What a build should warn of, worked out from the list's text and the two saved files alone.
fn expected_warnings(list: Str) -> Text {
  (aff, dic) = built_pair()
  var warnings = ""
  for (name, text) in [("aff", aff), ("dic", dic)] {
    for at, line in text.split('\n').list() {
      if line.bytes.size > 499 {
        warnings.add(long_line_warning("out/words.{name}:{at + 1}"))
        break
      }
    }
  }

  rows = list.lines().filter(line => not line.is_blank()).map(line => line.split('\t').list())
  bases = different(rows.map(row => "{row[0]}"))
  forms = different(rows.map(row => "{row.get(1) else row[0]}"))
  unapproved = bases.count(base => not forms.has(base))
  if F64(unapproved) / F64(bases.size) > 0.25 {
    warnings.add(columns_warning("{unapproved} of {bases.size}"))
  }

  pieces = list.split('\n').list()
  if not pieces[pieces.size - 1].is_blank() { warnings.add(cut_warning(pieces.size)) }

  rules = aff.lines().count(line => line.count(" ") == 4)
  saved = forms.size - (dic.lines().size - 1)
  if rules > saved {
    warnings.add(rules_warning(rules.with_noun("rule"), saved.with_noun("entry", "entries")))
  }

  warnings
}

fn check_warnings(list: Str, options: Str) {
  with_tool(() => {
    warnings = build_list(list, options).stderr
    expect warnings == expected_warnings(list)
  })
}

// Accents, escaped slashes, groups and conditions decide which of these lines are too long.
test "lines of about 500 bytes get just the warnings that they should" (seed: u32) with scenarios {
  var rng = random.new(seed), lines = language_with_prefixes(seed)
  (beginning, ending) = ("é".repeat(240 + rng.below(10)), "z".repeat(484 + rng.below(8)))
  for (base, form) in language(seed) {
    lines.push((beginning + base, beginning + form))
    if base == form and rng.chance(0.3) { lines.push((base, form + ending)) }
  }

  check_warnings(text_from(lines) + "a\n", each("", "--prefixes --letters --max-groups 3"))
}

fn columns_warning(counts: Str) -> Text {
  "affixer: warning: {counts} base words are unapproved: "
    + "the columns should be the base word, then the form, then any label\n"
}

test "build warns of a list with the wrong columns" with scenarios {
  with_tool(() => {
    built = build_list("cat\tcat\ncats\tcat\ndog\tdog\ndogs\tdog\n")
    expect built.stderr == columns_warning("2 of 4")
    expect figures(built) == "2 2 0 2 0 0 65,000 0 2 0"
    expect build_list("cat\tN;SG\ncats\tN;PL\n").stderr == columns_warning("2 of 2")
  })
}

test "exactly a quarter of the different base words may be unapproved" with scenarios {
  with_tool(() => {
    expect build_list("a\nb\nc\nd-\tda\nd-\tde\nd-\tdi\n").stderr == ""
    expect build_list("a\na\na\tan\nb\nd-\tda\n").stderr == columns_warning("1 of 3")
  })
}

test "lines with their columns swapped get just the warnings that they should" (seed: u32)
    with scenarios {
  var rng = random.new(seed)
  share_swapped = each(0.0, 0.05, 0.15, 1.0)
  lines = language(seed).map(((base, form)) => {
    if rng.chance(share_swapped) { (form, base) } else { (base, form) }
  })

  check_warnings(text_from(lines) + "a\n", "")
}

fn cut_warning(line_number: Int) -> Text {
  "affixer: warning: list.tsv:{line_number}: "
    + "the last line has no newline, so the list may be cut short\n"
}

test "build warns of a last line with no newline, and still uses it" with scenarios {
  with_tool(() => {
    built = build_list("city\tcity\n\ncity\tcit")
    expect built.stderr == cut_warning(3)
    expect figures(built) == "2 2 0 2 0 0 65,000 0 0 0"
    expect expand_saved() == CommandResult { stdout: "cit\ncity\n" }
  })
}

test "a list that's cut anywhere is refused, or gets just the warnings that it should"
    with scenarios {
  start = each("", "\u{feff}")
  whole = "{start}go\r\n \t\r\ngo\twent\tV \r\n\u{200b}\nÉire\n\n".bytes
  with_tool(() => {
    for size in 0..=whole.size {
      write_file("list.tsv", whole[..size])
      built = run_command("build list.tsv -o out")
      if built.exit_code == 0 {
        list = whole[..size].utf8() else panic("a list that's accepted is UTF-8")
        expect built.stderr == expected_warnings(list)
      } else {
        expect built.exit_code == 1 and not built.stderr.contains("warning")
      }
    }
  })
}

// The list is read in chunks, and the first two end at 4,096 and 12,288 bytes.
test "a last line is judged alike wherever a chunk of the file ends" with scenarios {
  blank_lines = each(4096, 12_288) - each(0..=6)
  check_warnings("\n".repeat(blank_lines) + each("city", "city\n", "city\r\n"), "")
}

fn rules_warning(rules: Str, entries: Str) -> Text {
  "affixer: warning: it took {rules} to save {entries}: more groups may need fewer rules\n"
}

const gappy_nouns = "dog doga dogam dogami; bag bagam bagech bagem; tap tapech tapem; "
  + "mop mopam mopami mopech; lip lipa lipem"

test "build warns of more rules than entries saved, but not of as many" with scenarios {
  with_tool(() => {
    more = build_list(text_of(gappy_nouns), "--max-groups 2")
    expect more.stderr == rules_warning("14 rules", "13 entries")
    expect figures(more) == "18 5 5 0 13 2 2 14 0 0"

    fuller = "lip lipam lipami lipech; rug rugam rugami rugem; dog dogech dogem"
    equal = build_list(text_of(fuller), "--max-groups 2")
    expect equal.stderr == ""
    expect figures(equal) == "11 3 3 0 8 2 2 8 0 0"
  })
}

// Returns a list that deserves every warning, under a limit of two groups.
fn list_with_everything_amiss() -> Text {
  long_words = text_of(gappy_nouns.replace("ech", "ech" + "o".repeat(495)) + "; {"x".repeat(500)}")
  long_words + "a\tb\nc\td\ne\tf"
}

test "a build gives every warning that applies, in order" with scenarios {
  with_tool(() => {
    expect build_list(list_with_everything_amiss(), "--max-groups 2").stderr
      == long_line_warning("out/words.aff:6")
        + long_line_warning("out/words.dic:10")
        + columns_warning("3 of 9")
        + cut_warning(22)
        + rules_warning("14 rules", "13 entries")
  })
}

test "a build that fails gives no warning" with scenarios {
  with_tool(() => {
    write_file("list.tsv", list_with_everything_amiss())
    set_disk_fault(:full)
    failed = run_command("build list.tsv -o out --max-groups 2")
    expect failed.exit_code == 3 and failed.stderr.lines().size == 1
    expect failed.stderr.starts_with("affixer: couldn't save: ")
  })
}

// Few small lists have more rules than entries saved, so this one adds gaps to one that does, and
// fills others. That gives lists with more, with as many and with fewer.
test "words with gaps get just the warnings that they should" (seed: u32) with scenarios {
  var rng = random.new(seed), lines = List<(Text, Text)>()
  for paradigm in gappy_nouns.split(';') {
    forms = paradigm.words().list()
    lines.push((forms[0], forms[0]))
    for ending in ["a", "am", "ami", "ech", "em"] {
      form = forms[0] + ending
      if forms.has(form) != rng.chance(0.06) { lines.push((forms[0], form)) }
    }
  }

  check_warnings(text_from(lines), "--max-groups 2 {each("", "--prefixes", "--letters")}")
}
