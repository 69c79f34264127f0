import random
import server/scenarios { CommandResult }
import ./main { build_list, built_pair, cells, different, expand_saved, spellings_in, with_tool }
import ./samples { language, language_with_prefixes }
import ./warnings { columns_warning }
import ./word_list { Listing }

test "each label is reported once, with the different spellings that had it" {
  var list = WordList.new()
  list.add(Listing { base: "leave", form: "leaves", label: "V;3" })
  list.add(Listing { base: "leaf", form: "leaves", label: "N;PL" })
  list.add(Listing { base: "leave", form: "leaves", label: "N;PL" })
  list.add(Listing { base: "cat", form: "cats", label: "N;PL" })
  list.add(Listing { base: "cat", form: "cat" })

  expect lost_labels(list) == [
    LostLabel { label: "N;PL", spelling_count: 2, example: "cats" },
    LostLabel { label: "V;3", spelling_count: 1, example: "leaves" },
  ]
}

test "build reports what it saved, and the labels that it lost" with scenarios {
  stdout = """
    Approved spellings     6
    Entries                4
      stems with groups    2
      kept whole           2
    Entries saved          2
    Groups                 1
      allowed              5
    Rules                  1
    Unapproved base words  1
    Labels lost            2

    Lost label  Spellings  Example
    N;PL                4  cats
    N;SG                1  cat

    """

  list = "cat\tcat\tN;SG\ncat\tcats\tN;PL\ndog\ndog\tdogs\tN;PL\nox\toxen\tN;PL\nox\toxes\tN;PL\n"
  with_tool(() => {
    expect build_list(list, "--max-groups 5")
      == CommandResult { stdout, stderr: columns_warning("1 of 3") }
  })
}

test "build reports a label whole, however long it is" with scenarios {
  label = each("V;IND;PST;3;SG", "3ª persona del pretérito", "V;".repeat(200))
  with_tool(() => {
    expect build_list("amar\tamó\t{label}\n").stdout.ends_with("\n{label}          1  amó\n")
  })
}

test "a label with a no-break space after it has a row of its own" with scenarios {
  list = "cat\tcat\ncat\tcats\tN;PL\ndog\tdog\ndog\tdogs\tN;PL\u{a0}\n"
  stdout = """
    Approved spellings     4
    Entries                4
      stems with groups    0
      kept whole           4
    Entries saved          0
    Groups                 0
      allowed              0
    Rules                  0
    Unapproved base words  0
    Labels lost            2

    Lost label  Spellings  Example
    N;PL                1  cats
    N;PL\u{a0}               1  dogs

    """

  with_tool(() => {
    expect build_list(list, "--max-groups 0") == CommandResult { stdout }
  })
}

const labels: List<Text> = ["", "N", "n", "N;PL", "V;IND;PST;3;SG", "V;IND;PST;3;PL", "3ª persona"]

data Line { base: Text, form: Text, label: Text }

// The report's cells, worked out from the list's lines and the two files alone.
fn expected_report(
  lines: [Line],
  aff: Str,
  dic: Str,
  limit: Int,
  with_prefixes: Bool,
) -> List<List<Text>> {
  forms = different(lines.map(line => line.form))
  bases = different(lines.map(line => line.base))
  lost = different(lines.map(line => line.label)).filter(label => label != "")
  entries = dic.lines()[1..]
  stems = entries.count(entry => entry.replace("\\/", "").has('/'))
  field_counts = aff.lines().map(line => line.split(' ').count())
  var rows: List<List<Text>> = [
    ["Approved spellings", "{forms.size}"],
    ["Entries", "{entries.size}"],
    ["stems with groups", "{stems}"],
    ["kept whole", "{entries.size - stems}"],
    ["Entries saved", "{forms.size - entries.size}"],
    ["Groups", "{field_counts.count(count => count == 4)}"],
    ["allowed", "{limit}"],
    ["Rules", "{field_counts.count(count => count == 5)}"],
    ["Unapproved base words", "{bases.count(base => not forms.has(base))}"],
    ["Labels lost", "{lost.size}"],
  ]

  prefix_groups = aff.lines().count(line => line.starts_with("PFX") and line.count(" ") == 3)
  if with_prefixes { rows.insert(6, ["of prefixes", "{prefix_groups}"]) }
  if not lost.is_empty() { rows.extend([[], ["Lost label", "Spellings", "Example"]]) }
  for label in lost {
    labeled = different(lines.filter(line => line.label == label).map(line => line.form))
    rows.push([label, "{labeled.size}", labeled[0]])
  }

  rows
}

type SmallLimit = Int where 0 <= it <= 12

test "the report agrees with the list and the files" (seed: u32, limit: SmallLimit) with scenarios {
  var rng = random.new(seed)
  var lines: List<Line> = [Line { base: "a", form: "a", label: "" }]  // An empty list is refused.
  label_count = 1 + rng.below(labels.size)
  with_prefixes = each(false, true)
  for (base, form) in if with_prefixes { language_with_prefixes(seed) } else { language(seed) } {
    lines.push(Line { base, form, label: labels[rng.below(label_count)] })
  }

  list = lines.map(line => "{line.base}\t{line.form}\t{line.label}\n").join("")
  option = if with_prefixes { "--prefixes" } else { "" }
  with_tool(() => {
    built = build_list(list, "--max-groups {limit} {option}")
    (aff, dic) = built_pair()
    expect built.stdout.lines().map(cells) == expected_report(lines, aff, dic, limit, with_prefixes)
    expect expand_saved().stdout == spellings_in(list)
  })
}
