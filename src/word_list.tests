test "a line has one, two or three fields" {
  expect parse_line("go\twent\tV;PST") == Listing { base: "go", form: "went", label: "V;PST" }
  expect parse_line(each("go\twent", "go\twent\t")) == Listing { base: "go", form: "went" }
  expect parse_line("et al.") == Listing { base: "et al.", form: "et al." }
  expect parse_line(each("", " ", "\t\t")) is none
}

test "plain spaces around a label don't count, but no-break ones do" {
  expect parse_line("go\twent\t V ")?.label == "V"
  expect parse_line("go\twent\t\u{a0}V\u{a0}")?.label == "\u{a0}V\u{a0}"
}

test "a doubtful line is refused, and not mended" {
  expect parse_line([u8(0xe9)]) fails :not_utf8
  expect parse_line("a\tb\tc\td") fails :too_many_fields
  expect parse_line(each("a\t", "\ta", "a\t\tN")) fails :empty_word
  expect parse_line(each("a \tb", "a\t b", "a ")) fails :stray_space
  expect parse_line(each("a\tb\rc", "a\ta po:b")) fails :unwritable
}

// These are the characters that Unicode calls Bidi_Control.
const direction_marks =
  "\u{61c}\u{200e}\u{200f}\u{202a}\u{202b}\u{202c}\u{202d}\u{202e}\u{2066}\u{2067}\u{2068}\u{2069}"

// The claims would let every line be refused, so this checks what's accepted too.
test "a word may begin or end with any character but a blank, a control or a direction mark" {
  var misjudged = List<Text>()
  for number in 0..=0x10ffff {
    letter = "{Char.of(u32(number)) else continue}"
    if letter == "\t" { continue }  // It ends a field.

    // Words in scripts such as Malayalam really do end in a joiner or a non-joiner.
    is_stray = letter.has_controls()
      or (letter.is_blank() and letter is not "\u{200c}" | "\u{200d}")
      or direction_marks.contains(letter)
    lines: List<Text> = ["{letter}a", "a{letter}", "a\t{letter}", "{letter}a\tb\tN"]
    if lines.any(line => is_refused(line) != is_stray) { misjudged.push(number.hex(4)) }
  }

  expect misjudged == []
}

fn is_refused(line: Str) -> Bool {
  _ = parse_line(line) catch _ { return true }
  false
}

test "a direction mark is named at either edge of either word, and kept anywhere else" {
  mark = "{each(direction_marks.char_list())}"
  for line in ["{mark}", "{mark}a\tb", "a{mark}\tb", "a\t{mark}b", "a\tb{mark}\tN", "a\tb {mark}"] {
    message = {
      _ = parse_line(line)
      ""
    } catch problem {
      problem.message
    }

    expect message.contains("direction mark")
  }

  (word, label) = ("a{mark}b", "{mark}N{mark}")
  expect parse_line("{word}\t{word}\t{label}") == Listing { base: word, form: word, label }
}

test "a label can't swallow the next words, or differ from another by what can't be shown" {
  expect parse_line(each("a\tb\tN\rParis\rRome", "a\tb\tN\u{1}")) fails :garbled_label
}

test "accents, their encoding and capitals all make a different spelling" {
  var list = WordList.new()
  for form in ["café", "cafe", "Café", "cafe\u{301}", "café"] {
    list.add(Listing { base: "caf-", form })
  }

  expect list.approved.keys() == ["café", "cafe", "Café", "cafe\u{301}"]
}

test "a spelling may belong to several words and labels" {
  var list = WordList.new()
  list.add(Listing { base: "leaf", form: "leaf" })
  list.add(Listing { base: "leaf", form: "leaves", label: "N;PL" })
  list.add(Listing { base: "leave", form: "leaves", label: "V;3" })

  expect list.forms_by_base == Map.of_pairs([("leaf", [0, 1]), ("leave", [1])])
  expect list.forms_by_label == Map.of_pairs([("N;PL", [1]), ("V;3", [1])])
}
