import ./affixes { Group, Kind }

fn sample() -> Dictionary {
  Dictionary {
    groups: [
      Group([
        Rule { strip: "", add: "s", condition: Condition { letters: "kñ" } },
        Rule { strip: "y", add: "ies", condition: Condition { letters: "rt", text: "y" } },
      ]),
      Group([
        Rule { strip: "", add: "ing" },
        Rule { strip: "r", add: "", condition: Condition { text: "ar" } },
      ]),
      Group(
        [
          Rule { strip: "", add: "ne" },
          Rule { strip: "b", add: "bh", condition: Condition { letters: "aá", text: "b" } },
        ],
        Kind { side: :prefix, combines: true },
      ),
    ],
    entries: [Entry { word: "km/h" }, Entry { word: "try", groups: [0, 1] }],
  }
}

const sample_aff = """
  SET UTF-8
  FLAG num

  SFX 1 N 2
  SFX 1 0 s [kñ]
  SFX 1 y ies [rt]y

  SFX 2 N 2
  SFX 2 0 ing .
  SFX 2 r 0 ar

  PFX 3 Y 2
  PFX 3 0 ne .
  PFX 3 b bh b[aá]

  """

const sample_dic = "2\nkm\\/h\ntry/1,2\n"

test "a dictionary is written in Hunspell's format" {
  expect write(sample()) == Files { aff: sample_aff, dic: sample_dic }
}

test "with letters, there's no FLAG line, and nothing between an entry's groups" {
  aff = """
    SET UTF-8

    SFX A N 2
    SFX A 0 s [kñ]
    SFX A y ies [rt]y

    SFX B N 2
    SFX B 0 ing .
    SFX B r 0 ar

    PFX C Y 2
    PFX C 0 ne .
    PFX C b bh b[aá]

    """

  expect write(sample(), :letters) == Files { aff, dic: "2\nkm\\/h\ntry/AB\n" }
}

test "the small letters come after Z" {
  entries: List<Entry> = [Entry { word: "x", groups: [0, 25, 26, 51] }]
  files = write(Dictionary { groups: List.filled(52, Group([])), entries }, :letters)
  expect files.dic == "1\nx/AZaz\n"
  expect files.aff.contains("SFX Z N 0\n\nSFX a N 0\n") and files.aff.ends_with("SFX z N 0\n")
}

test "words that a .dic file can and can't hold" {
  expect can_list(each("a", "et al.", "EU:n", "km/h", "a\\", "0", "#1", "a b:c"))
  expect not can_list(each("", " a", "a ", "a\tb", "a\rb", "a po:noun", "a é:b", "a /:b"))
  expect can_carry_groups("a\\b") and not can_carry_groups("a\\")
}

test "changes that an .aff file can and can't hold" {
  expect can_write_change(each("", "ar", "-é", "10"), each("", "'s", "s.", "00"))
  expect not can_write_change(each("0", "a.", "[", "]", "^", "a b", "a/b", "\\"), "s")
  expect not can_write_change("", each("0", "s up", "s/he"))
}
