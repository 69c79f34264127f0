# Notes

## Rules that must always hold
1. The output never spells a word that the academy hasn't approved, not even one that differs by an
   accent or a capital.
2. No approved spelling goes missing.
3. A word gets its groups only if every form that they make, alone or combined, is approved.
4. The groups of both kinds together never exceed the checker's limit.
5. An irregular form stays whole: no change of ending or beginning is made up for one word alone.
6. No grammatical label is lost without my being told.
7. A run that fails or is cut off never harms my list, and never leaves one run's rules beside
   another run's dictionary.
8. Asking for prefixes never gives me more entries.
9. `expand` reads whatever `build` writes, with letters or with numbers.
10. A build that succeeds gives each warning exactly when its rule says so, and otherwise writes
    nothing on standard error. A warning changes neither the files, the report nor the exit code.

## Other rules
### The list
- The order of the lines, repeated lines and blank lines make no difference. Words may be of any
  length.
- The whole third field is one label, so "N;PL" isn't split. Plain spaces around it don't count, but
  a no-break space does.
- A list is refused if it has no words, or else at the first line that has one of these:
  - a fourth field, or a control character in a word or inside a label
  - a word that's empty, or that Hunspell would take for a note ("a po:b")
  - a word that begins or ends with any kind of space, even a no-break or zero-width one, or with a
    byte-order mark that isn't the start of the file. Joiners and non-joiners aren't spaces.
  - a word that begins or ends with a direction mark: U+061C, U+200E, U+200F, U+202A to U+202E, or
    U+2066 to U+2069. A line of just a mark isn't blank, so it's refused too.

### Stems and rules
- The checker is Hunspell, with its usual leniency: it accepts "Cat" for "cat".
- If a base word isn't approved, the form that begins most like it is the stem, and of several the
  shortest.
- A base word has no entry if other stems give it and all of its forms, as a verb may a participle.
  Under a tight limit, the search is tried with and without such words, and the better plan is kept.
- A rule makes the smallest change that gives its form. The form stays whole if that would strip the
  whole word, as for "went", or if no rule could spell it: the ending or beginning is just "0" or
  has a space or a slash, or what's stripped has one of `[ ] . ^ \`. A word that ends in `\` gets no
  groups.
- A condition looks at the most that its bundle strips, and at most two letters further in.

### Prefixes
- In a combined form, the ending rule goes first, and the prefix rule and its condition then meet
  the result. Two prefixes never combine.
- A word never has a second entry. If its prefixes go with different endings, it gets the best
  combination that the search finds. If they all go with the same ones, and there are groups to
  spare, another word's gaps cost it no entry.
- A combined form alone doesn't show that a word has a change, so "nedělám" without "nedělat"
  doesn't make ne- regular.
- If a form can be made in several ways, it goes by the change that the most words have, and by the
  ending if that's a tie.
- Prefix groups and ending groups compete for the limit by the entries that they save. Under a tight
  limit, a word may give up its prefixes to share a group of endings.

### The report and the warnings
- With `--prefixes`, the report has the row "of prefixes", even if it's 0.
- The report leaves out invisible direction marks, and shows direction overrides as �.
- A warning's figures have commas, as the report's do.

### The files
- `build` replaces earlier output. If it's stopped or the disk fails just as it does so, the .dic
  file may be missing, and .draft files may be left. Running it again mends both.
- If an output file is a link, even one that leads to its own folder, `build` leaves it alone, and
  exits with 3.
- If another build is saving to the same folder, `build` waits for it, however long that takes.
- If a build replaces the files while `expand` is reading them, `expand` prints nothing and exits
  with 2.
- `expand` looks for `FLAG num` on the second line alone. Without it, the groups have to be A to Z
  and then a to z, with none skipped. It refuses a group or a rule that's named any other way, a
  53rd group, a rule of the wrong kind for its group, and an entry with anything but its groups'
  names after its slash, or with nothing. It says which line is wrong.
