# affixer

Turns an academy's full list of word forms into a Hunspell dictionary of stems and shared ending
rules, which expands to exactly the approved spellings.

    stet build -o tmp/affixer
    tmp/affixer build examples/english.tsv --out tmp/en --name en --max-groups 2
    tmp/affixer expand tmp/en/en.aff tmp/en/en.dic

`build` writes en.aff and en.dic. It prints the entries that it saved, and each grammatical label
that was lost, which is all of them, since the files hold only spellings. `--max-groups` is your
checker's limit, and is Hunspell's 65,000 by default. `expand` prints every spelling that the files
give. It reads only the part of Hunspell's format that `build` writes.

The list is UTF-8. Each line has a base word, an approved form of it and, if you like, a label, with
tabs between them. Only the forms are approved, so list the base word as a form too. A word that's
alone on its line is its own base and form.

    city	city	N;SG
    city	cities	N;PL
    Paris

The exit code is 1 for a mistake in an input file, 2 for a wrong option or a file that can't be
read, and 3 if the output couldn't be written.

## How it works
1. src/changes.stet derives each form's change of ending, such as y to ies. A change that only one
   word has is irregular, and its form stays whole.
2. src/bundles.stet gathers the changes that occur together.
3. src/grouping.stet makes groups of the bundles that save the most entries. If there are too few
   groups, bundles share them under conditions such as `[dt]y` (src/sharing.stet).
4. src/assembly.stet gives a word a group only if it's safe, and lists whole whatever is left.

The search is greedy, so under a tight limit it may miss the best possible choice. Four million
forms, at 50 to a word, take about 30 seconds and 750 MB. At 1,000 to a word, with many gaps, they
take nearly three minutes.

## What's proved, and what isn't
**Proved,** for every list:
- The dictionary expands to the approved spellings, byte for byte, with none added and none lost.
  So no word has a group that would make an unapproved form of it.
- It never has more groups than the limit.
- The labels that are gathered for the report are just those that were read.

**Checked on every run:** before they're saved, the two files are read back, and have to give the
dictionary that was meant. It's proved that nothing is saved without that check.

**Only tested:**
- Splitting the list into lines and fields, and printing the report and its counts.
- That conditions and the files mean to a checker what they mean here. The tests use a separate
  expander and Vim's spelling checker. Hunspell itself hasn't been tried.
- How many entries are saved, and that irregular forms stay whole.
- That the list is never overwritten, and that a crash, a failing disk or a second run never leaves
  a dictionary beside another run's rules.
