# affixer

Turns an academy's full list of word forms into a Hunspell dictionary of stems and shared rules,
which expands to exactly the approved spellings.

    stet build -o tmp/affixer
    tmp/affixer build examples/english.tsv --out tmp/en --name en --max-groups 2
    tmp/affixer expand tmp/en/en.aff tmp/en/en.dic

`build` writes en.aff and en.dic. It prints the entries that it saved, and each grammatical label
that was lost, which is all of them, since the files hold only spellings. `--max-groups` is your
checker's limit, and is Hunspell's 65,000 by default. `expand` prints every spelling that the files
give. It reads only the part of Hunspell's format that `build` writes.

The list is UTF-8. Each line has a base word, an approved form of it and, if you like, a label, with
tabs between them. Only the forms are approved, so list the base word as a form too. A word that's
alone on its line is its own base and form. A word that begins or ends with a space or an invisible
direction mark is refused.

    city	city	N;SG
    city	cities	N;PL
    Paris

The exit code is 1 for a mistake in an input file, 2 for a wrong option or a file that can't be
read, and 3 if the output couldn't be written.

## Warnings
A build that succeeds may still not be fit to ship. Each warning is one line on standard error that
begins `affixer: warning: `, and changes neither the files, the report nor the exit code. A build
gives every one that applies, in this order, and a build that fails gives none.

1. **A file has a line of 500 bytes or more,** not counting the newline. Vim would misread it, and
   could lose words or accept unapproved ones. Each file gets one warning, the rules first, which
   names its first such line.
2. **More than a quarter of the list's different base words are unapproved.** Its columns may be in
   the wrong order, or the base words may be missing.
3. **The list's last line isn't blank, and has no newline after it.** The list may be cut short. The
   line is still used, since some editors save that way.
4. **The report's "Rules" is more than its "Entries saved".** The search counts only entries, so the
   rules may be far larger than the list. More groups may need fewer rules.

The warnings can't catch everything. A heading, a comment or a line with commas still becomes a
word, and a list that's cut between two lines looks whole.

## Prefixes
With `--prefixes`, `build` also makes rules that change a word's beginning, as in bád to bhád.

    tmp/affixer build examples/czech.tsv --out tmp/cs --name cs --prefixes

That list's 22 forms take four entries, such as `mladý/2,3,4`, whose groups are these:

    SFX 2 Y 1
    SFX 2 ý á ý

    SFX 3 N 1
    SFX 3 ý ší ý

    PFX 4 Y 1
    PFX 4 0 ne .

An entry's Y prefix groups combine with its Y ending groups. So this one spells mladý, mladá,
mladší, nemladý and nemladá, but not nemladší. Groups of both kinds count against `--max-groups`. If
prefixes save no entries, the files are those that you'd get without the option. `expand` needs no
option.

There are two limits. Each group also acts alone, so "gemacht" stays whole, since "gemachen" isn't
approved. And if a word's prefixes go with different endings, some of its combined forms stay whole.

Four million forms of 80,000 words, shaped like Czech and with one in 50 missing, take 45 seconds
and 0.9 GB with the option, against 20 seconds and 0.6 GB without. Under a limit of 52 groups, they
take 90 seconds and 0.9 GB.

## Letters
With `--letters`, the groups are named A to Z and then a to z, and not by numbers. The rules file
has no `FLAG num` line, which older checkers don't know.

    tmp/affixer build examples/czech.tsv --out tmp/cs --name cs --prefixes --letters

The entry above is then `mladý/BCD`, and its groups are these:

    SFX B Y 1
    SFX B ý á ý

    SFX C N 1
    SFX C ý ší ý

    PFX D Y 1
    PFX D 0 ne .

There are 52 letters, so the limit is 52 groups, or `--max-groups` if that's lower. The report's row
"allowed" says which. A list that could use more groups still expands exactly, but may take more
entries. `expand` needs no option, and reads letters if the rules file has no `FLAG num` line.

## How it works
1. src/changes.stet derives each form's change of ending, such as y to ies. A change that only one
   word has is irregular, and its form stays whole. A stem that the others can spell is left out.
2. src/bundles.stet gathers the changes that occur together.
3. src/grouping.stet makes groups of the bundles that save the most entries. If there are too few
   groups, bundles share them under conditions such as `[dt]y` (src/sharing.stet).
4. src/assembly.stet gives a word a group only if it's safe, and lists whole whatever is left.

With `--prefixes`, src/prefixing.stet makes rival plans, and the shortest dictionary wins. For
those, src/paradigms.stet finds which prefixes and endings go together, src/kinds.stet gathers them
into Y and N bundles, and src/rationing.stet divides the limit among the kinds.

The search is greedy, so under a tight limit it may miss the best possible choice. Four million
forms, at 50 to a word, take 20 to 30 seconds and up to 1 GB, or about 45 seconds under a limit of
52, as with `--letters`. At 1,000 to a word, with many gaps, they take about four minutes.

## What's proved, and what isn't
**Proved,** for every build that succeeds:
- The list is read to its end, and only blank lines are passed over. The approved spellings are just
  its lines' forms, byte for byte. The labels are just its lines' third fields, without the plain
  spaces around them.
- The dictionary gives exactly the approved spellings, with none added and none lost. So no word has
  groups that would make an unapproved form of it, alone or combined.
- It never has more groups than the limit, counting prefix groups and ending groups together. With
  `--letters` it has 52 at most, so the letters never run out.
- With `--prefixes`, it has fewer entries than it would without, or else is the same dictionary.
- The table of lost labels has a row for every label of the list, and for no other. Each row's
  example is a spelling that had that label.
- Saving the files reported no error, and the whole report was printed, with that table at its end.
- It gives the right number of warnings, going by the base words that it gathered and by whether it
  found the last newline. A build that fails is proved to give none.

The proofs are about the dictionary and the table as the program holds them in memory. They don't
cover how either is written out as text, nor show that a build never crashes.

**Checked on every build,** before anything is saved:
- The text of the two files, read as `expand` would read it, gives back the same dictionary.
- Neither file would overwrite the list.

It's proved that nothing is saved without those checks. The checks themselves are only tested.

**Only tested:**
- Which lists are accepted, and splitting the file into lines.
- Gathering the base words, finding whether the last line has its newline, and what the warnings
  say and in which order. They're compared with a plain model, on drawn lists and cut ones.
- That a build says nothing while it waits for another to finish saving.
- That `--letters` puts letters in the files, and changes nothing else under the same limit. The
  files are compared with numbered ones that the test renames.
- The report's counts and layout, which are compared with the list and the two files.
- That conditions and the files mean to a checker what they mean here. The tests use a separate
  expander and Vim's spelling checker. Hunspell itself hasn't been tried.
- That irregular forms stay whole, and that with groups to spare, there's no entry that the others
  could do without. The tests use a plain model of which forms are regular (src/model.tests).
- That prefixes save anything: with groups to spare, a word whose changes are all regular takes one
  entry, if its prefixes all go with the same endings. This uses the same model.
- How many entries are saved under a tight limit (src/savings.tests, src/prefixing.tests). On small
  drawn lists with one to three groups, the search is compared with the best choice, and the tests
  fail if it saves less than it does today. This is its share of what the best choice saves:

  | The lists | Over all of them | On the worst one |
  |-|-|-|
  | separate classes of words, each with one ending or several | 100% | 100% |
  | overlapping classes, whose words all end alike | 97% to 98% | 57% |
  | overlapping classes with prefixes, whose words all begin and end alike | 98% to 100% | 80% |

- That the files are saved as they were checked, that the list is never overwritten, even through a
  link, and that a crash, a failing disk or a second run never leaves a dictionary beside another
  run's rules.
- That the `expand` command reads the files and prints their spellings correctly, and never mixes
  the files of two builds.
