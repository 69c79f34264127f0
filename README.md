# affixer

A language academy lists every approved form of every word, but a spelling checker wants a short
dictionary and some shared rules. affixer turns such a list into the two files that the Hunspell
checker reads. They give exactly the approved spellings, with none added and none lost.

These words are used below:
- A **rule** makes one form of a word by changing its ending, as y to ies makes "cities" of "city".
- A **group** is a set of rules that has a name. A checker allows only so many groups.
- An **entry** is one line of the dictionary. It has a word, and the names of any groups that apply.
- A **stem** is a word whose entry has groups, so that the forms which they make need no entries.
- A form is **kept whole** if it has an entry with no groups. That's so for an irregular form, whose
  change no other word has.

## An example
The list is a UTF-8 file. Each line has a base word, an approved form of it and, if you like, a
grammatical label, with tabs between them. Only the forms are approved, so list the base word as a
form too. A word that's alone on its line is its own base and form. These are some of the 29 lines
of examples/english.tsv:

    cat	cat	N;SG
    cat	cats	N;PL
    city	city	N;SG
    city	cities	N;PL
    mouse	mouse	N;SG
    mouse	mice	N;PL
    Paris

In the project's folder, compile the program, and then run its `build` command on that list.

    stet build -o tmp/affixer
    tmp/affixer build examples/english.tsv --out tmp/en --name en

It writes the dictionary to tmp/en/en.dic. The first line counts the entries. "cat" is a stem with
group 2, "sing" has groups 2 and 4, and "mice" is kept whole.

    13
    Paris
    café/2
    cat/2
    city/3
    day/2
    jump/1
    lady/3
    mice
    mouse
    paint/1
    sang
    sing/2,4
    walk/1

It writes the groups to tmp/en/en.aff. Each has a heading, and then a line for each rule, which says
what to strip (0 for nothing), what to add, and how the word has to end (a dot for any way).

    SET UTF-8
    FLAG num

    SFX 1 N 3
    SFX 1 0 ed .
    SFX 1 0 ing .
    SFX 1 0 s .

    SFX 2 N 1
    SFX 2 0 s .

    SFX 3 N 1
    SFX 3 y ies y

    SFX 4 N 1
    SFX 4 0 ing .

It then prints a report. The files hold only spellings, so every label is lost, and the report names
each one.

    Approved spellings         29
    Entries                    13
      stems with groups         9
      kept whole                4
    Entries saved              16
    Groups                      4
      allowed              65,000
    Rules                       6
    Unapproved base words       0
    Labels lost                 6

    Lost label  Spellings  Example
    N;PL                6  cafés
    N;SG                6  café
    V;3;SG              4  jumps
    V;NFIN              4  jump
    V;PST               4  jumped
    V;PTCP              4  jumping

To check the files, the `expand` command prints every spelling that they give, which here is the
list's 29 forms. It needs no options, however the files were built.

    tmp/affixer expand tmp/en/en.aff tmp/en/en.dic

The exit code is 1 for a mistake in an input file, such as a word that begins or ends with a space.
It's 2 for a wrong option or a file that can't be read, and 3 if the output couldn't be written.

## Options
`--out` names the folder for the two files, and `--name` their name, which is "words" by default.

**`--max-groups`** is your checker's limit on groups, and is Hunspell's 65,000 by default. A list
that could use more groups still expands exactly, but may take more entries or more rules.

**`--prefixes`** also makes rules that change a word's beginning, as in bád to bhád.

    tmp/affixer build examples/czech.tsv --out tmp/cs --name cs --prefixes

That list's 22 forms take four entries, such as `mladý/2,3,4`, whose groups are these:

    SFX 2 Y 1
    SFX 2 ý á ý

    SFX 3 N 1
    SFX 3 ý ší ý

    PFX 4 Y 1
    PFX 4 0 ne .

An entry's prefix groups (PFX) combine with its ending groups (SFX) where both are marked Y. So this
one spells mladý, mladá, mladší, nemladý and nemladá, but not nemladší. Groups of both kinds count
against `--max-groups`. If prefixes save no entries, the files are those that you'd get without the
option.

**`--letters`** names the groups A to Z and then a to z, and not by numbers, so the entry above
becomes `mladý/BCD`. The rules file then has no `FLAG num` line, which older checkers don't know.
There are 52 letters, so the limit is 52 groups, or `--max-groups` if that's lower. The report's row
"allowed" says which.

## Warnings
A build that succeeds may still not be fit to ship. Each warning is one line on standard error that
begins `affixer: warning: `, and changes neither the files, the report nor the exit code. A build
gives every one that applies, in this order, and a build that fails gives none.

1. **A file has a line of 500 bytes or more,** not counting the newline. Vim would misread it, and
   could lose words or accept unapproved ones. Each file gets one warning, the rules first, which
   names its first such line.
2. **More than a quarter of the list's different base words are unapproved.** Its columns may be in
   the wrong order, or the base words may be missing.
3. **The list's last line isn't blank, and has no newline after it.** The list may be cut short. The
   line is still used, since some editors save that way.
4. **The report's "Rules" is more than its "Entries saved".** The search counts only entries, so the
   rules may be far larger than the list. More groups may need fewer rules.

## Limits
- **Hunspell itself hasn't been tried.** The only real checker that has read the files is Vim's, and
  it misreads a few words. It drops a word that begins with `#`, misreads one with a slash in it,
  and takes `*` or `~` in a rule's condition for a pattern. Those get no warning.
- **A list of bare words gets no rules,** since base words aren't guessed. Each form has to be on a
  line with its base word.
- **Whatever stands in a word's place is taken as a word,** with no warning. That goes for `-` for a
  missing form, and for `dreamed/dreamt`, which approves neither of the two. It also goes for a
  heading, a comment or a line with commas in place of tabs.
- **Spellings aren't normalized,** so an é that's one character differs from one that's two.
- **A file that's cut short may look whole.** `build` doesn't notice a list that's cut between two
  lines, and `expand` doesn't notice a dictionary that's cut inside its last line.
- **`expand` reads only the part of Hunspell's format that `build` writes.**
- **Prefixes can't save every form.** Each group also acts alone, so "gemacht" stays whole, since
  "gemachen" isn't approved. And if a word's prefixes go with different endings, some of its
  combined forms stay whole.
- **The search is greedy,** so under a tight limit it may miss the best possible choice of groups.
- **A large list takes time.** Four million forms, at 50 to a word, need up to 1 GB and 15 to 30
  seconds. They take up to 45 seconds with either `--prefixes` or a limit of 52 groups, and up to 90
  with both. At 1,000 forms to a word, with many missing, they take four to seven minutes.

## What's proved, and what isn't
The Stet compiler proves some of the program's promises for every possible list, and tests try the
others on many lists. `stet prove` checks the proofs, and `stet test --scripts` runs the tests.

**These are proved,** for every build that succeeds:
- The list is read to its end, and only blank lines are passed over. The approved spellings are just
  its lines' forms, byte for byte. The labels are just its lines' third fields, without the plain
  spaces around them.
- The dictionary gives exactly the approved spellings, with none added and none lost. So no word has
  groups that would make an unapproved form of it, alone or combined.
- It never has more groups than the limit, counting prefix groups and ending groups together. With
  `--letters` it has 52 at most, so the letters never run out.
- With `--prefixes`, it has fewer entries than it would without, or else is the same dictionary.
- The table of lost labels has a row for every label of the list, and for no other. Each row's
  example is a spelling that had that label.
- Saving the files reported no error, and the whole report was printed, with that table at its end.
- The build gives the right number of warnings, going by the base words that it gathered and by
  whether it found the last newline. A build that fails is proved to give none.

The proofs are about the dictionary and the table as the program holds them in memory. They don't
cover how either is written out as text, nor show that a build never crashes.

**These are checked on every build,** before anything is saved:
- The text of the two files, read as `expand` would read it, gives back the same dictionary.
- Neither file would overwrite the list.

It's proved that nothing is saved without those checks. The checks themselves are only tested.

**These are only tested:**
- The list is split into the right lines, and a bad list is refused.
- The base words are gathered correctly, a missing last newline is found, and the warnings have the
  right words and order. They're compared with a plain model, on random lists and cut ones.
- The report has the right counts and layout. They're compared with the list and the two files.
- The files mean to a checker what they mean here. The tests use a separate expander, and Vim.
- `--letters` puts letters in the files, and changes nothing else under the same limit.
- Irregular forms stay whole, and with groups to spare, there's no entry that the others could do
  without. The tests use a plain model of which forms are regular (src/model.tests).
- With `--prefixes` and groups to spare, a word whose changes are all regular takes one entry, if
  its prefixes all go with the same endings, be that all, some or none.
- The files are saved as they were checked, and the list is never overwritten, even through a link.
  A crash, a failing disk or a second run never leaves a dictionary beside another run's rules, and
  a build says nothing while it waits for another to finish saving.
- `expand` reads the files and prints their spellings correctly, and never mixes two builds' files.
- The search saves many entries under a tight limit. On small random lists with one to three groups,
  it's compared with the best choice, and the tests fail if it saves less than it does today
  (src/savings.tests, src/prefixing.tests). This is its share of what the best choice saves:

  | The lists | Over all of them | On the worst one |
  |-|-|-|
  | separate classes of words, each with one ending or several | 100% | 100% |
  | overlapping classes, whose words all end alike | 97% to 98% | 57% |
  | overlapping classes with prefixes, whose words all begin and end alike | 98% to 100% | 80% |

## How it works
src/build_command.stet has the steps of a build, and src/remodel.stet those of the search:
1. src/changes.stet derives each form's change of ending, such as y to ies. A stem that the others
   can spell is left out.
2. src/grid.stet lays out the stems against their changes, and src/bundles.stet gathers the changes
   that occur together into bundles.
3. src/grouping.stet makes groups of the bundles that save the most entries. If there are too few
   groups, bundles share them under conditions such as `[dt]y` (src/sharing.stet).
4. src/assembly.stet gives a word a group only if it's safe, and keeps whole whatever is left.

With `--prefixes`, src/prefixing.stet makes rival plans, and the shortest dictionary wins. For
those, src/paradigms.stet finds which prefixes and endings go together, src/kinds.stet gathers them
into Y and N bundles, and src/rationing.stet divides the limit among the kinds.

A module's tests are in the .tests file beside it, and the scripts in test/ try the built program.
NOTES.md has the rules that must always hold, and the finer ones that this page leaves out.
