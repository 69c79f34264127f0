# Notes

## Open questions
- **What does the academy's list look like?** The spec doesn't say. We take lines of base word, form
  and label, with tabs between them, as UniMorph has them. Base words aren't guessed, so a plain
  list of words gives a dictionary with no rules. There are no headings or comments, so a first line
  of "lemma", "form" and "label" approves the word "form".
- **Is a base word approved just by being one?** We say no, since it may be a bare root. Only the
  forms are approved.
- **Which checker?** We write Hunspell's .aff and .dic files, and the user gives the limit on groups.
  Other readers of those files can differ. Vim drops a word that begins with `#`, misreads one with
  `\/` in it, and takes `*` or `~` in a condition for a pattern, which can admit
  unapproved forms. If Vim has to be served, such words could be refused or kept whole.
- **Should the checker itself be strict about capitals?** We take "exactly" to be about the
  expansion, so Hunspell still accepts "Cat" for "cat", and two approved words joined by a hyphen.
  Its KEEPCASE and BREAK settings could stop that, but it would then flag a sentence's first word.
- **How long may a word be?** We set no limit, though a checker has one. Two words that strip the
  same 100,000 letters take 5 GB to build. The alternative is to refuse what the checker can't check.
- **Should any labels survive?** We say no: the files hold only spellings, so every label is lost,
  and reported. Hunspell can hold labels, but older readers of these files take them for spelling.
- **Does "save the most entries" ask for the best possible choice?** We say no, since that's NP-hard,
  and search greedily. Where classes of words have some changes in common, a tight limit can still
  cost more entries than it has to. README.md says how many.
- **Do rules cost anything?** We say no, since the spec only counts entries. So under a tight limit,
  classes are split among the groups by their words' endings whenever that saves an entry. On one
  list of a million forms, with 52 groups, that took the entries from 36,000 to 29,000, but the rules
  from 180,000 to 560,000. The alternative is to split only if the two files get shorter in all.

## Rules that must always hold
1. The output never spells a word that the academy hasn't approved, not even one that differs by an
   accent or a capital.
2. No approved spelling goes missing.
3. A word gets a group only if every form that the group makes of it is approved.
4. There are never more groups than the checker's limit.
5. An irregular form stays whole: no change of ending is made up for one word alone.
6. No grammatical label is lost without my being told.
7. A run that fails or is cut off never harms my list, and never leaves one run's rules beside
   another run's dictionary.

## Other rules
- Spellings aren't normalized, so an é that's one character differs from one that's two.
- The order of the list's lines, repeated lines and blank lines make no difference.
- If a base word isn't approved, the form that begins most like it is the stem, and of several the
  shortest. The report counts such words.
- A base word has no entry if other stems give it and all of its forms, as a verb may a participle.
  Under a tight limit, the search is tried with and without such words, and the better plan is kept.
- A rule never strips a whole word, and there are no prefix rules, so "went" and "gemacht" stay whole.
- A form also stays whole if no rule could spell its change: the ending is just "0" or has a space
  or a slash, or what's stripped has one of `[ ] . ^ \`. A word that ends in `\` gets no groups.
- A condition looks at the longest ending that its bundle strips, and at most two letters before it.
- A list is refused, at its first bad line, for a fourth field, or for a word that's empty, has a
  control character, or that Hunspell would take for a note ("a po:b"). So is a list with no words,
  or with a control character inside a label.
- It's also refused if a word begins or ends with any kind of space, even a no-break or zero-width
  one, or with a byte-order mark that isn't the start of the file. Joiners and non-joiners are fine.
- The whole third field is one label, so "N;PL" isn't split. Spaces around it don't count. The
  report leaves out invisible direction marks, and shows direction overrides as �.
- `build` replaces earlier output. If it's stopped or the disk fails just as it does so, the .dic
  file may be missing, and .draft files may be left. Running it again mends both.
- If an output file is a link that leads out of its folder, `build` leaves it, and exits with 3.
- If a build replaces the files while `expand` is reading them, `expand` prints nothing and exits
  with 2.
