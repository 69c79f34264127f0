# Notes

## Open questions
- **What does the academy's list look like?** The spec doesn't say. We take lines of base word, form
  and label, with tabs between them, as UniMorph has them. Base words aren't guessed, so a plain
  list of words gives a dictionary with no rules.
- **Is a base word approved just by being one?** We say no, since it may be a bare root. Only the
  forms are approved.
- **Which checker?** We write Hunspell's .aff and .dic files, and the user gives the limit on groups.
- **Should any labels survive?** We say no: the files hold only spellings, so every label is lost,
  and reported. Hunspell can hold labels, but older readers of these files take them for spelling.

## Rules that must always hold
1. The output never spells a word that the academy hasn't approved, not even one that differs by an
   accent or a capital.
2. No approved spelling goes missing.
3. A word gets a group only if every form that the group makes of it is approved.
4. There are never more groups than the checker's limit.
5. An irregular form stays whole: no change of ending is made up for one word alone.
6. No grammatical label is lost without my being told.
7. A run that fails or is cut off never harms my list, and never leaves one run's rules beside
   another run's dictionary.
