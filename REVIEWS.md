# Reviews

## 2027-01-09, at ffbbb27
**No bug was found.** Wherever the files were compared with their list, they spelled it exactly.

### What was tried
- Over 50,000 small drawn lists, with and without `--prefixes`, against a separate expander and a
  model of NOTES.md. They had tiny alphabets, accents, emoji, `0 . / \ [ ] ^ :`, gaps, unapproved
  base words, and participles and prefixed words as base words. 12,000 were also built under tight
  limits, and half of those were shuffled, with repeated lines. Vim spelled 3,000 more exactly.
- Lists of one to four million forms, with up to 2,000 to a word, 100 prefixes or a large alphabet.
  The times were in line with README.md's, and the slowest took under five minutes.
- Links, a folder in a file's place, pipes, `expand` piped into `build`, odd names and files cut
  short. Three builds at once, one of them with a kill timer, never made `expand` mix their files.
- Hunspell isn't on the machine, so no one has yet loaded the files in the checker they're meant for.

### For the owner to decide
The documents allow each of these, but they could hurt a user. The worst is first.

1. **A tight limit, as with `--letters`, can make the rules far larger than the list.** This list
   has 1,000 words and 5.8 MB of spellings. It gives 19,145 rules (0.3 MB) by default. With
   `--letters` it gives 1,343,187 rules (26 MB), and the report counts that as 488,927 entries
   saved. A list of 34 MB in Korean script gave 135 MB of rules. Should the search count rules too,
   or should `build` warn?

       import random
       r = random.Random(1)
       for w in range(1000):
           root = ''.join(r.choices('abcdefghijklmnopqrstuvwxyz', k=7))
           for e in range(500):
               if e == 0 or r.random() > .02: print(f'{root}at\t{root}{"o%d" % e if e else "at"}')

2. **A heading, a comment or a wrong separator becomes an approved word, with no warning.** The
   heading `lemma<TAB>form<TAB>tag` approves "form". The lines `# checked 2026` and `cat,cats,N` are
   each approved whole, so a CSV file builds with exit code 0. Should any of these be refused?
3. **Spellings that look alike are kept apart, with no warning.** A form that ends in the invisible
   mark U+200F is accepted, though one that ends in a zero-width space isn't, and the word without
   the mark is then missing. Likewise an é that's two characters doesn't approve the usual é.
4. **Vim loses some words, and can gain one.** It dropped `#tag`, and read `a\/b` as the unapproved
   `a\`. `build` says nothing of such words.
5. **`expand` doesn't notice a .dic file that's cut inside its last line.** With `dog/1` cut to `do`,
   it prints "do" and exits with 0. `build` always ends the file with a newline, so it could tell.

### Smaller things
- An output file that's a link *within* its folder is also left alone, with exit code 3. NOTES.md
  says that only of links that lead out.
- A no-break space after a label counts, so `N;PL` can have two rows that look the same.
- With `--prefixes`, a few lists in 6,000 took one more entry when the limit was raised by one, or
  left a group unused. Under a tight limit, a few others kept a stem that the rest spell in full.
- With `--max-groups 1`, the time grows with the square of the list if each class of words ends in
  two letters of its own. 20,000 such classes took over four minutes, but that needs an alphabet of
  40,000 letters, so it isn't counted as a bug.

## 2027-01-09, a second review, at da915f8
**No bug was found.** Wherever `expand`'s output was compared with its list, it was exact. Vim's
wasn't always, which is the first thing for the owner below.

### What was tried
This review looked where the one above didn't.
- Real words: the 174,754 in Vim's English dictionary, with guessed base words, under 17 limits,
  with and without `--prefixes`. A higher limit never took more entries. Vim spelled the five builds
  that it was given exactly. A separate expander found no needless entry or unused rule in four.
- Made-up languages shaped like Arabic, Swahili, Turkish and German, and lists of up to four million
  forms in which many or most forms are missing. Shuffling large lists, repeating lines and using
  CR LF changed no byte of the files or the report.
- 33,587 characters, each inside a word, in what a rule adds, in what it strips and in a condition.
- UTF-16, lone CRs, wrong columns, a million labels and words of 40,000 letters.
- Odd paths and names, the list as standard input, a limit on file size, closed output, signals,
  and eight builds with different names into one new folder.
- For `expand`: CR LF, byte-order marks, huge numbers, swapped files, and rules cut at every byte.
- Hunspell still isn't on the machine, so it's still untried.

### For the owner to decide
The documents allow each of these, but they could hurt a user. The worst is first.

1. **With many gaps, an entry's line grows so long that Vim misreads it, and accepts unapproved
   words.** This list has only plain letters and digits. By default its entries have lines of up to
   876 bytes, nearly all of it group numbers. Vim's `mkspell` gives no warning, but then lacks 68,573
   of the 420,166 approved spellings, such as `abtkzimo1`, and accepts 555 unapproved ones, such as
   `abtkzimo341`. Only entries with lines of about 500 bytes or more went wrong. `expand` is exact,
   and so is Vim with `--letters`. It isn't counted as a bug, since NOTES.md says that the checker
   is Hunspell and that others can differ. But its list of Vim's differences lacks this one, and
   Vim is the only real checker that's been tried. Should a line's length be limited, or should
   `build` warn?

       import random
       r = random.Random(1)
       for w in range(1000):
           root = ''.join(r.choices('abcdefghijklmnopqrstuvwxyz', k=7))
           for e in range(600):
               if e == 0 or r.random() > .3: print(f'{root}at\t{root}{"o%d" % e if e else "at"}')

2. **A list with the wrong columns builds with exit code 0, and replaces the good files.** The lines
   `cat<TAB>N;SG` and `cats<TAB>N;PL` give a dictionary of just "N;PL" and "N;SG", with "Labels lost
   0". With the form first and the base word second, "cats" is lost. The only sign is the row
   "Unapproved base words", which for one such list was 959,031 against 39,334 spellings. Should
   `build` warn when most base words are unapproved?
3. **A list that's cut inside its last line approves the fragment.** `city<TAB>cit`, with no newline
   after it, approves "cit" with no warning. Should a missing last newline get one?

### Smaller things
- The usual marks of an inflection table are taken as words: `-` for a missing form, and
  `dreamed/dreamt` for two variants, which approves neither.
- README.md gives about four minutes for four million forms at 1,000 to a word. With 5,000 words of
  one class, and one form in five missing, it took six and a half.
- Every row of the report is padded to the longest label. One label of 2,000 letters among 200,000
  made a report of 406 MB from a list of 6 MB.
- Under a tight limit, a few odd words can cost far more entries than they have forms. A list from
  test/czech.awk (5,000 words, 12 slots, no gaps) took 20,690 entries with `--prefixes --max-groups
  4`. With 808 more lines, for 40 words whose root was `x.`, it took 35,373. Roots of one ordinary
  letter didn't do that.
- Memory grows with the square of what a rule strips. Two words that each lose 40,000 letters took
  0.8 GB, but no real list has those.
