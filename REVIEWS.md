# Reviews

## 2027-01-09, at ffbbb27
**No bug was found.** Wherever the files were compared with their list, they spelled it exactly.

### What was tried
- Over 50,000 small drawn lists, with and without `--prefixes`, against a separate expander and a
  model of NOTES.md. They had tiny alphabets, accents, emoji, `0 . / \ [ ] ^ :`, gaps, unapproved
  base words, and participles and prefixed words as base words. 12,000 were also built under tight
  limits, and half of those were shuffled, with repeated lines. Vim spelled 3,000 more exactly.
- Lists of one to four million forms, with up to 2,000 to a word, 100 prefixes or a large alphabet.
  The times were in line with README.md's, and the slowest took under five minutes.
- Links, a folder in a file's place, pipes, `expand` piped into `build`, odd names and files cut
  short. Three builds at once, one of them with a kill timer, never made `expand` mix their files.
- Hunspell isn't on the machine, so no one has yet loaded the files in the checker they're meant for.

### For the owner to decide
The documents allow each of these, but they could hurt a user. The worst is first.

1. **A tight limit, as with `--letters`, can make the rules far larger than the list.** This list
   has 1,000 words and 5.8 MB of spellings. It gives 19,145 rules (0.3 MB) by default. With
   `--letters` it gives 1,343,187 rules (26 MB), and the report counts that as 488,927 entries
   saved. A list of 34 MB in Korean script gave 135 MB of rules. Should the search count rules too,
   or should `build` warn?

       import random
       r = random.Random(1)
       for w in range(1000):
           root = ''.join(r.choices('abcdefghijklmnopqrstuvwxyz', k=7))
           for e in range(500):
               if e == 0 or r.random() > .02: print(f'{root}at\t{root}{"o%d" % e if e else "at"}')

2. **A heading, a comment or a wrong separator becomes an approved word, with no warning.** The
   heading `lemma<TAB>form<TAB>tag` approves "form". The lines `# checked 2026` and `cat,cats,N` are
   each approved whole, so a CSV file builds with exit code 0. Should any of these be refused?
3. **Spellings that look alike are kept apart, with no warning.** A form that ends in the invisible
   mark U+200F is accepted, though one that ends in a zero-width space isn't, and the word without
   the mark is then missing. Likewise an é that's two characters doesn't approve the usual é.
4. **Vim loses some words, and can gain one.** It dropped `#tag`, and read `a\/b` as the unapproved
   `a\`. `build` says nothing of such words.
5. **`expand` doesn't notice a .dic file that's cut inside its last line.** With `dog/1` cut to `do`,
   it prints "do" and exits with 0. `build` always ends the file with a newline, so it could tell.

### Smaller things
- An output file that's a link *within* its folder is also left alone, with exit code 3. NOTES.md
  says that only of links that lead out.
- A no-break space after a label counts, so `N;PL` can have two rows that look the same.
- With `--prefixes`, a few lists in 6,000 took one more entry when the limit was raised by one, or
  left a group unused. Under a tight limit, a few others kept a stem that the rest spell in full.
- With `--max-groups 1`, the time grows with the square of the list if each class of words ends in
  two letters of its own. 20,000 such classes took over four minutes, but that needs an alphabet of
  40,000 letters, so it isn't counted as a bug.
