# Notes

## Rules that must always hold
1. An entry is a run of two or more white squares that ends only at a black square, a bar or the
   edge, and no such run is missed.
2. Numbers follow reading order with no gaps, and a square that starts two entries gets one number.
3. A puzzle never passes while an entry has no clue, or a clue is for an entry that isn't there.
4. A puzzle never passes while a stated length is wrong. A linked answer's length is that of all its
   entries together, and a count of words is never added to a length.
5. A puzzle never passes while a clue or a note refers to an entry that isn't there, or has a `[lost]`
   that no backslash hides.
6. A puzzle never passes while one of its clues is withheld.
7. A puzzle that breaks none of the rules here or in README.md passes.
8. The blank puzzle never reveals a solution letter. No real clue on it spells out an answer in
   capitals, unless a backslash allows it.
9. The solution matches the blank puzzle: the same squares, bars and numbers, with the setter's
   letters.
10. The previous solution only adds to the end of the blank puzzle, and has OLD's squares, bars, numbers
    and letters. It never has more than half of today's filled letters in their squares.
11. When `regrid`'s output is read again, each kept clue is for the same words as before. Each
    reference, to an entry or to a linked answer, names the same words as before or says `[lost]`.
12. A 500 by 500 grid with 250,000 clues takes a few seconds at most, even to regrid.

## Other rules that a user would notice

### The grid and the lists
- Symmetry, unchecked letters and repeated answers aren't checked.
- A bar on the edge or beside a black square means nothing, and isn't drawn.
- A line in a list that isn't a clue is left out of the blank puzzle.
- The blank puzzle prints the clues as they were written, wrong numbers included. A run of spaces
  becomes one, no space is added, and control characters become U+FFFD.
- Corrections come in this order: the grid's, each line's, and then the entries that have no clue.

### Linked answers and `See` lines
- A linked answer's words may break anywhere, and not only where its entries end.
- A later part of a linked answer is covered without a `See` line.
- A `See` line has "See" and some entries, with no other word but "and" or "or", and "clue" or "clues"
  straight after the "See". It may have any marks but `?` and `!`, which make it a real clue. It may
  be for several entries, as in `5,7 See 1`.
- A `See` line's first number is where it leads, and the others only have to be in the grid.
- If a `See` line leads to a clue that only names its entry, as "With 5-Down, …" does, a length in that
  clue is for the clue's own entry, and the `See` line has to state one too.

### References
- A clue may refer to a later part of its own answer.
- References are checked in a `Note:`, but not in a setter's name.
- A number isn't a reference if it begins with 0, or is part of something like `B12`, `B-52`, `£5`,
  `2-1`, `2.5`, `1,000` or `50%`.
- `2D` and `3D` are references after "see" or before "'s". Any other, such as `12A` or `4D`, needs
  neither, so "Seat 12A" needs a backslash.
- The rule that spares "3a.m." doesn't apply to a clue's own numbers, so a line that begins `1a.Pet` is
  a clue for 1 across.
- The numbers after "see" have to end their phrase, so neither number in "see 2 or 3-toed sloths" is a
  reference, just as in "see 2 or 3 sloths".
- Joined numbers name a linked answer only if each is read as a reference anyway. So "1/2 pint" names
  nothing, and "Like 1-Down/2" names just 1 down.
- "1/2 and 3 down" is read like "1/2 down and 3 down". The 2 has to be down, but the 1 may be across if
  the clue 1/2 says so.
- `[lost]` counts only in small letters and with no spaces, anywhere in a note or on a clue's line, even
  in its answer. A line's first one is reported, in its place among the references that aren't in the
  grid.

### Lengths and written answers
- A clue's length is its last one in parentheses, or failing that, in square brackets. A number from
  1500 to 2099 is a year, and not a length.
- A written answer may differ from the grid in case and punctuation, and may have accents that the
  grid leaves off. If it has several words, their sizes have to be the stated ones, but a hyphen and a
  space count alike. A total with a note, as in `(7, two words)`, leaves their sizes open.
- A number that leads into "words" with no other count between is their count, whatever describes them.
  So `(8,2 four-letter words)` says 8 letters, `(8,2 in two words)` says 10, and `(2 Latin words)` isn't
  a length. If the description has a comma, the count has to follow a comma or a semicolon and a space,
  as in `(8, 2 short, common words)`, and it isn't compared with the answer. Otherwise a written answer
  that has any breaks has to have as many words as the note's first count, and each hyphen may count as
  a break or not. That count is digits or "two" to "ten" before "words" or "wds", or else "one word" or
  "1 word" after a comma. The number in "five-letter" or "2 down" isn't one.

### Answers that are given away
- A clue spells out its answer if the whole answer is one of its words, or several in a row, with or
  without `'s`. Its wording is then printed as `[withheld]`. An answer inside other words is fair, but
  `[lost]` spells out LOST. While one of its entries is missing or has a `?`, only the written answer is
  looked for.
- A clue also spells out its answer if it has all of its own entries, followed by those that it only
  names and whose `See` lines lead to it, each once, in the order named. Only that clue is searched for
  them together.
- The answers that no clue may have in capitals are what the grid has for each entry and each linked
  answer. One that's all digits is fair.
- The correction for giving away an entry names just one: the first that the clue refers to and has in
  capitals, alone or with its linked answer. Failing that, there's none if the clue spells out its own
  answer. Otherwise it's the first of the clue's own entries that's in capitals, or else the
  lowest-numbered answer that's given away, across before down. A whole linked answer goes by its first
  entry.
- A direction among a clue's numbers isn't searched for answers, so `1,2 DOWN: Sentry` is printed even
  if DOWN is one.
- A note in a length, as in `(7, two words)`, is checked like wording. A withheld clue loses such a
  length, and keeps a plain one.
- A heading line gives an answer away if it spells it out and also has the entry's number, or if it's
  a `Note:` that puts it in capitals. It's printed as `[withheld]` in the blank puzzle, and in full
  in the solution.
- In a title, and no other line, digits that commas group in thousands, as in `No. 29,001`, are one
  number, even to `regrid` or a backslash.

### `save` and `--previous`
- `save` refuses to replace FILE or OLD, or a copy of either, and leaves the folder alone if either
  can't be used. If it's interrupted, some pages may be missing, and corrections.txt is always the
  last to appear.
- If OLD's title would be withheld as today's, the caption is just `Previous solution`. That isn't a
  correction.
- OLD's grid is printed even if it has no entries, or a white square that's in none. If FILE and OLD
  both can't be used, the message is about FILE.

### `regrid`
- When it writes a reference in full or as `[lost]`, it keeps an `'s`, but not a plural or a hanging
  hyphen. A hyphen straight after a number with no direction hangs, unless it leads into another hyphen,
  a backslash, or a word other than "and", "or", "to" or "through". So the one in "see 5--a pet" stays.
- It adds a backslash or a space where a line would otherwise be misread. A number that would turn into
  a reference gets a backslash, as in `see \5 [lost]`, and so do brackets that would turn into a length.
  A word that would run into a direction gets a space, and so does a reference that would turn into
  something like `B-52`.
- A lost reference in a length's note becomes `[lost]`, even where the length then isn't read as one, as
  in `[7, two words, like [lost]]`. Until that's mended, an answer that follows with no `=` is taken
  for wording, so the clue is withheld.
- It drops a `See` line if any dropped line was listed under the entry that it leads to, even another
  `See` line.
- When a clue moves to the other list, its first number is written in full if its direction would
  otherwise be read as wording, or its wording as a direction. So `1 Across: Pet` becomes `1-Down: Pet`.
- Its messages are in the order of FILE's lines, and a line's numbers to check are in rising order. Any
  run of digits that isn't read as a reference counts, even in `B12`, `2-1` or `007`.
- It leaves out NEW's blank lines. Outside the grid, it joins a letter and its accent into one
  character, as the pages do.
- If several of FILE's clues can't be used, it names the first.
