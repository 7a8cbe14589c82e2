# Reviews

## 2027-01-08, at a36baee

Two bugs, both in ordinary wording that looks like a length or a reference. None in `--previous`.

### Tried
- About 100 odd clues, `See` lines and heading lines, through `check` and `blank`.
- About 1,500 generated puzzles with blocks, bars, links and references, against a separate model of
  numbering and regridding. Each also got a previous solution, which matched `solution`'s grid.
- 8,000 files of jumbled numbers, marks and words, through `regrid`. None crashed or hung.
- OLD missing, empty, not UTF-8, unfilled, a folder, a link, a pipe, today's file, and in `save`'s way.
- Four `save`s at once, 200 times, and killed in half of them. The pages were never mixed.
- 500 by 500 grids, with 1,000 and 114,000 clues. Each run took under two seconds.

### Bugs
Both use this file, with its last line as given. NEW's rows are written here with `/` between them.

    Grid:
    CAT
    O#O
    WET
    Across:
    1 Pet (3)
    3 Damp (3)
    Down:
    1 Milker (3)
    2 …

**1. `regrid` rewrites a time of day, and doesn't say so.** The line is `2 Child up at 3a.m. (3)`.
- Right: the time stays `3a.m.`, or at least there's a "check 3 by eye". It names no entry. NOTES.md
  takes "Seat 12A" for a reference because it could be one, but "3a.m." couldn't.
- With NEW `CAT/OXO/WET`, it printed `3 Child up at 5a.m. (3)`, with no message about that line.
- With NEW `COW/A#E/TOT`, it printed `3 Child up at 2-Down.m. (3)`, with no message, and exited with 0.
- `check` also refuses a sound clue that says `6a.m.`, as referring to 6 across.

**2. "(3-Across, in other words)" is taken for a length of 3.** Remove the file's lengths, and make the
line `2 Soaked (3-Across, in other words) child with a 1-Across`.
- Right: the puzzle passes (NOTES.md, rule 11), the clue is printed whole, and `regrid` renumbers both
  references (rule 12). The 3 is an entry's number, and the clue states no length.
- `check` gave four false corrections: that each other clue "states no length, though others do", and
  that this one's answer is given as "child with a 1-Across".
- `blank` cut the clue short, to `2 Soaked (3-Across, in other words)`.
- With NEW `COW/A#E/TOT`, `regrid` printed `3 Soaked (2-Down, in other words) child with a 1-Across`.
  That 1-Across was CAT and is now COW, and it wasn't listed to check by eye.
- With the lengths left in, `2 Soaked child (3-Across, in other words)` passes, though it has no length.

### For the owner to decide
README.md or NOTES.md allows each of these, but each could reach print or stop the desk. Today's puzzle
is examples/blocked.txt, unless another is given.
- **A close draft of today's grid is printed as the previous solution.** Make OLD today's file, with
  MIGHT for its top row and SIDES for its bottom one. `blank` exits with 0, and prints 19 of today's 21
  letters in their squares, under today's own title. Only two of the six entries are shared.
- **OLD's title may be today's answer.** `Previous solution: NIGHT GUARD` is printed. So is today's
  `Title: TRADE`, and `Note: 4 across is` followed by `Note: trade`.
- **An unrelated OLD is refused while today's grid is nearly empty.** If today's is `N??/???`, or
  `TRADE/?#?#?/?????`, then `--previous examples/blocked.txt` exits with 2, and no page is made.
- **"1 across and down" is read as 1 across alone.** `4 Like 5 across and down (5)` passes with no
  5 down. If the down entry is lost, `regrid` writes no `[lost]` and lists nothing to check by eye. If
  both turn, it writes `1-Down and down`, and exits with 0.
- **Other references to a missing entry pass:** `Neither 9- nor 3-Down`, `9- to 3-Down`, `See also 9`,
  `(see 9 above)`, and `9-Down` with an invisible soft hyphen in it.
- **A length may contradict itself.** `4 Buy (6) (5)` and `4 Buy (2,3, three words)` both pass.
- **Small slips:** `(5, hyph.)`, `(5, abbr.)` and `(5, one word)` are reported as no length at all. An
  empty `Setter:` passes, and prints "Set by".

## 2027-01-08, a second review, at 57929ba

Four more bugs. The code is the same as above, and this looked where that review didn't.

### Tried
- Everyday numbers after "see" or beside a reference, and references to a linked answer, through
  `check` and `regrid`.
- About 25 forms of length and written answer, with initials, apostrophes and other alphabets. A dozen
  ways to write a clue's number, and 15 ways to disguise an answer in capitals.
- Both sound examples cut short at every character. They pass only once the last length is whole.
- CRLF, CR, a byte order mark, tabs, no-break spaces, a file twice over, and `blank` piped into `check`.
- Regridding both to their own grids, which changed nothing, and turning them and turning them back.
- `save` with links, a private page, a folder in a page's place and a failing write, and printing to a
  full disk. Each failure exited with 3.
- A 500 by 500 grid with 20 notes, where `blank` took 7 s, against 1 s with none. Clues of over 100 KB,
  of which only one was slow: 20,000 references and an answer in capitals took 23 s. No desk has those.

### Bugs
The first and third use the CAT file of the review above, with its last line as given.

**1. `regrid` rewrites "see 3-D films", and doesn't say so.** The line is
`2 Child keen to see 3-D films (3)`.
- Right: the wording stays, with a "check 3 by eye". It names no entry, and README.md says that even
  "see 12 for details" isn't read. NOTES.md keeps the hyphen of "see 5-letter words", but no owner
  would want its number changed.
- With NEW `COW/A#E/TOT`, it printed `3 Child keen to see 2-D films (3)`, with no message, and exited
  with 0. The same goes for `see 3-toed sloths` and `see 3" nails`.
- `check` refuses the sound `2 Child keen to see 18-wheelers (3)`, as referring to 18 down, and `regrid`
  makes it `see [lost]-wheelers`. So too with `see 747's` and `see 1960's films`.

**2. A reference to a linked answer in the other list is left naming the wrong word.** This file passes:

    Grid:
    CAT
    O#O
    WET
    Across:
    1 Pet (3)
    3 Like a newborn 1/2-Down (3)
    Down:
    1/2 Calf (3,3)
    2 See 1

- Right: `1/2-Down` is COW TOT, and follows it (rule 12). README.md puts a bare number in the clue's own
  list, but here the Down list has a clue numbered `1/2`, and no clue links 1 across with 2 down.
- With NEW `CAT/###/C#T/O#O/WET`, that clue became `2/3 Calf (3,3)`, but the reference became
  `1/3-Down`, with no message, and exit 0. The new grid has no 1 down.
- With NEW `CUT/O#O/WET`, it became `[lost]/2-Down`, though neither of its entries changed.
- `check` refuses the sound `1 Pet smaller than 1/2-Down (3)`, with "the clue refers to itself".
- `1,2 down` does all the same things.

**3. A number just before a list of references is taken for one of them.** The line is
`2 In 1969, 1- and 3-Across starred one (3)`.
- Right: it passes (rule 11), and `regrid` leaves the year alone.
- `check` said "the clue refers to 1969 across", and `regrid` made it `In [lost], 1- and …`.
  `Catch-22 or 1-Across` is refused too, and becomes `Catch-[lost]`.
- With NEW `COW/A#E/TOT`, `2 Omega-3 and 1-Across fan (3)` became `3 Omega-2 and 1-Down fan (3)`, with
  no message, and exit 0. NOTES.md says that a number in something like `B-52` isn't a reference.

**4. A count of words is added to the length, so a wrong length passes.** In examples/blocked.txt, make
the first clue `1,2 Sentry after dark (8, 2 four-letter words)`.
- Right: "the clue says 8 letters, but the grid has 5 + 5 = 10" (SPEC.md, and rule 4), which is what
  `(8, two four-letter words)` gets.
- `check` printed "No corrections.", and exited with 0.
- The sound `(10, 2 five-letter words)` and `(10, 2 5-letter words)` are refused, as saying 12 letters.

### For the owner to decide
- **`save` makes a private solution readable again.** After `chmod 600 solution.txt`, the next `save`
  leaves it at 644. If blank.txt is a link, the link is replaced, and the file that it led to keeps what
  it had. Both exit with 0.
- **A `save` that can't write leaves no pages at all.** It exits with 3, and the last three are gone.
- **A direction after a clue's number is often taken for wording.** In the CAT file, `2 dn. (3) = TOT`
  passes with no clue, and so does `2 down See 1 (3)`, which leads nowhere. When its entry turns,
  `2 Down. Child (3)` becomes `3 Down. Child (3)` in the Across list, with exit 0.
- **A year before 1500 is a length.** In a puzzle with no lengths, `2 Child crowned (1216) in Gloucester`
  is cut short after the year by `blank`. Such a year also gets every other clue a false correction.
- **Some usual lengths are refused:** `(1,1,5) = T.S. ELIOT`, `(4,1,4) = COUP D'ETAT` and
  `(2-3,6) = ON/OFF SWITCH`. Yet `(5 and 3 letters)` passes for five squares.
- **An apostrophe other than `'s` hides an answer in capitals.** In examples/blocked.txt, a clue for
  5 across that says `TRADE'd` or `d'TRADE` passes and is printed.

## 2027-01-08, since those reviews

These are fixed: the first review's bug 1, its close draft and `(5, one word)`, and the second's bugs 1,
2 and 4. The owner chose to leave the other two bugs, and `see 3" nails`, to a backslash, which README.md
describes.
