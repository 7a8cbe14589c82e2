# Reviews

## 2027-01-08, at a36baee

Two bugs, both in ordinary wording that looks like a length or a reference. None in `--previous`.

### Tried
- About 100 odd clues, `See` lines and heading lines, through `check` and `blank`.
- About 1,500 generated puzzles with blocks, bars, links and references, against a separate model of
  numbering and regridding. Each also got a previous solution, which matched `solution`'s grid.
- 8,000 files of jumbled numbers, marks and words, through `regrid`. None crashed or hung.
- OLD missing, empty, not UTF-8, unfilled, a folder, a link, a pipe, today's file, and in `save`'s way.
- Four `save`s at once, 200 times, and killed in half of them. The pages were never mixed.
- 500 by 500 grids, with 1,000 and 114,000 clues. Each run took under two seconds.

### Bugs
Both use this file, with its last line as given. NEW's rows are written here with `/` between them.

    Grid:
    CAT
    O#O
    WET
    Across:
    1 Pet (3)
    3 Damp (3)
    Down:
    1 Milker (3)
    2 …

**1. `regrid` rewrites a time of day, and doesn't say so.** The line is `2 Child up at 3a.m. (3)`.
- Right: the time stays `3a.m.`, or at least there's a "check 3 by eye". It names no entry. NOTES.md
  takes "Seat 12A" for a reference because it could be one, but "3a.m." couldn't.
- With NEW `CAT/OXO/WET`, it printed `3 Child up at 5a.m. (3)`, with no message about that line.
- With NEW `COW/A#E/TOT`, it printed `3 Child up at 2-Down.m. (3)`, with no message, and exited with 0.
- `check` also refuses a sound clue that says `6a.m.`, as referring to 6 across.

**2. "(3-Across, in other words)" is taken for a length of 3.** Remove the file's lengths, and make the
line `2 Soaked (3-Across, in other words) child with a 1-Across`.
- Right: the puzzle passes (NOTES.md, rule 11), the clue is printed whole, and `regrid` renumbers both
  references (rule 12). The 3 is an entry's number, and the clue states no length.
- `check` gave four false corrections: that each other clue "states no length, though others do", and
  that this one's answer is given as "child with a 1-Across".
- `blank` cut the clue short, to `2 Soaked (3-Across, in other words)`.
- With NEW `COW/A#E/TOT`, `regrid` printed `3 Soaked (2-Down, in other words) child with a 1-Across`.
  That 1-Across was CAT and is now COW, and it wasn't listed to check by eye.
- With the lengths left in, `2 Soaked child (3-Across, in other words)` passes, though it has no length.

### For the owner to decide
README.md or NOTES.md allows each of these, but each could reach print or stop the desk. Today's puzzle
is examples/blocked.txt, unless another is given.
- **A close draft of today's grid is printed as the previous solution.** Make OLD today's file, with
  MIGHT for its top row and SIDES for its bottom one. `blank` exits with 0, and prints 19 of today's 21
  letters in their squares, under today's own title. Only two of the six entries are shared.
- **OLD's title may be today's answer.** `Previous solution: NIGHT GUARD` is printed. So is today's
  `Title: TRADE`, and `Note: 4 across is` followed by `Note: trade`.
- **An unrelated OLD is refused while today's grid is nearly empty.** If today's is `N??/???`, or
  `TRADE/?#?#?/?????`, then `--previous examples/blocked.txt` exits with 2, and no page is made.
- **"1 across and down" is read as 1 across alone.** `4 Like 5 across and down (5)` passes with no
  5 down. If the down entry is lost, `regrid` writes no `[lost]` and lists nothing to check by eye. If
  both turn, it writes `1-Down and down`, and exits with 0.
- **Other references to a missing entry pass:** `Neither 9- nor 3-Down`, `9- to 3-Down`, `See also 9`,
  `(see 9 above)`, and `9-Down` with an invisible soft hyphen in it.
- **A length may contradict itself.** `4 Buy (6) (5)` and `4 Buy (2,3, three words)` both pass.
- **Small slips:** `(5, hyph.)`, `(5, abbr.)` and `(5, one word)` are reported as no length at all. An
  empty `Setter:` passes, and prints "Set by".
