#!/bin/sh
# Runs the built program, $PROGRAM, on real files, and on a grid far larger than any in print.
set -eu

expect_exit() {
  expected=$1
  shift
  code=0
  "$@" > out 2> err || code=$?
  [ "$code" = "$expected" ] || { echo "$*: expected exit $expected, got $code: $(cat err)"; exit 1; }
}

expect_line() {
  grep -qxF -- "$2" "$1" || { echo "expected '$2' in $1"; exit 1; }
}

expect_no_letters() {
  if grep -q '[QZXJ]' "$1"; then
    echo "$1 has a letter of the solution"
    exit 1
  fi
}

printf 'Grid:\nQZ|X\nAcross:\n1 Wording (2) = QZ\nDown:\n' > small.txt
expect_exit 1 "$PROGRAM" check - < small.txt
expect_line out "grid: row 1, column 3 isn't part of any entry"
expect_exit 2 "$PROGRAM" check missing.txt
expect_exit 0 "$PROGRAM" --help

# A previous puzzle that can't be used doesn't even make the folder.
printf 'Grid:\nAB\nAcross:\n1 Wording\nDown:\n' > today.txt
expect_exit 2 "$PROGRAM" save today.txt --out unmade --previous missing.txt
[ ! -e unmade ]

# Whichever page's name the input has, and however it arrives, save leaves the folder alone.
for page in blank.txt solution.txt corrections.txt; do
  rm -rf kept && mkdir kept && cp small.txt "kept/$page"
  ln -f "kept/$page" hard.txt
  ln -sf "kept/$page" soft.txt
  for name in "kept/$page" hard.txt soft.txt; do
    expect_exit 2 "$PROGRAM" save "$name" --out kept
    expect_exit 2 "$PROGRAM" save today.txt --out kept --previous "$name"
  done
  expect_exit 2 "$PROGRAM" save - --out kept < "kept/$page"
  cat "kept/$page" | expect_exit 2 "$PROGRAM" save - --out kept
  cmp small.txt "kept/$page"
  [ "$(ls kept)" = "$page" ]
done

# A 500 by 500 grid, barred into boxes of 2 by 2. Each box has three numbers and four entries.
awk -v boxes=250 'BEGIN {
  print "Grid:"
  for (row = 0; row < boxes; row++) {
    for (box = 0; box < boxes; box++) printf "Q Z|"
    print ""
    for (box = 0; box < boxes; box++) printf "X_J_|"
    print ""
  }
  print "Across:"
  for (row = 0; row < boxes; row++) {
    base = 3 * boxes * row
    for (box = 0; box < boxes; box++)
      printf "%d,%d Wording (2,2) = QZ XJ\n", base + 2 * box + 1, base + 2 * boxes + box + 1
    for (box = 0; box < boxes; box++)
      printf "%d See %d\n", base + 2 * boxes + box + 1, base + 2 * box + 1
  }
  print "Down:"
  for (row = 0; row < boxes; row++)
    for (column = 1; column <= 2 * boxes; column++)
      printf "%d Like 1 across (2)\n", 3 * boxes * row + column
}' > large.txt

expect_exit 0 "$PROGRAM" save large.txt --out pages/today
expect_line pages/today/corrections.txt 'No corrections.'
expect_line pages/today/blank.txt '187500 See 187249'
expect_line pages/today/solution.txt '187500 XJ'
expect_no_letters pages/today/blank.txt

# The previous puzzle is just as large.
tr QZXJ BCEF < large.txt > last.txt
expect_exit 0 "$PROGRAM" solution last.txt
{ cat pages/today/blank.txt; printf '\nPrevious solution\n'; sed -n 2,1503p out; } > expected.txt
expect_exit 0 "$PROGRAM" save large.txt --out pages/both --previous last.txt
cmp expected.txt pages/both/blank.txt
cmp pages/today/solution.txt pages/both/solution.txt

sed 's/(2,2)/(2,3)/' large.txt > faulty.txt
expect_exit 1 "$PROGRAM" check faulty.txt
expect_line out '62,500 corrections.'

# A note in capitals is compared with all 250,000 entries.
{ echo 'Note: For the BBC, we used ZJ'; cat large.txt; } > noted.txt
expect_exit 1 "$PROGRAM" blank noted.txt
expect_line out '[withheld]'

# Each down clue's capitals are looked for among all of the answers.
sed 's/Like 1 across/On the BBC/' large.txt > fair.txt
expect_exit 0 "$PROGRAM" blank fair.txt
sed 's/Like 1 across/On the XJ/' large.txt > leaky.txt
expect_exit 1 "$PROGRAM" save leaky.txt --out pages/leaky
expect_line pages/leaky/corrections.txt '125,000 corrections.'
expect_no_letters pages/leaky/blank.txt

# A change to the grid that can't be printed exits with 3.
printf 'QZ\n' > new.txt
code=0
"$PROGRAM" regrid small.txt --grid new.txt > /dev/full 2> err || code=$?
[ "$code" = 3 ]

# Blacking out the second box shifts nearly every number.
sed -n 2,501p large.txt | sed '1s/Q Z|/##/2; 2s/X_J_|/##/2' > new.txt
expect_exit 0 "$PROGRAM" regrid large.txt --grid new.txt
expect_line out '187497 See 187246'
[ "$(grep -c 'dropped the clue' err)" = 4 ]

# Each down clue refers to a linked answer in the other list, whose numbers shift.
sed 's|Like 1 across|Like 5/503-Across|' large.txt > linked.txt
expect_exit 0 "$PROGRAM" regrid linked.txt --grid new.txt
[ "$(grep -c 'Like 3/500-Across' out)" = 124998 ]

# With other letters, all 250,000 lines are dropped.
sed -n 2,501p large.txt | tr QJ AB > new.txt
expect_exit 1 "$PROGRAM" regrid large.txt --grid new.txt
expect_line out '187500 (2) = XB'
[ "$(grep -c 'dropped the clue' err)" = 250000 ]
[ "$(tail -n 1 err)" = 'crossproof: not ready to publish: 250,000 corrections to make' ]

# Each of one line's 100,000 references has to be written in full.
awk 'BEGIN {
  printf "Note: Like"
  for (count = 2; count < 100000; count++) printf " 1,"
  print " 1 and 2 across\nGrid:\nQZ#XJ\nAcross:\n1 One\n2 Two\nDown:"
}' > long.txt
printf 'Q#XJ\nZ###\n' | expect_exit 0 "$PROGRAM" regrid long.txt --grid -
[ "$(grep -o 1-Down out | wc -l)" -eq 99999 ]
