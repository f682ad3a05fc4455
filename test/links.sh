#!/bin/sh
# Changes one book from several folders at once, by every way of reaching it. A simulated machine
# has only one working folder, so this needs the built program.
set -eu

# Begins a book in NAME/books/2025, and goes to NAME.
begin() {
  way=$1
  mkdir -p "$top/$way/books/2025" "$top/$way/other"
  cd "$top/$way"
  (cd books/2025 && "$PROGRAM" init s1 s2 s3 -d burr > /dev/null)
}

# Takes FOLDER:CODE for each folder, and enters 40 weeks from all of them at once. Each command has
# to exit with that code, and the book has to have just the tallies that were said to be entered.
race() {
  for week in $(seq -w 40); do
    n=0
    for place; do
      n=$((n + 1))
      (
        code=0
        (cd "${place%:*}" && "$PROGRAM" tally "2025-W$week" "s$n" 1000 burr=4) >> said 2>> refused \
          || code=$?
        test "$code" = "${place#*:}" || echo "$way: exit code $code in ${place%:*}" >> wrong
      ) &
    done
    wait
  done

  sed 's/Entered \(.*\) at \(.*\)\./\1,\2,1000,4/' said | sort > entered
  (cd books/2025 && "$PROGRAM" sheet) | tail -n +2 | sort > kept
  cmp -s entered kept || echo "$way: $(wc -l < entered) entered, and $(wc -l < kept) kept" >> wrong
  if [ -f wrong ]; then sort -u wrong; failed=1; fi
}

top=$PWD
failed=0

begin relative
ln -s books/2025/circle.json circle.json
race .:0 books/2025:0

begin absolute
ln -s "$PWD/books/2025/circle.json" circle.json
race .:0 books/2025:0

begin chain
ln -s 2025/circle.json books/circle.json
ln -s books/circle.json circle.json
race .:0 books:0 books/2025:0

begin renamed
mkdir books/2025/kept_in
mv books/2025/circle.json books/2025/kept_in/line-a.json
ln -s kept_in/line-a.json books/2025/circle.json
ln -s books/2025/kept_in/line-a.json circle.json
race .:0 books/2025:0

begin beside
mv books/2025/circle.json books/2025/line-a.json
ln -s line-a.json books/2025/circle.json
ln -s books/2025/line-a.json circle.json
race .:0 books/2025:0

begin folder
ln -s books/2025 current
ln -s current/circle.json circle.json
race .:0 current:0 books/2025:0

begin outward
ln -s ../books/2025/circle.json other/circle.json
race other:3 books/2025:0

# A save replaces the file, which would leave a book of its own under each name.
begin hard
ln books/2025/circle.json other/circle.json
ln -s books/2025/circle.json circle.json
race .:3 other:3 books/2025:3

exit $failed
