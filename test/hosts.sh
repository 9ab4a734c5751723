#!/bin/sh
# Builds the library for C, and runs its callers. It runs in the package's folder.
set -eu

stet build --lib c draughts.stet -o dist/c

# The sanitizers catch a leak or a double free on either side of the interface.
for program in archive test_api; do
  cc -g -Wall -Wextra -Werror -fsanitize=address,undefined -fno-sanitize-recover=all \
    -iquote dist/c "hosts/c/$program.c" dist/c/draughts_rt.c dist/c/libdraughts.a -pthread \
    -o "dist/checked_$program"
done

dist/checked_test_api

work=$(mktemp -d)
trap 'rm -r "$work"' EXIT
archive=dist/checked_archive

$archive clean test/scores/typed.pdn > "$work/clean"
diff test/scores/clean.pdn "$work/clean"

# Both ways of writing give back every position.
$archive expand test/scores/typed.pdn > "$work/expand"
grep -q '13x22x33' "$work/expand"
$archive positions test/scores/typed.pdn > "$work/typed_positions"
for written in clean expand; do
  $archive positions "$work/$written" > "$work/positions"
  diff "$work/typed_positions" "$work/positions"
done

$archive players test/scores/typed.pdn > "$work/players"
printf 'Awa Diop - Moussa Ndiaye\n? - ?\n' | diff - "$work/players"

# Takes the exit code and the message that are expected, and then the arguments.
expect_failure() {
  expected_code=$1 expected_message=$2 code=0
  shift 2
  $archive "$@" 2> "$work/errors" || code=$?
  test "$code" = "$expected_code"
  echo "$expected_message" | diff - "$work/errors"
}

printf '[FEN "W:WK47:B14,19,29,31,42"]\n1. 47x36\n' > "$work/bad"
expect_failure 1 "$work/bad:2:4: 47x36 is ambiguous: write 47x38x24x13x36 or 47x38x20x9x36" \
  clean "$work/bad"
expect_failure 1 "$work/missing: No such file or directory" clean "$work/missing"
usage="usage: archive clean|expand|positions|players FILE
       archive sift FILE ASIDE
       archive tag FILE NAME VALUE"
expect_failure 2 "$usage" tidy "$work/bad"
expect_failure 2 "$usage" sift "$work/bad"
expect_failure 2 "$usage" tag "$work/bad" Round
expect_failure 2 "$usage" tag "$work/bad" Event Dakar Open
expect_failure 1 "$work/missing: No such file or directory" tag "$work/missing" Round 3

python3 hosts/c/test_sift.py $archive
python3 hosts/c/test_tag.py $archive

# A small stack shows that deep variations don't use it up.
(ulimit -s 512 && python3 hosts/c/test_large.py $archive)
