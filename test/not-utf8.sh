#!/bin/sh
# Runs the built program on a table whose two wards have names that aren't UTF-8.
. "$(dirname "$0")/helpers.sh"

write_latin_table() { printf 'size,turnout,ward\n3,1,\304\n10,1,\326\n' > latin.csv; }

# Cells reach a scheme byte for byte, so the two names stay different.
trial send
write_latin_table
scheme saves-input "cat > input; $counts"
expect_exit 0 "$PROGRAM" -p latin.csv -c Ann,Bo -t 60s --send ward --by-precinct saves-input
printf '3\t\304\n10\t\326\n' | cmp - input

# --only tells those two names apart as well.
trial only
write_latin_table
scheme saves-one 'cat > input; printf "5 5\n5 5\n"'
expect_exit 0 "$PROGRAM" -p latin.csv -c Ann,Bo -t 60s --only "$(printf 'ward=\326')" saves-one
echo 10 | cmp - input
