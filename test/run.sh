#!/bin/sh
# Runs the built program, $PROGRAM, with a real child process. It runs in an empty folder.
set -eu

printf 'size,turnout\n10,50%%\n3,1\n' > precincts.csv
cat > fixed <<'END'
#!/bin/sh
while read -r size; do printf '%s 0\n0 %s\n' "$size" "$size"; done
END
chmod +x fixed

"$PROGRAM" -p precincts.csv -c Ann,Bo -t 60s fixed > out
grep -q '^fixed  *Ann  *Bo  *8  *100.00%  *8$' out
