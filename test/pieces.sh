# Prints the pieces of large scripts. The tests beside this file read it in.

# table 't (id, n)' FIRST LAST: a table with a row for each of those keys, and 0 in its other column.
table() {
  awk -v heading="$1" -v first="$2" -v last="$3" 'BEGIN {
    printf "table %s values (%d, 0)", heading, first
    for (key = first + 1; key <= last; key++) printf ", (%d, 0)", key
    print ""
  }'
}

# Each order of these sessions leaves another value in the one row of t.
seven_sessions() {
  for s in 1 2 3 4 5 6 7; do
    echo "session s$s snapshot per statement { a$s: update t set n = n * 10 + $s; commit }"
  done
}
