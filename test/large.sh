#!/bin/sh
# Runs a trace of three million events through the built program, and has awk check its answer.
set -eu

awk 'BEGIN {
  srand(1)
  for (event = 0; event < 3000000; event++) {
    address = int(rand() * 50000)
    if (!(address in line)) {
      line[address] = int(rand() * 400)
      printf "alloc 0x%x %d new.c:%d\n", address, rand() * 20 * line[address], line[address]
    } else if (rand() < 0.7) {
      printf "use 0x%x work.c:%d\n", address, event % 100
    } else {
      printf "free 0x%x delete.c:%d\n", address, line[address]
      delete line[address]
    }
  }
}' > recorded

"$PROGRAM" recorded --changes 40 --out rewritten > report
grep -q '^40 changes lower the peak' report

# Prints a trace's peak, and fails if it uses or frees a block that isn't live.
peak_of() {
  awk '
    $1 == "alloc" { size[$2] = $3; live += $3; if (live > peak) peak = live; next }
    !($2 in size) { exit 1 }
    $1 == "free" { live -= size[$2]; delete size[$2] }
    END { printf "%.0f\n", peak }
  ' "$1"
}

before=$(peak_of recorded)
after=$(peak_of rewritten)
sed -n 's/.*Peak: .*(\(.*\) bytes).*/\1/p' report | tr -d , > predicted
test "$(head -n 1 predicted)" = "$before"
test "$(tail -n 1 predicted)" = "$after"
test "$(grep '^use' recorded | cksum)" = "$(grep '^use' rewritten | cksum)"

# A different note on every row changes neither the report nor the saved trace.
awk '{ print $0 " # t=" NR }' recorded | "$PROGRAM" - --changes 40 --out from_notes | cmp - report
cmp from_notes rewritten
