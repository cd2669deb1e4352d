#!/bin/sh
# Runs three million rows of real pointers, with a million live blocks, through the built program.
# awk writes the same job with each block named by its start, which has to get the same answers.
set -eu

awk 'function inside(slot) { return start[slot] + int(rand() * size[slot]) }
BEGIN {
  srand(1)
  slots = 1100000
  for (row = 0; row < 3000000; row++) {
    slot = row < slots ? row * 7919 % slots : int(rand() * slots)
    line = row % 200
    choice = rand()
    if (!(slot in size) || choice < 0.1) {
      # Each slot has room for a block at either of two addresses.
      verb = slot in size ? "realloc " start[slot] : "alloc"
      start[slot] = (slot + 1) * 1024 + 512 * int(rand() * 2)
      size[slot] = 1 + int(rand() * 512)
      pointers = names = verb " " start[slot] " " size[slot] " new.c:" line
    } else if (choice < 0.15) {
      pointers = names = "free " start[slot] " delete.c:" line
      delete size[slot]
    } else {
      other = int(rand() * slots)
      if (!(other in size)) other = slot
      pointers = "use " inside(slot) ",8," inside(other) " work.c:" line
      names = "use " start[slot] "," start[other] " work.c:" line
      left_out++
    }

    print pointers > "pointers"
    print names > "names"
  }

  print left_out > "left_out"
}'

"$PROGRAM" pointers --pointers --out rewritten > report
"$PROGRAM" names --out expected_trace > expected_report
grep -q '^5 changes lower the peak' report
cmp rewritten expected_trace
sed '1s/, [0-9,]* addresses left out$//' report | cmp - expected_report
test "$(sed -n '1s/.*blocks, \(.*\) addresses left out$/\1/p' report | tr -d ,)" = "$(cat left_out)"

peaks_in() { sed -n 's/.*Peak: .*(\(.*\) bytes).*/\1/p'; }

promised=$(peaks_in < report | tail -n 1)
test "$("$PROGRAM" rewritten -n 0 | peaks_in)" = "$promised"
test "$("$PROGRAM" rewritten -n 0 --pointers | peaks_in)" = "$promised"
