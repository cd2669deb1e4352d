// A trace that makes no sense gets no advice. Mistakes in pointers and in notes are tested with
// those subjects.
import server/scenarios { read_file, run_command }
import ../main { refusal, with_tool }

test "a bad trace is refused, with the row of its mistake" with scenarios {
  with_tool(() => {
    expect run_command("-", input: "# A comment\nalloc 1 8 a\n\nfree 2 b\n")
      == refusal(4, "no live block has this address")
  })
}

test "rows that have run together get no report, and nothing is saved" with scenarios {
  (number, input) = each(
    (
      4,
      "alloc 1 100 a.c:1\nuse 1 a.c:2\nalloc 2 100 a.c:3\nuse 2 a.c:4use 1 a.c:5\n"
        + "free 2 a.c:6\nfree 1 a.c:7\n",
    ),
    (2, "# start\nalloc 1 100 a.c:1 free\t0x1  a.c:2\nuse 9 a.c:3\n"),
    (2, "alloc 1 100 a.c:1 # t=1\nuse 1 a.c:2 # t=2use 1 a.c:3 # t=3\nfree 1 a.c:4 # t=4\n"),
    (2, "alloc 1 100 a.c:1\n# next phase\ruse 1 a.c:2\nfree 1 a.c:3\n"),
  )

  with_tool(() => {
    expect run_command("- -o better", input)
      == refusal(number, "two rows seem to have run together")
    expect read_file("better") is none
  })
}

test "a lost line feed before (nil) is noticed, with --pointers or without" with scenarios {
  input = "alloc 0x1000 16 a.c:1\nuse 0x1000 a.c:2use (nil),0x1000 a.c:3\nfree 0x1000 a.c:4\n"
  args = each("- --pointers", "-")
  with_tool(() => {
    expect run_command(args, input) == refusal(2, "two rows seem to have run together")
  })
}
