// Saving the rewritten trace with --out. test/run.sh tries links, pipes and redirected streams.
import server/scenarios { read_file, run_command, write_file }
import ../main { batch, refusal, with_tool }

test "the saved trace has the predicted peak" with scenarios {
  with_tool(() => {
    write_file("batch.trace", batch)
    expect run_command("batch.trace -n 2 -o better").stdout
      .contains("Peak:  760.0 MiB (796,917,760 bytes) at event 15, sort.c:60\n\n2 changes lower")
    expect run_command("better -n 0").stdout
      .starts_with("Trace: 25 events, 6 blocks\nPeak:  760.0 MiB (796,917,760 bytes)")
  })
}

test "a bad trace leaves --out as it was" with scenarios {
  with_tool(() => {
    write_file("better", "earlier")
    expect run_command("- -o better", input: "alloc 1 8 a\nalloc 1 8 a\n")
      == refusal(2, "a live block already has this address")
    expect read_file("better") == "earlier"
  })
}

test "the trace is never replaced, and a failed save is reported" with scenarios {
  with_tool(() => {
    write_file("batch.trace", batch)
    expect run_command("batch.trace -o ./batch.trace").exit_code == 2
    expect read_file("batch.trace") == batch.utf8_lossy()
    expect run_command("batch.trace -o missing/better").exit_code == 3
  })
}
