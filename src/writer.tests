import ./testing/traces { parse, text_of }

test "a trace is written as it was read" {
  text =
    "alloc 0xffffffffffffffff 8 é.c:1\nuse 0xffffffffffffffff in f\nalloc 0x0 0 in f\nfree 0x0 b\n"
  trace = parse(text)
  expect text_of(trace, trace.events) == text
}
