import ./testing/traces { parse }

// Describes each group by its change and the bytes that it saves at each time.
fn savings_in(text: Str) -> List<Text> {
  trace = parse(text)
  find_groups(trace).map(group => {
    saved = List.filled_by(trace.events.size + 1, time => group.savings.bytes_at(Time(time)))
    "{group.change.kind.name} {trace.lines[group.change.line]} {saved}"
  })
}

test "a block is idle before its first use and after its last, but not between uses" {
  expect savings_in("""
    alloc 1 5 a
    alloc 2 0 other
    use 1 u
    use 2 other
    use 1 u
    use 2 other
    free 2 other
    free 1 f
    """)
    == [
      "free_earlier f [0, 0, 0, 0, 0, 5, 5, 5, 0]",
      "allocate_later a [5, 5, 0, 0, 0, 0, 0, 0, 0]",
    ]
}

test "a block that's already tight offers no change" {
  expect savings_in("alloc 1 5 a\nuse 1 u\nfree 1 f\nalloc 1 5 a\nuse 1 u").is_empty()
  expect savings_in("").is_empty()
}

test "a block that's never used belongs to the line that allocates it" {
  expect savings_in("alloc 1 5 a\nfree 1 f\nalloc 1 2 a") == ["allocate_later a [5, 5, 2, 2]"]
}

test "a block that's never freed needs a free to be added" {
  expect savings_in("alloc 1 5 a\nuse 1 u\nalloc 2 0 b") == ["add_free a [0, 0, 5, 5]"]
}

// The length of the one stretch in a trace of these rows, each of which is about the same block.
// A row of "-" is an event of another block, which has no size.
fn length_in(rows: Str) -> Int {
  var text = "alloc 2 0 other\n"
  for row in rows.words() {
    text.add(match row {
      "-" => "use 2 other\n"
      "alloc" => "alloc 1 10 a\n"
      else => "{row} 1 b\n"
    })
  }

  [group] = find_groups(parse(text)) else return 0
  expect group.totals.area == 10 * group.totals.longest
  group.totals.longest
}

// A stretch counts the event that moves, and each one that it passes.
test length_in {
  "alloc use free"           => 0
  "alloc - use free"         => 2
  "alloc - - - use free"     => 4
  "alloc use - free"         => 2
  "alloc use - - - free -"   => 4
  "alloc use - - - use free" => 0
  "alloc use"                => 0
  "alloc use -"              => 2
  "alloc free -"             => 2
  "alloc - - free"           => 4
  "alloc"                    => 2
  "alloc - -"                => 4
}

test "a line's stretches are added up, even past 64 bits" {
  size = 1 << 61
  trace = parse("alloc 1 {size} a\nalloc 2 {size} a\nuse 1 u\nuse 1 u\nuse 1 u")
  expect find_groups(trace).map(group => group.totals)
    == [Totals { blocks: 2, bytes: 2 * size, longest: 5, area: i128(size) * 7 }]
}
