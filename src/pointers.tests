// How a trace of real pointers is read, row by row. What the command prints for one is tested in
// src/command/pointers.tests.
import random
import ./confirm
import ./mistake { BadRow }
import ./parser { Parser }
import ./plan
import ./testing/traces { first_bad_row, parse, text_of }

test "a block has to have room, and is freed by its start" {
  (row, mistake) = each(
    ("alloc 0 8 a", Mistake.starts_at_zero),
    ("realloc 0 0 8 a", Mistake.starts_at_zero),
    ("alloc (nil) 0 a", Mistake.starts_at_zero),
    ("realloc 16 0 1 a", Mistake.starts_at_zero),
    ("realloc 17 0 0 a", Mistake.not_a_start),
    ("alloc 0xfffffffffffffff8 9 a", Mistake.beyond_64_bits),
    ("alloc 23 0 a", Mistake.overlap),
    ("alloc 1 99 a", Mistake.overlap),
    ("realloc 16 16 17 a", Mistake.overlap),
    ("realloc 17 64 8 a", Mistake.not_a_start),
    ("free 17 f", Mistake.not_a_start),
    ("free 99 f", Mistake.not_a_start),
    ("alloc 99 {1 << 62} a", Mistake.too_many_bytes),
  )

  text = "alloc 16 8 a\nalloc 32 0 a\n{row}\nnonsense"
  expect first_bad_row(text, has_pointers: true) == BadRow { number: 3, mistake }
}

test "a block may end at the last address" {
  trace = parse("alloc 0xfffffffffffffff8 8 a\nuse 0xffffffffffffffff u", has_pointers: true)
  expect text_of(trace, trace.events[1..]) == "use 0xfffffffffffffff8 u\n"
}

test "a skipped row's form is checked, but its line doesn't appear" {
  skipped = each("free 0", "realloc 0 0 0", "use 0", "use 98,99")
  trace = parse("{skipped} b\n{skipped} c\nalloc 1 8 a\nuse 1 b", has_pointers: true)
  expect trace.lines == ["a", "b"] and trace.events.size == 2

  expect first_bad_row(skipped, has_pointers: true)?.mistake == :no_line
  expect first_bad_row("{skipped} ause 1,2 b", has_pointers: true)?.mistake == :run_together
  var parser = Parser(has_pointers: true)
  expect parser.add_row(concat(["{skipped} ", [0xff]])) fails BadRow {
    number: 1,
    mistake: :not_utf8,
  }
}

test "(nil) is 0 wherever an address can stand with pointers, and a bad address without" {
  row = each(
    "alloc @ 8",
    "use @",
    "use @,16",
    "use 16,@",
    "free @",
    "realloc @ 32 8",
    "realloc 16 @ 8",
    "realloc 16 @ 0",
    "realloc @ @ 0",
  )
  text = "alloc 16 8 a\n{row} a{each("", " # t=7")}"
  (nil, zero) = (text.replace("@", "(nil)"), text.replace("@", "0"))
  expect first_bad_row(nil) == BadRow { number: 2, mistake: :bad_address }
  expect first_bad_row(
    text.replace("@", each("nil", "(nil)0", "0x(nil)", "(NIL)")),
    has_pointers: true,
  ) == BadRow { number: 2, mistake: :bad_address }

  expect first_bad_row(nil, has_pointers: true) == first_bad_row(zero, has_pointers: true)
  if first_bad_row(zero, has_pointers: true) is none {
    expect parse(nil, has_pointers: true) == parse(zero, has_pointers: true)
  }
}

const address_count = 48

// A drawn trace of real pointers, with the answer that a table of every byte gives.
type Job {
  owners: List<Int?> = List.filled(address_count, none),  // the start of each byte's live block
  was_covered: List<Bool> = List.filled(address_count, false),
  rows: List<Text> = [],
  events: Text = "",  // the same rows, as they should be saved
  left_out: Int = 0,
  ends_in_mistake: Bool = false,
}

// A method that returns a Bool returns false for a mistake.
fn Job.allocate(edit self, start: Int, size: Int) -> Bool {
  until = start + max(size, 1)
  if start == 0 or @owners[start..until].any(owner => owner is not none) { return false }
  @owners[start..until].fill(start)
  @was_covered[start..until].fill(true)
  true
}

fn Job.release(edit self, start: Int) -> Bool {
  if not @owners.has(start) { return false }
  @owners = @owners.map(owner => if owner == start { none } else { owner })
  true
}

fn Job.touch(edit self, addresses: [Int], line: Str) -> Bool {
  var starts = List<Text>()
  for address in addresses {
    match @owners[address] {
      some(start) => starts.push_unique("0x{start.hex(1)}")
      none if @was_covered[address] => return false
      none => @left_out += 1
    }
  }

  if not starts.is_empty() { @events.add("use {starts.join(",")} {line}\n") }
  true
}

fn spelled(address: Int, edit rng: random.Rng) -> Text {
  if address == 0 and rng.below(2) == 0 { return "(nil)" }
  if rng.below(2) == 0 { "{address}" } else { "0x{address.hex(1)}" }
}

fn Job.free(edit self, start: Int, line: Str) -> Bool {
  if start != 0 { @events.add("free 0x{start.hex(1)} {line}\n") }
  start == 0 or @release(start)
}

fn Job.reallocate(
  edit self,
  start: Int,
  target: Int,
  size: Int,
  line: Str,
  edit rng: random.Rng,
) -> Bool {
  @rows.push("realloc {spelled(start, edit rng)} {spelled(target, edit rng)} {size} {line}")
  if target == 0 and size == 0 { return @free(start, line) }

  @events.add(if start == 0 { "alloc" } else { "realloc 0x{start.hex(1)}" })
  @events.add(" 0x{target.hex(1)} {size} {line}\n")
  (start == 0 or @release(start)) and @allocate(target, size)
}

fn Job.add_row(edit self, edit rng: random.Rng) {
  line = "l{rng.below(6)}"
  size = rng.below(9)
  anywhere = rng.below(address_count - 8)
  start = if rng.below(4) == 0 { anywhere } else { @owners[anywhere] else 0 }
  target = [start, rng.below(address_count - 8)][rng.below(2)]
  @ends_in_mistake = not match rng.below(7) {
    0 => {
      @rows.push("alloc {spelled(anywhere, edit rng)} {size} {line}")
      @events.add("alloc 0x{anywhere.hex(1)} {size} {line}\n")
      @allocate(anywhere, size)
    }
    1 => {
      @rows.push("free {spelled(start, edit rng)} {line}")
      @free(start, line)
    }
    2 => @reallocate(start, target, size, line, edit rng)
    3 => @reallocate(start, 0, size % 2, line, edit rng)
    else => {
      addresses = List.filled_by(1 + rng.below(4), _ => rng.below(address_count))
      @rows.push("use {addresses.map(address => spelled(address, edit rng)).join(",")} {line}")
      @touch(addresses, line)
    }
  }
}

// Adds a row to a job 80 times, and passes each to `check`. It only keeps the rows that make sense.
fn draw_job<E>(seed: u32, check: fn(Job) fails E) -> Job {
  var rng = random.new(seed), job = Job {}
  for _ in 0..80 {
    var longer = copy job
    longer.add_row(edit rng)
    check(longer)
    if not longer.ends_in_mistake { job = longer }
  }

  job
}

test "each byte leads to its own block, is left out, or is refused at its row" (seed: u32) {
  _ = draw_job(seed, job => {
    text = job.rows.join("\n")
    if job.ends_in_mistake {
      last_row = job.rows.size
      expect parse(text, has_pointers: true) fails BadRow { number: last_row, .. }
      return
    }

    trace = parse(text, has_pointers: true)
    expect text_of(trace, trace.events) == job.events
    expect trace.lines == parse(job.events).lines
    expect trace.addresses_left_out == job.left_out
  })
}

test "notes change nothing that's read, skipped or left out" (seed: u32) {
  job = draw_job(seed, _ => {})
  trace = parse(job.rows.map(row => "{row} # {row.size},7").join("\n"), has_pointers: true)
  expect text_of(trace, trace.events) == job.events
  expect trace.lines == parse(job.events).lines
  expect trace.addresses_left_out == job.left_out
}

test "a row of pointers is never swallowed by the one before, with pointers or without" (
  seed: u32,
) {
  before = each("alloc 1 8 a", "alloc 1 8 a # t=7")
  has_pointers = each(true, false)
  for row in draw_job(seed, _ => {}).rows {
    expect parse("{before}{row}", has_pointers) fails BadRow { number: 1, mistake: :run_together }
  }
}

test "the saved trace reads back with the promised peak, with pointers or without" (seed: u32) {
  trace = parse(draw_job(seed, _ => {}).rows.join("\n"), has_pointers: true)
  chosen = plan.choose(trace, each(1, 3, 20))
  text = text_of(trace, confirm.replay_plan(trace, chosen).rewritten_events)
  saved = parse(text, has_pointers: each(true, false))
  expect text_of(saved, saved.events) == text
  expect plan.choose(saved, 0).start.bytes == chosen.final_peak().bytes
}
