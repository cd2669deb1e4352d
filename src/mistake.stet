// Every reason for refusing a trace, with what the user is told.

pub table Mistake | message: LogLine {
  unknown_action  | "expected alloc, use, realloc or free"
  bad_address     | "expected an address of up to 64 bits, in decimal or as 0x and hex"
  bad_size        | "expected a size in bytes, in decimal and below 2^63"
  no_line         | "expected a source line, such as load.c:12"
  not_utf8        | "the source line isn't UTF-8"
  run_together    | "two rows seem to have run together"
  already_live    | "a live block already has this address"
  not_live        | "no live block has this address"
  not_a_start     | "no live block starts at this address"
  starts_at_zero  | "a block can't start at address 0"
  beyond_64_bits  | "this block covers an address beyond 64 bits"
  overlap         | "this block overlaps a live block"
  too_many_events | "the trace has more than 4 billion events"
  too_many_bytes  | "the trace allocates more than 2^62 bytes in all"
}

pub data BadRow { number: Int, mistake: Mistake }
