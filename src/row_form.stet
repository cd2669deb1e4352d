// Reads the form of one row of a trace, which needs no other row. ("Line" always means a line of
// the traced program.)
//
//   alloc   ADDRESS SIZE LINE
//   use     ADDRESS,ADDRESS,... LINE
//   realloc OLD NEW SIZE LINE
//   free    ADDRESS LINE
//
// A `#` after a blank starts a note, which runs to the end of the row.
import ./mistake { Mistake }

// The word that a row starts with.
pub type Verb = alloc | use | realloc | free

// What a row says, with addresses in place of blocks.
pub type Request =
  | alloc(address: u64, size: Int)
  | use(u64)
  | use_list(List<u64>)
  | realloc(from: u64, to: u64, size: Int)
  | free(u64)

// Returns the row without its note, and the note, which is empty if there's none.
pub inline fn cut_note(text: [u8]) -> ([u8], [u8]) {
  start = find_note(text) else return (text, text[..0])
  (text[..start].trim_end(), text[start..])
}

spec fn is_hash_after_blank(text: [u8], at: Int) -> Bool {
  0 < at < text.size and text[at] == '#' and text[at - 1] is ' ' | '\t'
}

fn find_note(text: [u8]) -> Int? {
  // A note starts at the first `#` that directly follows a blank, and at no other.
  claim if result is some(start) { is_hash_after_blank(text, start) }
  claim every at in 0..(result else text.size) { not is_hash_after_blank(text, at) }

  var from = 0
  while text[from..].find('#') is some(offset) {
    at = from + offset
    if at > 0 and blanks.has(text[at - 1]) { return at }
    from = at + 1
  }

  none
}

// Also returns the rest of the row, which names its line.
pub inline fn parse_request(text: [u8], allows_nil: Bool) -> (Request, [u8]) fails Mistake {
  (verb_word, after_verb) = cut_word(text)
  parse_fields(parse_verb(verb_word) else fail :unknown_action, after_verb, allows_nil)
}

// The same, for a row whose verb has been read.
pub inline fn parse_fields(verb: Verb, after_verb: [u8], allows_nil: Bool) -> (Request, [u8])
    fails Mistake {
  (address_word, rest) = cut_word(after_verb)
  address = parse_address(address_word, allows_nil) else {
    if verb is not :use { fail :bad_address }
    return (:use_list(parse_addresses(address_word, allows_nil) else fail :bad_address), rest)
  }

  match verb {
    :use => (:use(address), rest)
    :free => (:free(address), rest)
    :alloc => {
      (size_word, name) = cut_word(rest)
      (:alloc(address, size_word.parse_digits(10) else fail :bad_size), name)
    }
    :realloc => {
      (new_word, after_new) = cut_word(rest)
      new_address = parse_address(new_word, allows_nil) else fail :bad_address
      (size_word, name) = cut_word(after_new)
      (:realloc(address, new_address, size_word.parse_digits(10) else fail :bad_size), name)
    }
  }
}

const blanks = ascii_set(" \t")

// Returns the first word, and all that follows the blanks after it.
pub fn cut_word(text: [u8]) -> ([u8], [u8]) {
  end = text.find_in(blanks) else text.size
  (text[..end], text[text.skip(end, blanks)..])
}

fn parse_verb(word: [u8]) -> Verb? {
  if word == "use" { return :use }
  if word == "alloc" { return :alloc }
  if word == "free" { return :free }
  if word == "realloc" { return :realloc }
  none
}

// Reads one address, or several with commas between them.
pub fn parse_addresses(word: [u8], allows_nil: Bool) -> List<u64>? {
  var addresses = List<u64>()
  for part in word.split(',') { addresses.push(try parse_address(part, allows_nil)) }
  addresses
}

// `(nil)` is how glibc prints a null pointer.
fn parse_address(word: [u8], allows_nil: Bool) -> u64? {
  digits = word.strip_prefix("0x") else {
    return if allows_nil and word == "(nil)" { 0 } else { word.to_u64() }
  }

  if digits.is_empty() { return none }

  // `parse_digits` stops at 63 bits, and kernel addresses and tagged pointers have 64.
  var address = u64(0)
  for digit in digits {
    if address >> 60 != 0 { return none }
    address = (address << 4) | u64(try digit.to_digit(16))
  }

  address
}
