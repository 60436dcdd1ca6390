// Recognizes a file's contents later, even if more has been added after them.
import codec
import sha256
import ./monthly { is_break }

pub data Seal { size: Size, sha256: Text }

pub fn Seal.of(contents: [u8]) -> Seal {
  Seal { size: contents.size, sha256: codec.hex(sha256.sha256(contents)) }
}

// Returns what has been added after the sealed bytes, or none if those have changed. Text that
// carries on their last line counts as a change, since it would alter that line's reading.
pub fn Seal.added_in(self, contents: [u8]) -> [u8]? {
  // The claims about stored files rely on this, so it has claims of its own.
  claim (result is not none)
    == (@size <= contents.size
      and Seal.of(contents[..@size]) == self
      and splits_no_line(contents, @size))
  claim if result is some(added) { contents[..@size] + added == contents }

  if contents.size < @size or Seal.of(contents[..@size]) != self { return none }
  added = contents[@size..]
  if not added.is_empty() and not is_between_lines(contents, @size) { return none }
  added
}

spec fn splits_no_line(contents: [u8], at: Int) -> Bool {
  at == contents.size or any near, byte in contents { at - 1 <= near <= at and is_break(byte) }
}

fn is_between_lines(contents: [u8], at: Int) -> Bool {
  contents.get(at - 1) is some('\r' | '\n') or contents.get(at) is some('\r' | '\n')
}

expect Seal.of("ab\n").added_in("ab\nc") == "c".bytes
expect Seal.of("ab").added_in("ab\nc") == "\nc".bytes
expect Seal.of("ab").added_in("abc") is none
expect Seal.of("ab").added_in("a") is none
expect Seal.of("ab").added_in("xb") is none
