// Recognizes a file's contents later, even if more has been added after them.
import codec
import sha256

pub data Seal { size: Size, sha256: Text }

pub fn Seal.of(contents: [u8]) -> Seal {
  Seal { size: contents.size, sha256: codec.hex(sha256.sha256(contents)) }
}

// Returns what has been added after the sealed bytes, or none if those have changed.
pub fn Seal.added_in(self, contents: [u8]) -> [u8]? {
  if contents.size < @size or Seal.of(contents[..@size]) != self { return none }
  contents[@size..]
}

expect Seal.of("ab").added_in("abc") == "c".bytes
expect Seal.of("ab").added_in("a") is none
expect Seal.of("ab").added_in("xbc") is none
