// Checks that the file's bytes are UTF-8, and weren't cut short.
part of facts_file

pub data LooksLikeUtf16 {}

pub LooksLikeUtf16 is Shown {
  fn text(self) -> LogLine { "the file looks like UTF-16, and must be saved as UTF-8" }
}

pub data CutShort { last_line: Int }

pub CutShort is Shown {
  fn text(self) -> LogLine {
    "line {@last_line}: the file may have been cut short. If it's whole, add a line break at its end"
  }
}

// Returns the text of a file whose last line is finished. Unlike `io.read_text`, this says on what
// line a file stops being UTF-8.
pub fn decode(bytes: [u8]) -> Str {
  claim succeeds == (is_utf8(bytes) and bytes.last() == '\n')
  claim if succeeds { result.bytes == bytes }

  // The operator gets the advice that fits the file, and never a guess at its encoding.
  spec is_utf16 = bytes is [0xff, 0xfe, ..] | [0xfe, 0xff, ..]
  claim (fails LooksLikeUtf16) == is_utf16
  claim (fails CutShort) == (not is_utf16 and bytes.last() != '\n')

  if bytes.be16(0) is some(0xfffe | 0xfeff) { fail LooksLikeUtf16 {} }

  // This comes before the check for UTF-8, since a cut may also split a character.
  if not bytes.ends_with("\n") { fail CutShort { last_line: line_after(bytes) } }
  bytes.utf8() else {
    at = bytes.find_invalid_utf8() else panic("the bytes aren't UTF-8")
    fail csv.ParseError { line: line_after(bytes[..at]), kind: :invalid_utf8 }
  }
}

// The number of the line that the next byte would be on.
fn line_after(bytes: [u8]) -> Size { bytes.count(byte => byte == '\n') + 1 }
