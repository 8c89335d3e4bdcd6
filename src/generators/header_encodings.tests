// Draws a way to write a header's value in encoded words (RFC 2047). It calls none of the program's
// code.
import codec
import unicode

table Charset | label: Str {
  utf8        | "UTF-8"
  latin1      | "iso-8859-1"
}

type Scheme = q | b

// A new word begins at each character whose bit is set in `breaks`, and on a new line if it's
// folded.
pub data Encoding { charset: Charset, scheme: Scheme, breaks: u64, is_folded: Bool }

fn Encoding.word(self, text: Str) -> Text {
  bytes = if @charset is :utf8 { copy text.bytes } else { text.chars.map(char => u8(Int(char))) }
  payload = match @scheme {
    :b => codec.base64(bytes)
    :q => bytes
      .map(byte => if byte.is_letter() { "{Char(byte)}" } else { "={byte.hex(2)}" })
      .join("")
  }

  "=?{@charset.label}?{@scheme.name}?{payload}?="
}

// The value has to fit Latin-1, and may be folded already.
pub fn Encoding.of(self, value: Str) -> Text {
  var pieces: List<Text> = [""]
  for (at, char) in unicode.char_indices(value.replace("\n", "")) {
    if at > 0 and (@breaks >> (at % 64)) & 1 == 1 { pieces.push("") }
    pieces[pieces.size - 1].push_char(char)
  }

  pieces.map(piece => @word(piece)).join(if @is_folded { "\n " } else { " " })
}
