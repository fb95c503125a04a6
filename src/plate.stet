// How plates are spelled, and which of them a camera may take for each other.
import error
import unicode

const max_characters = 16

// Leaves out what makes no difference to a plate: case, spaces, hyphens and dots.
pub fn normalize(text: Str) -> Text {
  var kept = ""
  for c in unicode.upper(unicode.nfkc(text)).chars {
    if not (c.is_space() or c is '-' | '.' | '·') { kept.push_char(c) }
  }

  kept
}

test normalize {
  "ab-123 cd" => "AB123CD"
  "mü·x 1."   => "MÜX1"
  "AB?12"     => "AB?12"
  " - "       => ""
}

// Reads a plate that a person typed. A camera's text only gets `normalize`, since it's kept
// however bad it is.
fn parse(text: Str) -> Text? {
  plate = normalize(text)
  is_valid = 1 <= plate.char_count() <= max_characters
    and plate.char_list().all(c => c.is_digit() or unicode.is_letter(c))
  if is_valid { plate } else { none }
}

test parse {
  "ab 123"            => some("AB123")
  "AB?12"             => none
  "--"                => none
  "ABCDEFGH12345678"  => some("ABCDEFGH12345678")
  "ABCDEFGH123456789" => none
}

// Reads a request's "plate" field, or fails with 400.
pub fn from_request(text: Str) -> Text {
  error.check_field("plate", parse(text), "must be 1 to 16 letters and digits")
}

table lookalike_digit(c: Char) -> Char? {
  'O' or 'D' or 'Q' => some('0')
  'I' or 'L'        => some('1')
  'Z'               => some('2')
  'S'               => some('5')
  'G'               => some('6')
  'B'               => some('8')
  else              => none
}

// Two normalized texts have the same shape if they differ only by characters that cameras confuse.
// A reading can only match plates of its own shape, so the store finds both by it.
pub fn shape(plate: Str) -> Text {
  var shaped = ""
  for c in plate.chars { shaped.push_char(lookalike_digit(c) else c) }
  shaped
}

expect shape("ODQILZSGB") == shape("000112568")
expect shape("ACEFHJKMNPRTUVWXY0123456789") == "ACEFHJKMNPRTUVWXY0123456789"
