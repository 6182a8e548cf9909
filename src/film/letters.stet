// How wide text is. The film can't ask the viewer's font, so each letter is taken to be as wide as
// in Arial, or in the wider fonts that stand in for it.
import unicode

pub type Weight = regular | bold

// As a multiple of the font's size.
pub fn width(text: Str, weight: Weight = :regular) -> F64 {
  unicode.nfd(text).char_list().sum(char => {
    (regular, bold) = widths(char)
    if weight == :bold { bold } else { regular }
  })
}

// A character's regular and bold widths. Any accent is a character of its own here.
fn widths(char: Char) -> (F64, F64) {
  match char {
    'i' | 'j' | 'l' | '\'' | '’' => (0.23, 0.28)
    'f' | 't' | 'I' | ' ' | '.' | ',' | ':' | '!' | '/' | '·' => (0.28, 0.34)
    'r' | '-' | '(' | ')' => (0.34, 0.39)
    'c' | 'k' | 's' | 'v' | 'x' | 'y' | 'z' | 'J' => (0.5, 0.56)
    'w' | 'C' | 'D' | 'H' | 'N' | 'R' | 'U' => (0.73, 0.78)
    'G' | 'O' | 'Q' => (0.78, 0.78)
    'm' | 'M' => (0.84, 0.89)
    'W' => (0.95, 0.95)
    'a'..='z' | '0'..='9' | 'L' => (0.56, 0.62)
    'F' | 'T' | 'Z' => (0.62, 0.62)
    '@' | '%' | '—' | '…' | '→' => (1.02, 1.02)
    ' '..='~' => (0.67, 0.73)
    'æ' | 'œ' | 'ψ' | 'ω' | 'ж' | 'м' | 'ф' | 'ш' | 'щ' | 'ы' | 'ю' | 'љ' | 'њ' => (0.95, 1.0)
    'Æ' | 'Œ' | 'Ж' | 'Ш' | 'Щ' | 'Ы' | 'Ю' | 'Љ' | 'Њ' | 'Ђ' | 'Ћ' => (1.1, 1.1)
    'ب' | 'ت' | 'ث' | 'پ' | 'ط' | 'ظ' | 'ف' | 'ك' | 'ک' | 'گ' => (1.0, 1.0)
    'س' | 'ش' | 'ص' | 'ض' => (1.3, 1.3)
    else => widths_by_kind(char)
  }
}

fn widths_by_kind(char: Char) -> (F64, F64) {
  // An accent can widen its letter, and a selector can turn a narrow sign into an emoji.
  if char == '\u{fe0f}' { return (0.7, 0.7) }
  if unicode.category(char) == :nonspacing_mark { return (0.12, 0.12) }
  if unicode.category(char) == :spacing_mark { return (0.5, 0.5) }
  if unicode.char_width(char) == 0 { return (0.0, 0.0) }
  if not unicode.is_letter(char) { return (1.3, 1.3) }

  // These blocks have everyday Latin, Greek and Cyrillic, Hebrew, Arabic, North Indian and Thai.
  is_modest = Int(char) is 0..=0x17f | 0x370..=0x45f | 0x590..=0x6ff | 0x900..=0xaff | 0xe00..=0xe7f
  if not is_modest { return (1.1, 1.3) }
  if unicode.is_upper(char) { (0.84, 0.86) } else { (0.68, 0.72) }
}

test "a short name in Hindi or Thai isn't taken for a wide one" {
  expect width(each("प्रिया", "สมชาย")) < width("AMANDA")
}
