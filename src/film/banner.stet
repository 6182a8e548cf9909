// A meeting's title, as it's shown on the plaza beside the members.
import markup
import unicode
import vectors { vec2 }
import ../wording
import ./drawing { Point, number }

const clearance = 16.0  // below the letters, for the news to hop through

// `top` is the middle of its upper edge.
pub data Banner { text: Text, font_size: F64, top: Point = vec2(0.0, 0.0) }

// Shortens a title that would be wider than `room`, and keeps its letters at full size.
pub fn Banner.new(title: Str, font_size: F64, room: F64) -> Banner {
  var columns = wording.room_for_title
  var text = unicode.truncate(title, columns)
  while font_size * width_of(text) > room and columns > 1 {
    columns -= 1
    text = unicode.truncate(title, columns)
  }

  Banner { text, font_size }
}

pub fn Banner.size(self) -> Point { vec2(@font_size * width_of(@text), @font_size + clearance) }

// As a multiple of the font's size. An average won't do here, since others stand close by.
fn width_of(text: Str) -> F64 {
  text.char_list().sum(char => match char {
    ' ' | '.' | ',' | 'f' | 'i' | 'j' | 'l' | 'r' | 't' | 'I' => 0.4
    'm' | 'w' | 'M' | 'W' | '@' | '%' | '—' | '…' => 1.0
    _ if unicode.is_upper(char) => 0.8
    _ => 0.65 * F64(unicode.char_width(char))
  })
}

pub fn Banner.drawn(self) -> Html {
  baseline = @top.y + 0.8 * @font_size
  """
    <text class="banner title centered" x="{number(@top.x)}" y="{number(baseline)}" font-size="{number(@font_size)}">{@text}</text>

    """
}
