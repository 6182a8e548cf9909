// A meeting's title, as it's shown on the plaza beside the members.
import markup
import unicode
import vectors { vec2 }
import ./drawing { Point, Style, number }
import ./letters
import ./shortened

const clearance = 16.0  // below the letters, for the news to hop through

// `top` is the middle of its upper edge.
pub data Banner { text: Text, font_size: F64, top: Point = vec2(0.0, 0.0) }

// Shortens a title that would be wider than `room`, and keeps its letters at full size.
pub fn Banner.new(title: Str, font_size: F64, room: F64) -> Banner {
  var columns = shortened.title_columns
  var text = unicode.truncate(title, columns)
  while font_size * letters.width(text, Style.banner.weight) > room and columns > 1 {
    columns -= 1
    text = unicode.truncate(title, columns)
  }

  Banner { text, font_size }
}

pub fn Banner.size(self) -> Point {
  vec2(@font_size * letters.width(@text, Style.banner.weight), @font_size + clearance)
}

pub fn Banner.drawn(self) -> Html {
  baseline = @top.y + 0.8 * @font_size
  """
    <text class="{Style.banner.class}" x="{number(@top.x)}" y="{number(baseline)}" font-size="{number(@font_size)}">{@text}</text>

    """
}
