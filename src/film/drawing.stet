// Small pieces that every part of the picture uses.
import markup
import vectors { Vec2, vec2 }
import ./letters { Weight }

pub type Point = Vec2<F64>

// Where a curve starts, the point that it bends toward, and where it ends.
pub type Curve = (Point, Point, Point)

// How an arrow is drawn, with its class in style.svg.
pub table Emphasis | class: Str {
  faint            | "faint"
  carried          | "carried"
  lost             | "key"  // for news that passed in the lost meeting
}

pub fn number(value: F64) -> Text { value.to_fixed(1).trim_suffix(".0") }

pub fn pair(point: Point) -> Text { "{number(point.x)} {number(point.y)}" }

// A kind of lettering, with its classes in style.svg and the weight that they give it.
pub table Style | class: Literal          | weight: Weight {
  title         | "title"                 | :bold
  tally         | "tally"                 | :bold
  heading       | "heading"               | :regular
  note          | "note"                  | :regular
  centered      | "centered"              | :regular
  axis          | "note centered"         | :regular
  row           | "row"                   | :regular
  arrival       | "arrival"               | :regular
  tag           | "tag"                   | :regular
  initial       | "initial"               | :bold
  banner        | "banner title centered" | :bold
}

// A line of text, which is set smaller if it would be wider than `room`.
pub fn label(text: Str, style: Style, at: Point, size: F64, room: F64) -> Html {
  width = letters.width(text, style.weight)
  fitted = if size * width <= room { size } else { (10.0 * room / width).floor() / 10.0 }
  """
    <text class="{style.class}" x="{number(at.x)}" y="{number(at.y)}" font-size="{number(fitted)}">{text}</text>

    """
}

// An arrow along a curve that bends toward `bend`.
pub fn arrow(from: Point, bend: Point, to: Point, emphasis: Emphasis) -> Html {
  "<path class='link {emphasis.class}' d='M{pair(from)}Q{pair(bend)} {pair(to)}'/>\n"
}

pub fn box(corner: Point, size: Point, rounding: F64, class: Str) -> Html {
  """
    <rect class="{class}" x="{number(corner.x)}" y="{number(corner.y)}" width="{number(size.x)}" height="{number(size.y)}" rx="{number(rounding)}"/>

    """
}

// The line along the bottom of the picture.
pub fn caption(text: Str) -> Html { label(text, :centered, vec2(640.0, 697.0), 22.0, 1220.0) }

// The count at the top right.
pub fn tally(text: Str) -> Html { label(text, :tally, vec2(1248.0, 44.0), 26.0, 380.0) }

// The scene's name, below the count.
pub fn heading(text: Str) -> Html { label(text, :heading, vec2(1248.0, 72.0), 18.0, 560.0) }
