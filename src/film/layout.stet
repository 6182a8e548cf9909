// The film has two looks, one for a day of nothing but handshakes and one for a day with any
// gathering. All that differs between them is chosen here.
import markup
import ../day { Day }

// Where people meet on the plaza. See handshake_places.stet and gathering_places.stet.
pub type Places = between_homes | in_blocks

pub data Layout {
  places: Places,
  home_spacing: F64,     // the least that each home has of the plaza's rim
  least_name_size: F64,  // for a name at its home, which grows with the plaza
  greatest_name_size: F64,
  name_room: F64,          // the most width for that name
  names_column_room: F64,  // the most width for the chart's column of names
  bow: F64,                // how far the chart's strokes and arrows bend to the right
  extras: Html,            // more styles, and more of the legend
}

pub const for_handshakes = Layout {
  places: :between_homes,
  home_spacing: 140.0,
  least_name_size: 18.0,
  greatest_name_size: 18.0,
  name_room: 120.0,
  names_column_room: 100.0,
  bow: 40.0,
  extras: "",
}

// Captions may leave out some of a gathering's names, so the names have more room elsewhere. It can
// also have a sheaf of arrows in one minute, so they bow away from the bars that start there.
pub const for_gatherings = Layout {
  places: :in_blocks,
  home_spacing: 155.0,
  least_name_size: 20.0,
  greatest_name_size: 36.0,
  name_room: 170.0,
  names_column_room: 200.0,
  bow: -40.0,
  extras: gathering_extras,
}

const gathering_extras: Html = embed "gatherings.svg"

pub fn Layout.of(day: Day) -> Layout {
  if day.has_gatherings() { for_gatherings } else { for_handshakes }
}
