// Where people stand on a day of nothing but handshakes. Each pair has the whole plaza to itself.
import vectors { vec2 }
import ../day { Meeting, Person }
import ./banner { Banner }
import ./drawing { Point }
import ./plaza { Plaza, head_room }

// Two people meet between their homes, and toward the middle, where they're clear of the others.
pub fn spot(plaza: Plaza, person: Person, meeting: Meeting) -> Point {
  middle = plaza.home(meeting.people[0]).mix(plaza.home(meeting.people[1]), 0.5).scale(0.4)
  middle + vec2(plaza.handshake_offset(person, meeting), 20.0)
}

// The title of two people at their spots. It's on the side of them that's toward the middle, and
// within the rim, so that it's clear of the homes.
pub fn banner_beside(plaza: Plaza, meeting: Meeting, title: Str) -> Banner {
  reach = plaza.open_radius()
  banner = Banner(title, plaza.tag_size, min(plaza.banner_room(1), 2.0 * reach))
  feet = spot(plaza, meeting.people[0], meeting).mix(spot(plaza, meeting.people[1], meeting), 0.5)
  leeway = reach - banner.size().x / 2.0
  y = if feet.y > head_room / 2.0 { feet.y - head_room - banner.size().y } else { feet.y + 6.0 }
  Banner { ..banner, top: vec2(feet.x.clamp(-leeway, leeway), y) }
}
