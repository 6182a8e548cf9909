import ./layout

// Whether a banner's letters are clear of the box between two corners.
fn is_clear(banner: Banner, corner: Point, opposite: Point) -> Bool {
  reach = banner.size().x / 2.0
  banner.top.x + reach <= corner.x
    or banner.top.x - reach >= opposite.x
    or banner.top.y + banner.font_size <= corner.y
    or banner.top.y >= opposite.y
}

test "a handshake's title is beside the pair, and clear of them and of every home" {
  title = each("Hi", "Coffee break", "x".repeat(50))
  for size in 2..=32 {
    names = List.filled(size, Text("A"))
    plaza = Plaza(names, layout.for_handshakes)
    for other in 1..size {
      for one in 0..other {
        meeting = Meeting.between(one, other, 0)
        banner = banner_beside(plaza, meeting, title)
        spots = meeting.people.map(person => spot(plaza, person, meeting))
        expect (banner.top.x - spots[0].mix(spots[1], 0.5).x).abs() <= banner.size().x / 2.0
        expect (banner.top.y - spots[0].y).abs() < 150.0
        for feet in spots {
          expect is_clear(banner, feet - vec2(30.0, 92.0), feet + vec2(30.0, 0.0))
        }

        for person in 0..size {
          home = plaza.home(person)
          expect is_clear(banner, home - vec2(30.0, 92.0), home + vec2(30.0, 0.0))
          expect is_clear(banner, home - vec2(60.0, 0.0), home + vec2(60.0, 50.0))
        }
      }
    }
  }
}
