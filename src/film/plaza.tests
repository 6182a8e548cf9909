test "every arrow starts nearest its teller and ends nearest its listener, in any crowd" {
  for size in 2..=40 {
    names = List.filled(size, Text("A"))
    plaza = Plaza(names, layout.for_handshakes)
    waists = List.filled_by(size, person => plaza.home(person) - vec2(0.0, 10.0))
    for teller in 0..size {
      for listener in 0..size {
        if teller == listener { continue }
        (from, _, to) = plaza.curve(teller, listener)
        expect waists.find_min_by(waist => (waist - from).length()) == teller
        expect waists.find_min_by(waist => (waist - to).length()) == listener
      }
    }
  }
}
