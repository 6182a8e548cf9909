test "a title that fits is shown whole, and a longer one is cut by how wide its letters are" {
  expect Banner("Field trip", 20.0, 120.0).text == "Field trip"
  expect Banner("WWWWWWWWWW", 20.0, 120.0).text == "WWWWW…"
  expect Banner("研究会研究会", 20.0, 120.0).text == "研究会…"
}

test "a banner fits its room, and has all of its title or ends with an ellipsis" (title: Text) {
  banner = Banner(title, 20.0, 160.0)
  expect banner.size().x <= 160.0
  expect banner.text == title
    or (banner.text.strip_suffix("…") is some(kept) and title.starts_with(kept))
}
