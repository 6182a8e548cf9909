import ../day { Title }
import ../fixtures { from_a }

test "a list of names is shortened to fit, but a pair never is" {
  day = from_a("").day
  expect [17, 16, 15, 3].map(columns => names(day, [0, 1, 2, 3, 4], columns))
    == ["A, B, C, D and E", "A, B, C, D and E", "A and 4 others", "A and 4 others"]
  expect names(day, [0, 1], 3) == "A and B"
}

test "a title takes the lost meeting's columns from its names, up to half of them" {
  (length, shown) = each(
    (3, "Ana, Ben, Cai, Dev, Esi and Gus"),
    (4, "Ana, Ben, Cai and 3 others"),
    (40, "Ana and 5 others"),
  )
  lost = Meeting([0, 1, 2, 3, 4, 5], 540, 541)
  text = "x".repeat(length)
  day = Day(["Ana", "Ben", "Cai", "Dev", "Esi", "Gus"], [lost], [Title { meeting: lost, text }])
  expect lost_meeting(day, lost) == "{text} ({shown} at 09:00)"
}
