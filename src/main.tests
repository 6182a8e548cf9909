// The options, the order of the lines, and where the output goes. Whole reports and refusals are in
// command/, by subject.
import server/scenarios { read_file, run_command }
import ./command/tool { list, refusal, with_tool }
import ./model

test "news that starts after the last meeting goes nowhere" with scenarios {
  pace = each("100ms", "1h")
  with_tool(() => {
    film = run_command("in --from Ana --at 23:59 --pace {pace} -o -").stdout
    expect film.contains("Reached 1 of 4") and not film.contains("Reached 2 of 4")
  })
}

test "the longest delay and memory are accepted" with scenarios {
  with_tool(() => {
    options = "--delay {Int.max_value()} --forget {Int.max_value()}"
    expect run_command("in --from Ana {options}").stdout.contains("Reached 2 of 4 people.")
  })
}

test "the film shows the kind of news that was asked for, and never the other" with scenarios {
  (news, other) = each(("rumor", "token"), ("token", "rumor"))
  with_tool(() => {
    film = run_command("in --from Ana --news {news} -o -").stdout
    expect film.contains("href='#{news}'") and film.contains("{news} starts with Ana")
    expect not film.contains("href='#{other}'") and not film.contains("{other} starts")
  })
}

test "the report has the model's count, in any order of lines" (seed: u32) with scenarios {
  case = model.any_case(seed)
  with_tool(() => {
    result = run_command("- {case.options()}", input: case.file(1))
    expect result == run_command("- {case.options()}", input: case.file(2))
    expect result.stdout.lines().first_where(line => line.starts_with("Reached"))
      == "Reached {case.arrivals().size} of {case.people_count} people."
  })
}

test "the film is the same in any order of lines" (seed: u32) with scenarios {
  case = each(model.any_case(seed), model.any_case(seed).titled(seed))
  with_tool(() => {
    result = run_command("- {case.options()} -o -", input: case.file(1))
    expect result == run_command("- {case.options()} -o -", input: case.file(2))
    expect result.stdout.starts_with("<svg") and result.stdout.ends_with("</svg>\n")
  })
}

test "the film is saved beside the report, but never over the list" with scenarios {
  with_tool(() => {
    expect run_command("in --from Ana -o day.svg") == run_command("in --from Ana")
    expect read_file("day.svg") == run_command("in --from Ana -o -").stdout
    expect run_command("in --from Ana -o ./in") == refusal(2, "--out would replace the list")
    expect read_file("in") == list
    expect run_command("in --from Ana -o nowhere/day.svg").exit_code == 3
  })
}
