// These tests run the real main on a simulated machine.
import server/scenarios { CommandResult, read_file, run_command }
import ./model

const list = "people: Ana, Ben, Cai, Dev\n9:30 Ben, Cai\n9:00 Ana, Ben\n9:10 Cai, Dev\n"

fn with_tool(scene: fn()) {
  scenarios.run(main, autostart: false, files: [("in", list)], scene)
}

fn refusal(exit_code: u8, message: Str) -> CommandResult {
  CommandResult { exit_code, stderr: "handshake: {message}\n" }
}

test "the report" with scenarios {
  stdout = """
    A rumor starts with Ana at 09:00.
    People can retell it after 5 minutes, and forget it after 60 minutes.

    09:00  Ana  Ana
    09:00  Ben  Ana → Ben 09:00
    09:30  Cai  Ana → Ben 09:00 → Cai 09:30
    never  Dev

    Reached 3 of 4 people.

    The meeting that mattered most: Ana and Ben at 09:00. Without it, 2 people miss out.

    09:00  Ana  Ana
    never  Ben
    never  Cai
    never  Dev

    Reached 1 of 4 people in the replay.

    """
  with_tool(() => {
    expect run_command("in --from ana --delay 5 --forget 60") == CommandResult { stdout }
  })
}

test "a source who meets nobody is the only one reached" with scenarios {
  with_tool(() => {
    stdout = run_command("- --from Ana --news token", input: "people: Ana").stdout
    expect stdout.starts_with("A lucky token starts with Ana at 00:00.")
    expect stdout.contains("Reached 1 of 1 person.")
    expect run_command("- --from Ana -o -", input: "people: Ana").stdout.contains("Reached 1 of 1")
    expect stdout.ends_with("No single meeting's loss would change who is reached, or when.\n")
  })
}

test "news that starts after the last meeting goes nowhere" with scenarios {
  pace = each("100ms", "1h")
  with_tool(() => {
    film = run_command("in --from Ana --at 23:59 --pace {pace} -o -").stdout
    expect film.contains("Reached 1 of 4") and not film.contains("Reached 2 of 4")
  })
}

test "the longest delay and memory are accepted" with scenarios {
  with_tool(() => {
    options = "--delay {Int.max_value()} --forget {Int.max_value()}"
    expect run_command("in --from Ana {options}").stdout.contains("Reached 2 of 4 people.")
  })
}

test "each refusal has its message and exit code" with scenarios {
  with_tool(() => {
    expect run_command("- --from Ana", input: "people: Ana\n9:00 Ana, Bo")
      == refusal(1, `line 2: Bo isn't on any "people:" line`)
    expect run_command("- --from Ana", input: [0xff]) == refusal(1, "the list isn't UTF-8")
    expect run_command("x --from Ana") == refusal(2, `"x": no such file or folder`)
    expect run_command("in --from Zed") == refusal(2, "--from: Zed isn't one of the people")
    expect run_command("in --from Ana --at noon")
      == refusal(2, "--at needs a time from 00:00 to 23:59")
    expect run_command("in --from Ana --delay -1").exit_code == 2
    expect run_command("in --from Ana --forget 0").exit_code == 2
    expect run_command("in --from Ana --pace 0s").exit_code == 2
  })
}

test "the report has the model's count, in any order of lines" (seed: u32) with scenarios {
  case = model.random_case(seed)
  with_tool(() => {
    result = run_command("- {case.options()}", input: case.file(1))
    expect result == run_command("- {case.options()}", input: case.file(2))
    expect result.stdout.lines().first_where(line => line.starts_with("Reached"))
      == "Reached {case.arrivals().size} of {case.people_count} people."
  })
}

test "the film is the same in any order of lines" (seed: u32) with scenarios {
  case = model.random_case(seed)
  with_tool(() => {
    result = run_command("- {case.options()} -o -", input: case.file(1))
    expect result == run_command("- {case.options()} -o -", input: case.file(2))
    expect result.stdout.starts_with("<svg") and result.stdout.ends_with("</svg>\n")
  })
}

test "the film is saved beside the report, but never over the list" with scenarios {
  with_tool(() => {
    expect run_command("in --from Ana -o day.svg") == run_command("in --from Ana")
    expect read_file("day.svg") == run_command("in --from Ana -o -").stdout
    expect run_command("in --from Ana -o ./in") == refusal(2, "--out would replace the list")
    expect read_file("in") == list
    expect run_command("in --from Ana -o nowhere/day.svg").exit_code == 3
  })
}

test "the film shows the kind of news that was asked for, and never the other" with scenarios {
  (news, other) = each(("rumor", "token"), ("token", "rumor"))
  with_tool(() => {
    film = run_command("in --from Ana --news {news} -o -").stdout
    expect film.contains("href='#{news}'") and film.contains("{news} starts with Ana")
    expect not film.contains("href='#{other}'") and not film.contains("{other} starts")
  })
}
