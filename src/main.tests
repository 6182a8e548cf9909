// These tests run the real main on a simulated machine.
import server/scenarios { CommandResult, read_file, run_command }
import ./model

const list = "people: Ana, Ben, Cai, Dev\n9:30 Ben, Cai\n9:00 Ana, Ben\n9:10 Cai, Dev\n"

fn with_tool(scene: fn()) {
  scenarios.run(main, autostart: false, files: [("in", list)], scene)
}

fn refusal(exit_code: u8, message: Str) -> CommandResult {
  CommandResult { exit_code, stderr: "handshake: {message}\n" }
}

test "the report" with scenarios {
  stdout = """
    A rumor starts with Ana at 09:00.
    People can retell it after 5 minutes, and forget it after 60 minutes.

    09:00  Ana  Ana
    09:00  Ben  Ana → Ben 09:00
    09:30  Cai  Ana → Ben 09:00 → Cai 09:30
    never  Dev

    Reached 3 of 4 people.

    The meeting that mattered most: Ana and Ben at 09:00. Without it, 2 people miss out.

    09:00  Ana  Ana
    never  Ben
    never  Cai
    never  Dev

    Reached 1 of 4 people in the replay.

    """
  with_tool(() => {
    expect run_command("in --from ana --delay 5 --forget 60") == CommandResult { stdout }
  })
}

test "a source who meets nobody is the only one reached" with scenarios {
  with_tool(() => {
    stdout = run_command("- --from Ana --news token", input: "people: Ana").stdout
    expect stdout.starts_with("A lucky token starts with Ana at 00:00.")
    expect stdout.contains("Reached 1 of 1 person.")
    expect run_command("- --from Ana -o -", input: "people: Ana").stdout.contains("Reached 1 of 1")
    expect stdout.ends_with("No single meeting's loss would change who is reached, or when.\n")
  })
}

test "news that starts after the last meeting goes nowhere" with scenarios {
  pace = each("100ms", "1h")
  with_tool(() => {
    film = run_command("in --from Ana --at 23:59 --pace {pace} -o -").stdout
    expect film.contains("Reached 1 of 4") and not film.contains("Reached 2 of 4")
  })
}

test "the longest delay and memory are accepted" with scenarios {
  with_tool(() => {
    options = "--delay {Int.max_value()} --forget {Int.max_value()}"
    expect run_command("in --from Ana {options}").stdout.contains("Reached 2 of 4 people.")
  })
}

test "each refusal has its message and exit code" with scenarios {
  with_tool(() => {
    expect run_command("- --from Ana", input: "people: Ana\n9:00 Ana, Bo")
      == refusal(1, `line 2: Bo isn't on any "people:" line`)
    expect run_command("- --from Ana", input: [0xff]) == refusal(1, "the list isn't UTF-8")
    expect run_command("x --from Ana") == refusal(2, `"x": no such file or folder`)
    expect run_command("in --from Zed") == refusal(2, "--from: Zed isn't one of the people")
    expect run_command("in --from Ana --at noon")
      == refusal(2, "--at needs a time from 00:00 to 23:59")
    expect run_command("in --from Ana --delay -1").exit_code == 2
    expect run_command("in --from Ana --forget 0").exit_code == 2
    expect run_command("in --from Ana --pace 0s").exit_code == 2
  })
}

test "the report has the model's count, in any order of lines" (seed: u32) with scenarios {
  case = model.any_case(seed)
  with_tool(() => {
    result = run_command("- {case.options()}", input: case.file(1))
    expect result == run_command("- {case.options()}", input: case.file(2))
    expect result.stdout.lines().first_where(line => line.starts_with("Reached"))
      == "Reached {case.arrivals().size} of {case.people_count} people."
  })
}

test "the film is the same in any order of lines" (seed: u32) with scenarios {
  case = each(model.any_case(seed), model.any_case(seed).titled(seed))
  with_tool(() => {
    result = run_command("- {case.options()} -o -", input: case.file(1))
    expect result == run_command("- {case.options()} -o -", input: case.file(2))
    expect result.stdout.starts_with("<svg") and result.stdout.ends_with("</svg>\n")
  })
}

test "the film is saved beside the report, but never over the list" with scenarios {
  with_tool(() => {
    expect run_command("in --from Ana -o day.svg") == run_command("in --from Ana")
    expect read_file("day.svg") == run_command("in --from Ana -o -").stdout
    expect run_command("in --from Ana -o ./in") == refusal(2, "--out would replace the list")
    expect read_file("in") == list
    expect run_command("in --from Ana -o nowhere/day.svg").exit_code == 3
  })
}

test "the film shows the kind of news that was asked for, and never the other" with scenarios {
  (news, other) = each(("rumor", "token"), ("token", "rumor"))
  with_tool(() => {
    film = run_command("in --from Ana --news {news} -o -").stdout
    expect film.contains("href='#{news}'") and film.contains("{news} starts with Ana")
    expect not film.contains("href='#{other}'") and not film.contains("{other} starts")
  })
}

// Checks the whole report for a list.
fn expect_report(options: Str, input: Str, stdout: Str) {
  with_tool(() => {
    expect run_command("- {options}", input: input) == CommandResult { stdout }
  })
}

test "a group is one meeting, however it's written" with scenarios {
  input = """
    people: Ana, Ben, Cai, Dev
    9:00 Cai, Ana, Ben
    9:00-9:01 ben, cai, ana
    9:30 Cai, Dev
    """
  stdout = """
    A rumor starts with Ana at 09:00.
    People can retell it after 1 minute, and never forget it.

    09:00  Ana  Ana
    09:00  Ben  Ana → Ben 09:00
    09:00  Cai  Ana → Cai 09:00
    09:30  Dev  Ana → Cai 09:00 → Dev 09:30

    Reached 4 of 4 people.

    The meeting that mattered most: Ana, Ben and Cai at 09:00. Without it, 3 people miss out.

    09:00  Ana  Ana
    never  Ben
    never  Cai
    never  Dev

    Reached 1 of 4 people in the replay.

    """
  expect_report("--from Ana", input, stdout)
}

test "someone whose delay runs out during a meeting tells it then" with scenarios {
  input = """
    people: Ana, Ben, Cai, Dev, Esi
    9:00 Ana, Ben
    9:05-9:30 Ben, Cai
    9:10-9:40 Cai, Dev
    9:10-9:41 Cai, Esi
    """
  stdout = """
    A rumor starts with Ana at 09:00.
    People can retell it after 20 minutes, and never forget it.

    09:00  Ana  Ana
    09:00  Ben  Ana → Ben 09:00
    09:20  Cai  Ana → Ben 09:00 → Cai 09:20
    09:40  Esi  Ana → Ben 09:00 → Cai 09:20 → Esi 09:40
    never  Dev

    Reached 4 of 5 people.

    The meeting that mattered most: Ana and Ben at 09:00. Without it, 3 people miss out.

    09:00  Ana  Ana
    never  Ben
    never  Cai
    never  Dev
    never  Esi

    Reached 1 of 5 people in the replay.

    """
  expect_report("--from Ana --delay 20", input, stdout)
}

test "two people who stay together keep reminding each other" with scenarios {
  input = """
    people: Ana, Ben, Cai, Dev
    9:00-10:00 Ana, Ben
    10:28 Ben, Cai
    10:29 Ben, Dev
    """
  stdout = """
    A rumor starts with Ana at 09:00.
    People can retell it after 10 minutes, and forget it after 30 minutes.

    09:00  Ana  Ana
    09:00  Ben  Ana → Ben 09:00
    10:28  Cai  Ana → Ben 09:01 (again) → Ana 09:30 (again) → Ben 09:59 (again) → Cai 10:28
    never  Dev

    Reached 3 of 4 people.

    The meeting that mattered most: Ana and Ben from 09:00 to 10:00. Without it, 2 people miss out.

    09:00  Ana  Ana
    never  Ben
    never  Cai
    never  Dev

    Reached 1 of 4 people in the replay.

    """
  expect_report("--from Ana --delay 10 --forget 30", input, stdout)
}

test "the news may start inside a meeting, which may end at midnight" with scenarios {
  input = """
    people: Ana, Ben, Cai, Dev
    23:00-24:00 Ana, Ben, Cai
    23:30-24:00 Cai, Dev
    23:59 Ana, Ben
    """
  stdout = """
    A rumor starts with Ana at 23:58.
    People can retell it after 1 minute, and never forget it.

    23:58  Ana  Ana
    23:58  Ben  Ana → Ben 23:58
    23:58  Cai  Ana → Cai 23:58
    23:59  Dev  Ana → Cai 23:58 → Dev 23:59

    Reached 4 of 4 people.

    The meeting that mattered most: Ana, Ben and Cai from 23:00 to 24:00. Without it, 2 people miss out.

    23:58  Ana  Ana
    23:59  Ben  Ana → Ben 23:59
    never  Cai
    never  Dev

    Reached 2 of 4 people in the replay.

    """
  expect_report("--from Ana --at 23:58", input, stdout)
}

test "a loss leaves the meetings that overlap it" with scenarios {
  input = """
    people: Ana, Ben, Cai, Dev
    8:00 Ana, Dev
    8:00-8:05 Dev, Ana
    9:00-9:30 Ana, Ben
    9:00-9:20 Cai, Dev
    10:00-10:30 Ben, Dev
    10:00 Ana, Cai
    10:10 Ana, Ben
    """
  stdout = """
    A rumor starts with Ana at 08:00.
    People can retell it after 1 minute, and never forget it.

    08:00  Ana  Ana
    08:00  Dev  Ana → Dev 08:00
    09:00  Ben  Ana → Ben 09:00
    09:00  Cai  Ana → Dev 08:00 → Cai 09:00

    Reached 4 of 4 people.

    The meeting that mattered most: Cai and Dev from 09:00 to 09:20. Without it, nobody misses out, but they wait 60 minutes longer in all.

    08:00  Ana  Ana
    08:00  Dev  Ana → Dev 08:00
    09:00  Ben  Ana → Ben 09:00
    10:00  Cai  Ana → Cai 10:00

    Reached 4 of 4 people in the replay.

    """
  expect_report("--from Ana", input, stdout)
}

test "a timetable's seminar matters more than its chat" with scenarios {
  input = """
    people: Ana, Ben, Cleo, Dev, Esi, Finn
    people: Gus, Hana, Ivo, Juno, Kai, Lena
    08:45 Ana, Ben
    08:50 Ana, Cleo
    09:00-09:50 Ana, Ben, Cleo, Dev, Esi, Finn   # seminar
    09:00-10:30 Gus, Hana, Ivo, Juno, Kai        # lab
    09:20 Dev, Esi
    10:40-11:00 Dev, Finn
    11:15-12:00 Esi, Finn, Gus, Hana             # lunch
    12:30-13:20 Gus, Hana, Ivo, Juno, Kai        # lecture
    13:40 Kai, Lena
    """
  stdout = """
    A rumor starts with Ana at 08:45.
    People can retell it after 15 minutes, and forget it after 120 minutes.

    08:45  Ana   Ana
    08:45  Ben   Ana → Ben 08:45
    08:50  Cleo  Ana → Cleo 08:50
    09:00  Dev   Ana → Dev 09:00
    09:00  Esi   Ana → Esi 09:00
    09:00  Finn  Ana → Finn 09:00
    11:15  Gus   Ana → Esi 09:16 (again) → Gus 11:15
    11:15  Hana  Ana → Esi 09:16 (again) → Hana 11:15
    12:30  Ivo   Ana → Esi 09:16 (again) → Gus 11:15 → Ivo 12:30
    12:30  Juno  Ana → Esi 09:16 (again) → Gus 11:15 → Juno 12:30
    12:30  Kai   Ana → Esi 09:16 (again) → Gus 11:15 → Kai 12:30
    13:40  Lena  Ana → Esi 09:16 (again) → Gus 11:15 → Kai 12:30 → Lena 13:40

    Reached 12 of 12 people.

    The meeting that mattered most: Ana, Ben, Cleo, Dev, Esi and Finn from 09:00 to 09:50. Without it, 9 people miss out.

    08:45  Ana   Ana
    08:45  Ben   Ana → Ben 08:45
    08:50  Cleo  Ana → Cleo 08:50
    never  Dev
    never  Esi
    never  Finn
    never  Gus
    never  Hana
    never  Ivo
    never  Juno
    never  Kai
    never  Lena

    Reached 3 of 12 people in the replay.

    """
  expect_report("--from Ana --delay 15 --forget 120", input, stdout)
}

test "an empty span, or a name twice in a meeting, is a mistake on its line" with scenarios {
  with_tool(() => {
    expect run_command(
      "- --from Ana",
      input: "people: Ana, Ben\n9:00 Ana, Ben\n10:00-10:00 Ana, Ben\n",
    ) == refusal(1, "line 3: 10:00-10:00 doesn't end after it starts")
    expect run_command(
      "- --from Ana",
      input: "people: Ana, Ben, Cai\n9:00-9:30 Ana, Ben, Cai\n10:00-10:30 Ana, Ben, ana\n",
    ) == refusal(1, "line 3: ana is named twice in this meeting")
  })
}

test "the meeting that mattered most is called by its title" with scenarios {
  input = """
    people: Ana, Ben, Cai, Dev
    [Seminar] 9:00-9:50 Ana, Ben, Cai
    [Coffee] 10:00-10:15 Cai, Dev
    """
  stdout = """
    A rumor starts with Ana at 09:00.
    People can retell it after 15 minutes, and never forget it.

    09:00  Ana  Ana
    09:00  Ben  Ana → Ben 09:00
    09:00  Cai  Ana → Cai 09:00
    10:00  Dev  Ana → Cai 09:00 → Dev 10:00

    Reached 4 of 4 people.

    The meeting that mattered most: Seminar (Ana, Ben and Cai from 09:00 to 09:50). Without it, 3 people miss out.

    09:00  Ana  Ana
    never  Ben
    never  Cai
    never  Dev

    Reached 1 of 4 people in the replay.

    """
  expect_report("--from Ana --delay 15", input, stdout)
}

test "a title may hold a time, commas and markup" with scenarios {
  input = """
    people: Ana, Ben, Cai
    [  10:30 club:   Q&A, <upstairs> ]  10:30 Ben, Ana   # just a handshake
    11:00 Ben, Cai
    """
  stdout = """
    A rumor starts with Ana at 10:30.
    People can retell it after 1 minute, and never forget it.

    10:30  Ana  Ana
    10:30  Ben  Ana → Ben 10:30
    11:00  Cai  Ana → Ben 10:30 → Cai 11:00

    Reached 3 of 3 people.

    The meeting that mattered most: 10:30 club: Q&A, <upstairs> (Ana and Ben at 10:30). Without it, 2 people miss out.

    10:30  Ana  Ana
    never  Ben
    never  Cai

    Reached 1 of 3 people in the replay.

    """
  expect_report("--from Ana", input, stdout)
}

test "meetings that share a title stay separate" with scenarios {
  input = """
    people: Ana, Ben, Cai, Dev
    [Lunch] 12:00-12:30 Ana, Ben
    [Lunch] 12:30-13:00 Ben, Cai, Dev
    13:10 Ana, Ben
    """
  stdout = """
    A rumor starts with Ana at 12:00.
    People can retell it after 1 minute, and never forget it.

    12:00  Ana  Ana
    12:00  Ben  Ana → Ben 12:00
    12:30  Cai  Ana → Ben 12:00 → Cai 12:30
    12:30  Dev  Ana → Ben 12:00 → Dev 12:30

    Reached 4 of 4 people.

    The meeting that mattered most: Lunch (Ana and Ben from 12:00 to 12:30). Without it, 2 people miss out.

    12:00  Ana  Ana
    13:10  Ben  Ana → Ben 13:10
    never  Cai
    never  Dev

    Reached 2 of 4 people in the replay.

    """
  expect_report("--from Ana", input, stdout)
}

test "a title doesn't break a tie" with scenarios {
  input = """
    people: Ana, Ben, Cai
    [Algebra] 9:00-9:30 Ana, Cai
    [Zoology] 9:00-9:30 Ana, Ben
    """
  stdout = """
    A rumor starts with Ana at 09:00.
    People can retell it after 1 minute, and never forget it.

    09:00  Ana  Ana
    09:00  Ben  Ana → Ben 09:00
    09:00  Cai  Ana → Cai 09:00

    Reached 3 of 3 people.

    The meeting that mattered most: Zoology (Ana and Ben from 09:00 to 09:30). Without it, 1 person misses out.

    09:00  Ana  Ana
    09:00  Cai  Ana → Cai 09:00
    never  Ben

    Reached 2 of 3 people in the replay.

    """
  expect_report("--from Ana", input, stdout)
}

test "brackets after the start of a line are part of a name" with scenarios {
  input = """
    people: Ana, [Bot] Ben, Cai, Dev
    9:00 [Bot] Ben, Ana
    [Lab] 9:30-10:30 [Bot] Ben, Cai, Dev
    """
  stdout = """
    A rumor starts with Ana at 09:00.
    People can retell it after 1 minute, and never forget it.

    09:00  Ana        Ana
    09:00  [Bot] Ben  Ana → [Bot] Ben 09:00
    09:30  Cai        Ana → [Bot] Ben 09:00 → Cai 09:30
    09:30  Dev        Ana → [Bot] Ben 09:00 → Dev 09:30

    Reached 4 of 4 people.

    The meeting that mattered most: [Bot] Ben and Ana at 09:00. Without it, 3 people miss out.

    09:00  Ana        Ana
    never  [Bot] Ben
    never  Cai
    never  Dev

    Reached 1 of 4 people in the replay.

    """
  expect_report("--from Ana", input, stdout)
}

test "an empty, unclosed or stray title is a mistake on its line" with scenarios {
  (line, message) = each(
    ("[  ] 10:00 Ana, Ben", "a title is empty"),
    ("[Lab #B] 10:00-11:00 Ana, Ben", `a title needs a "]" to end it, before any "#"`),
    (
      "[Lab #2] 10:00-11:00 Ana, Ben",
      `names and titles can't hold "#": for a comment, put a space after it`,
    ),
    (
      "[Visitors] people: Cai",
      `a title goes before a meeting's time, as in "[Seminar] 09:00 Ana, Ben"`,
    ),
  )
  input = "people: Ana, Ben\n[Seminar] 9:00-9:50 Ana, Ben\n{line}\n"
  with_tool(() => {
    expect run_command("- --from Ana", input: input) == refusal(1, "line 3: {message}")
  })
}

test "titles add the named meeting's own to the report, and nothing else" (seed: u32)
    with scenarios {
  plain = model.any_case(seed)
  case = plain.titled(seed)
  with_tool(() => {
    var expected = run_command("- {case.options()}", input: plain.file(1)).stdout
    if case.worst_loss() is some(loss) and case.title_of(loss.line) is some(title) {
      expected = expected.replace("most: ", "most: {title} (").replace(". Without", "). Without")
    }

    expect run_command("- {case.options()}", input: case.file(2))
      == CommandResult { stdout: expected }
  })
}

test "a numbered name is a mistake on its line, and drops nobody" with scenarios {
  (input, line_number) = each(
    ("people: Ana, Ben, Guest #1\n9:00 Ana, Guest #1, Ben\n", 1),
    ("people: Ana, Ben, Guest\n8:30 Ana, Guest\n9:00 Ana, Guest#2, Ben\n", 3),
  )
  message = `names and titles can't hold "#": for a comment, put a space after it`
  with_tool(() => {
    expect run_command("- --from Ana", input: input) == refusal(1, "line {line_number}: {message}")
  })
}

test "other comments may hold numbers, and a title may hold an emoji's joiner" with scenarios {
  input = """
    people: Ana, Ben, Cai, Dev # 4 in all
    #9:00 Ana, Cai
      #9:05 Ana, Dev
    [👩\u{200d}🔬 Lab] 9:00 Ana, Ben #first
    9:10 Ben, Cai # room #2

    """
  stdout = """
    A rumor starts with Ana at 09:00.
    People can retell it after 1 minute, and never forget it.

    09:00  Ana  Ana
    09:00  Ben  Ana → Ben 09:00
    09:10  Cai  Ana → Ben 09:00 → Cai 09:10
    never  Dev

    Reached 3 of 4 people.

    The meeting that mattered most: 👩\u{200d}🔬 Lab (Ana and Ben at 09:00). Without it, 2 people miss out.

    09:00  Ana  Ana
    never  Ben
    never  Cai
    never  Dev

    Reached 1 of 4 people in the replay.

    """
  expect_report("--from Ana", input, stdout)
}

test "a title or a name with nothing visible in it is a mistake on its line" with scenarios {
  (input, message) = each(
    ("people: Ana, Ben\n[\u{200b}] 9:00 Ana, Ben\n", "line 2: a title has nothing visible in it"),
    ("people: Ana, Ben\n[\u{ffff}] 9:00 Ana, Ben\n", "line 2: a title has nothing visible in it"),
    ("people: Ana, \u{200b}\n", "line 1: a name has nothing visible in it"),
    (
      "people: Ana, Ben\n9:00 Ana, Ben\npeople: Cai, \u{200b} \u{2060}\n",
      "line 3: a name has nothing visible in it",
    ),
  )
  with_tool(() => {
    expect run_command("- --from Ana", input: input) == refusal(1, message)
  })
}

test "a meeting matters most though its teller reminds its listener later" with scenarios {
  input = """
    people: Ana, Ben, Cai, Dev, Esi, Finn
    9:00 Ana, Ben
    9:05 Ben, Cai
    9:06 Ben, Dev
    9:08 Ana, Esi
    9:12 Ana, Esi
    9:20 Ana, Ben
    9:25 Ben, Finn

    """
  stdout = """
    A rumor starts with Ana at 09:00.
    People can retell it after 1 minute, and forget it after 10 minutes.

    09:00  Ana   Ana
    09:00  Ben   Ana → Ben 09:00
    09:05  Cai   Ana → Ben 09:00 → Cai 09:05
    09:06  Dev   Ana → Ben 09:00 → Dev 09:06
    09:08  Esi   Ana → Esi 09:08
    09:25  Finn  Ana → Esi 09:08 → Ana 09:12 (again) → Ben 09:20 (again) → Finn 09:25

    Reached 6 of 6 people.

    The meeting that mattered most: Ana and Ben at 09:00. Without it, 2 people miss out.

    09:00  Ana   Ana
    09:08  Esi   Ana → Esi 09:08
    09:20  Ben   Ana → Esi 09:08 → Ana 09:12 (again) → Ben 09:20
    09:25  Finn  Ana → Esi 09:08 → Ana 09:12 (again) → Ben 09:20 → Finn 09:25
    never  Cai
    never  Dev

    Reached 4 of 6 people in the replay.

    """
  expect_report("--from Ana --forget 10 -o film.svg", input, stdout)
}

test "a lost seminar leaves the handshakes that start with it" with scenarios {
  input = """
    people: Ana, Ben, Cai, Dev, Esi
    [Seminar] 9:00-9:50 Ana, Ben, Cai, Dev
    9:00 Ana, Ben
    9:00 Cai, Dev
    10:00 Ben, Esi

    """
  stdout = """
    A rumor starts with Ana at 09:00.
    People can retell it after 1 minute, and never forget it.

    09:00  Ana  Ana
    09:00  Ben  Ana → Ben 09:00
    09:00  Cai  Ana → Cai 09:00
    09:00  Dev  Ana → Dev 09:00
    10:00  Esi  Ana → Ben 09:00 → Esi 10:00

    Reached 5 of 5 people.

    The meeting that mattered most: Seminar (Ana, Ben, Cai and Dev from 09:00 to 09:50). Without it, 2 people miss out.

    09:00  Ana  Ana
    09:00  Ben  Ana → Ben 09:00
    10:00  Esi  Ana → Ben 09:00 → Esi 10:00
    never  Cai
    never  Dev

    Reached 3 of 5 people in the replay.

    """
  expect_report("--from Ana -o film.svg", input, stdout)
}

test "names in capitals are reported as they are spelled" with scenarios {
  input = """
    people: AMANDA, MOHAMMED, HANNAH, OWEN, MEGAN, GORDON, NORMAN, WANDA
    9:00 AMANDA, MOHAMMED
    9:10 MOHAMMED, HANNAH
    9:20 HANNAH, OWEN
    9:30 OWEN, MEGAN
    9:40 MEGAN, GORDON
    9:50 GORDON, NORMAN
    10:00 NORMAN, WANDA

    """
  stdout = """
    A rumor starts with AMANDA at 09:00.
    People can retell it after 1 minute, and never forget it.

    09:00  AMANDA    AMANDA
    09:00  MOHAMMED  AMANDA → MOHAMMED 09:00
    09:10  HANNAH    AMANDA → MOHAMMED 09:00 → HANNAH 09:10
    09:20  OWEN      AMANDA → MOHAMMED 09:00 → HANNAH 09:10 → OWEN 09:20
    09:30  MEGAN     AMANDA → MOHAMMED 09:00 → HANNAH 09:10 → OWEN 09:20 → MEGAN 09:30
    09:40  GORDON    AMANDA → MOHAMMED 09:00 → HANNAH 09:10 → OWEN 09:20 → MEGAN 09:30 → GORDON 09:40
    09:50  NORMAN    AMANDA → MOHAMMED 09:00 → HANNAH 09:10 → OWEN 09:20 → MEGAN 09:30 → GORDON 09:40 → NORMAN 09:50
    10:00  WANDA     AMANDA → MOHAMMED 09:00 → HANNAH 09:10 → OWEN 09:20 → MEGAN 09:30 → GORDON 09:40 → NORMAN 09:50 → WANDA 10:00

    Reached 8 of 8 people.

    The meeting that mattered most: AMANDA and MOHAMMED at 09:00. Without it, 7 people miss out.

    09:00  AMANDA    AMANDA
    never  GORDON
    never  HANNAH
    never  MEGAN
    never  MOHAMMED
    never  NORMAN
    never  OWEN
    never  WANDA

    Reached 1 of 8 people in the replay.

    """
  expect_report("--from Amanda -o film.svg", input, stdout)
}
