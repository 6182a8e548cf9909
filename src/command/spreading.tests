// Whole reports, on who is reached and when.
import server/scenarios { CommandResult, run_command }
import ./tool { expect_report, with_tool }

test "the report" with scenarios {
  stdout = """
    A rumor starts with Ana at 09:00.
    People can retell it after 5 minutes, and forget it after 60 minutes.

    09:00  Ana  Ana
    09:00  Ben  Ana → Ben 09:00
    09:30  Cai  Ana → Ben 09:00 → Cai 09:30
    never  Dev

    Reached 3 of 4 people.

    The meeting that mattered most: Ana and Ben at 09:00. Without it, 2 people miss out.

    09:00  Ana  Ana
    never  Ben
    never  Cai
    never  Dev

    Reached 1 of 4 people in the replay.

    """
  with_tool(() => {
    expect run_command("in --from ana --delay 5 --forget 60") == CommandResult { stdout }
  })
}

test "a source who meets nobody is the only one reached" with scenarios {
  with_tool(() => {
    stdout = run_command("- --from Ana --news token", input: "people: Ana").stdout
    expect stdout.starts_with("A lucky token starts with Ana at 00:00.")
    expect stdout.contains("Reached 1 of 1 person.")
    expect run_command("- --from Ana -o -", input: "people: Ana").stdout.contains("Reached 1 of 1")
    expect stdout.ends_with("No single meeting's loss would change who is reached, or when.\n")
  })
}

test "a group is one meeting, however it's written" with scenarios {
  input = """
    people: Ana, Ben, Cai, Dev
    9:00 Cai, Ana, Ben
    9:00-9:01 ben, cai, ana
    9:30 Cai, Dev
    """
  stdout = """
    A rumor starts with Ana at 09:00.
    People can retell it after 1 minute, and never forget it.

    09:00  Ana  Ana
    09:00  Ben  Ana → Ben 09:00
    09:00  Cai  Ana → Cai 09:00
    09:30  Dev  Ana → Cai 09:00 → Dev 09:30

    Reached 4 of 4 people.

    The meeting that mattered most: Ana, Ben and Cai at 09:00. Without it, 3 people miss out.

    09:00  Ana  Ana
    never  Ben
    never  Cai
    never  Dev

    Reached 1 of 4 people in the replay.

    """
  expect_report("--from Ana", input, stdout)
}

test "someone whose delay runs out during a meeting tells it then" with scenarios {
  input = """
    people: Ana, Ben, Cai, Dev, Esi
    9:00 Ana, Ben
    9:05-9:30 Ben, Cai
    9:10-9:40 Cai, Dev
    9:10-9:41 Cai, Esi
    """
  stdout = """
    A rumor starts with Ana at 09:00.
    People can retell it after 20 minutes, and never forget it.

    09:00  Ana  Ana
    09:00  Ben  Ana → Ben 09:00
    09:20  Cai  Ana → Ben 09:00 → Cai 09:20
    09:40  Esi  Ana → Ben 09:00 → Cai 09:20 → Esi 09:40
    never  Dev

    Reached 4 of 5 people.

    The meeting that mattered most: Ana and Ben at 09:00. Without it, 3 people miss out.

    09:00  Ana  Ana
    never  Ben
    never  Cai
    never  Dev
    never  Esi

    Reached 1 of 5 people in the replay.

    """
  expect_report("--from Ana --delay 20", input, stdout)
}

test "two people who stay together keep reminding each other" with scenarios {
  input = """
    people: Ana, Ben, Cai, Dev
    9:00-10:00 Ana, Ben
    10:28 Ben, Cai
    10:29 Ben, Dev
    """
  stdout = """
    A rumor starts with Ana at 09:00.
    People can retell it after 10 minutes, and forget it after 30 minutes.

    09:00  Ana  Ana
    09:00  Ben  Ana → Ben 09:00
    10:28  Cai  Ana → Ben 09:01 (again) → Ana 09:30 (again) → Ben 09:59 (again) → Cai 10:28
    never  Dev

    Reached 3 of 4 people.

    The meeting that mattered most: Ana and Ben from 09:00 to 10:00. Without it, 2 people miss out.

    09:00  Ana  Ana
    never  Ben
    never  Cai
    never  Dev

    Reached 1 of 4 people in the replay.

    """
  expect_report("--from Ana --delay 10 --forget 30", input, stdout)
}

test "the news may start inside a meeting, which may end at midnight" with scenarios {
  input = """
    people: Ana, Ben, Cai, Dev
    23:00-24:00 Ana, Ben, Cai
    23:30-24:00 Cai, Dev
    23:59 Ana, Ben
    """
  stdout = """
    A rumor starts with Ana at 23:58.
    People can retell it after 1 minute, and never forget it.

    23:58  Ana  Ana
    23:58  Ben  Ana → Ben 23:58
    23:58  Cai  Ana → Cai 23:58
    23:59  Dev  Ana → Cai 23:58 → Dev 23:59

    Reached 4 of 4 people.

    The meeting that mattered most: Ana, Ben and Cai from 23:00 to 24:00. Without it, 2 people miss out.

    23:58  Ana  Ana
    23:59  Ben  Ana → Ben 23:59
    never  Cai
    never  Dev

    Reached 2 of 4 people in the replay.

    """
  expect_report("--from Ana --at 23:58", input, stdout)
}

test "a token is shared from the end of the delay until it's lost" with scenarios {
  input = """
    people: Ana, Ben, Cai, Dev
    9:00 Ana, Ben
    9:04 Ben, Dev
    9:05 Ben, Cai
    9:20 Ben, Dev

    """
  stdout = """
    A lucky token starts with Ana at 09:00.
    People can share it after 5 minutes, and lose it after 20 minutes.

    09:00  Ana  Ana
    09:00  Ben  Ana → Ben 09:00
    09:05  Cai  Ana → Ben 09:00 → Cai 09:05
    never  Dev

    Reached 3 of 4 people.

    The meeting that mattered most: Ana and Ben at 09:00. Without it, 2 people miss out.

    09:00  Ana  Ana
    never  Ben
    never  Cai
    never  Dev

    Reached 1 of 4 people in the replay.

    """
  expect_report("--from Ana --news token --delay 5 --forget 20", input, stdout)
}

test "a source who meets nobody starts at midnight, though others meet" with scenarios {
  input = """
    people: Ana, Ben, Cai
    9:00 Ben, Cai

    """
  stdout = """
    A rumor starts with Ana at 00:00.
    People can retell it after 1 minute, and never forget it.

    00:00  Ana  Ana
    never  Ben
    never  Cai

    Reached 1 of 3 people.

    No single meeting's loss would change who is reached, or when.

    """
  expect_report("--from Ana", input, stdout)
}
