// Whole reports, on meetings that have titles.
import server/scenarios { CommandResult, run_command }
import ../model
import ./tool { expect_report, with_tool }

test "the meeting that mattered most is called by its title" with scenarios {
  input = """
    people: Ana, Ben, Cai, Dev
    [Seminar] 9:00-9:50 Ana, Ben, Cai
    [Coffee] 10:00-10:15 Cai, Dev
    """
  stdout = """
    A rumor starts with Ana at 09:00.
    People can retell it after 15 minutes, and never forget it.

    09:00  Ana  Ana
    09:00  Ben  Ana → Ben 09:00
    09:00  Cai  Ana → Cai 09:00
    10:00  Dev  Ana → Cai 09:00 → Dev 10:00

    Reached 4 of 4 people.

    The meeting that mattered most: Seminar (Ana, Ben and Cai from 09:00 to 09:50). Without it, 3 people miss out.

    09:00  Ana  Ana
    never  Ben
    never  Cai
    never  Dev

    Reached 1 of 4 people in the replay.

    """
  expect_report("--from Ana --delay 15", input, stdout)
}

test "a title may hold a time, commas and markup" with scenarios {
  input = """
    people: Ana, Ben, Cai
    [  10:30 club:   Q&A, <upstairs> ]  10:30 Ben, Ana   # just a handshake
    11:00 Ben, Cai
    """
  stdout = """
    A rumor starts with Ana at 10:30.
    People can retell it after 1 minute, and never forget it.

    10:30  Ana  Ana
    10:30  Ben  Ana → Ben 10:30
    11:00  Cai  Ana → Ben 10:30 → Cai 11:00

    Reached 3 of 3 people.

    The meeting that mattered most: 10:30 club: Q&A, <upstairs> (Ana and Ben at 10:30). Without it, 2 people miss out.

    10:30  Ana  Ana
    never  Ben
    never  Cai

    Reached 1 of 3 people in the replay.

    """
  expect_report("--from Ana", input, stdout)
}

test "meetings that share a title stay separate" with scenarios {
  input = """
    people: Ana, Ben, Cai, Dev
    [Lunch] 12:00-12:30 Ana, Ben
    [Lunch] 12:30-13:00 Ben, Cai, Dev
    13:10 Ana, Ben
    """
  stdout = """
    A rumor starts with Ana at 12:00.
    People can retell it after 1 minute, and never forget it.

    12:00  Ana  Ana
    12:00  Ben  Ana → Ben 12:00
    12:30  Cai  Ana → Ben 12:00 → Cai 12:30
    12:30  Dev  Ana → Ben 12:00 → Dev 12:30

    Reached 4 of 4 people.

    The meeting that mattered most: Lunch (Ana and Ben from 12:00 to 12:30). Without it, 2 people miss out.

    12:00  Ana  Ana
    13:10  Ben  Ana → Ben 13:10
    never  Cai
    never  Dev

    Reached 2 of 4 people in the replay.

    """
  expect_report("--from Ana", input, stdout)
}

test "a title doesn't break a tie" with scenarios {
  input = """
    people: Ana, Ben, Cai
    [Algebra] 9:00-9:30 Ana, Cai
    [Zoology] 9:00-9:30 Ana, Ben
    """
  stdout = """
    A rumor starts with Ana at 09:00.
    People can retell it after 1 minute, and never forget it.

    09:00  Ana  Ana
    09:00  Ben  Ana → Ben 09:00
    09:00  Cai  Ana → Cai 09:00

    Reached 3 of 3 people.

    The meeting that mattered most: Zoology (Ana and Ben from 09:00 to 09:30). Without it, 1 person misses out.

    09:00  Ana  Ana
    09:00  Cai  Ana → Cai 09:00
    never  Ben

    Reached 2 of 3 people in the replay.

    """
  expect_report("--from Ana", input, stdout)
}

test "titles add the named meeting's own to the report, and nothing else" (seed: u32)
    with scenarios {
  plain = model.any_case(seed)
  case = plain.titled(seed)
  with_tool(() => {
    var expected = run_command("- {case.options()}", input: plain.file(1)).stdout
    if case.worst_loss() is some(loss) and case.title_of(loss.line) is some(title) {
      expected = expected.replace("most: ", "most: {title} (").replace(". Without", "). Without")
    }

    expect run_command("- {case.options()}", input: case.file(2))
      == CommandResult { stdout: expected }
  })
}

test "a meeting with several titles has the first by character code" with scenarios {
  input = """
    people: Ana, Ben
    [art] 9:00-9:30 Ana, Ben
    9:00-9:30 Ben, Ana
    [Physics] 9:00-9:30 Ben, Ana

    """
  stdout = """
    A rumor starts with Ana at 09:00.
    People can retell it after 1 minute, and never forget it.

    09:00  Ana  Ana
    09:00  Ben  Ana → Ben 09:00

    Reached 2 of 2 people.

    The meeting that mattered most: Physics (Ana and Ben from 09:00 to 09:30). Without it, 1 person misses out.

    09:00  Ana  Ana
    never  Ben

    Reached 1 of 2 people in the replay.

    """
  expect_report("--from Ana", input, stdout)
}
