// Whole reports, on how names and comments are read and how names are shown.
import server/scenarios
import ./tool { expect_report }

test "brackets after the start of a line are part of a name" with scenarios {
  input = """
    people: Ana, [Bot] Ben, Cai, Dev
    9:00 [Bot] Ben, Ana
    [Lab] 9:30-10:30 [Bot] Ben, Cai, Dev
    """
  stdout = """
    A rumor starts with Ana at 09:00.
    People can retell it after 1 minute, and never forget it.

    09:00  Ana        Ana
    09:00  [Bot] Ben  Ana → [Bot] Ben 09:00
    09:30  Cai        Ana → [Bot] Ben 09:00 → Cai 09:30
    09:30  Dev        Ana → [Bot] Ben 09:00 → Dev 09:30

    Reached 4 of 4 people.

    The meeting that mattered most: [Bot] Ben and Ana at 09:00. Without it, 3 people miss out.

    09:00  Ana        Ana
    never  [Bot] Ben
    never  Cai
    never  Dev

    Reached 1 of 4 people in the replay.

    """
  expect_report("--from Ana", input, stdout)
}

test "other comments may hold numbers, and a title may hold an emoji's joiner" with scenarios {
  input = """
    people: Ana, Ben, Cai, Dev # 4 in all
    #9:00 Ana, Cai
      #9:05 Ana, Dev
    [👩\u{200d}🔬 Lab] 9:00 Ana, Ben #first
    9:10 Ben, Cai # room #2

    """
  stdout = """
    A rumor starts with Ana at 09:00.
    People can retell it after 1 minute, and never forget it.

    09:00  Ana  Ana
    09:00  Ben  Ana → Ben 09:00
    09:10  Cai  Ana → Ben 09:00 → Cai 09:10
    never  Dev

    Reached 3 of 4 people.

    The meeting that mattered most: 👩\u{200d}🔬 Lab (Ana and Ben at 09:00). Without it, 2 people miss out.

    09:00  Ana  Ana
    never  Ben
    never  Cai
    never  Dev

    Reached 1 of 4 people in the replay.

    """
  expect_report("--from Ana", input, stdout)
}

test "names in capitals are reported as they are spelled" with scenarios {
  input = """
    people: AMANDA, MOHAMMED, HANNAH, OWEN, MEGAN, GORDON, NORMAN, WANDA
    9:00 AMANDA, MOHAMMED
    9:10 MOHAMMED, HANNAH
    9:20 HANNAH, OWEN
    9:30 OWEN, MEGAN
    9:40 MEGAN, GORDON
    9:50 GORDON, NORMAN
    10:00 NORMAN, WANDA

    """
  stdout = """
    A rumor starts with AMANDA at 09:00.
    People can retell it after 1 minute, and never forget it.

    09:00  AMANDA    AMANDA
    09:00  MOHAMMED  AMANDA → MOHAMMED 09:00
    09:10  HANNAH    AMANDA → MOHAMMED 09:00 → HANNAH 09:10
    09:20  OWEN      AMANDA → MOHAMMED 09:00 → HANNAH 09:10 → OWEN 09:20
    09:30  MEGAN     AMANDA → MOHAMMED 09:00 → HANNAH 09:10 → OWEN 09:20 → MEGAN 09:30
    09:40  GORDON    AMANDA → MOHAMMED 09:00 → HANNAH 09:10 → OWEN 09:20 → MEGAN 09:30 → GORDON 09:40
    09:50  NORMAN    AMANDA → MOHAMMED 09:00 → HANNAH 09:10 → OWEN 09:20 → MEGAN 09:30 → GORDON 09:40 → NORMAN 09:50
    10:00  WANDA     AMANDA → MOHAMMED 09:00 → HANNAH 09:10 → OWEN 09:20 → MEGAN 09:30 → GORDON 09:40 → NORMAN 09:50 → WANDA 10:00

    Reached 8 of 8 people.

    The meeting that mattered most: AMANDA and MOHAMMED at 09:00. Without it, 7 people miss out.

    09:00  AMANDA    AMANDA
    never  GORDON
    never  HANNAH
    never  MEGAN
    never  MOHAMMED
    never  NORMAN
    never  OWEN
    never  WANDA

    Reached 1 of 8 people in the replay.

    """
  expect_report("--from Amanda -o film.svg", input, stdout)
}

test "names match in any case and spacing, and P10 comes before P2" with scenarios {
  input = "9:00\tmary  ann ,p2\r\n\u{feff}People: P2, Mary Ann, P10\r\n09:00 p10, MARY ANN\r\n"
  stdout = """
    A rumor starts with Mary Ann at 09:00.
    People can retell it after 1 minute, and never forget it.

    09:00  Mary Ann  Mary Ann
    09:00  P10       Mary Ann → P10 09:00
    09:00  P2        Mary Ann → P2 09:00

    Reached 3 of 3 people.

    The meeting that mattered most: Mary Ann and P10 at 09:00. Without it, 1 person misses out.

    09:00  Mary Ann  Mary Ann
    09:00  P2        Mary Ann → P2 09:00
    never  P10

    Reached 2 of 3 people in the replay.

    """
  expect_report("--from 'mary ann'", input, stdout)
}

test "a right-to-left name has marks in the tables and chains, and none in the verdict"
    with scenarios {
  input = """
    people: Ana, Ben, דן
    9:00 Ana, דן
    9:10 דן, Ben

    """
  stdout = """
    A rumor starts with Ana at 09:00.
    People can retell it after 1 minute, and never forget it.

    09:00  Ana  Ana
    09:00  \u{200e}דן\u{200e}   Ana → \u{200e}דן\u{200e} 09:00
    09:10  Ben  Ana → \u{200e}דן\u{200e} 09:00 → Ben 09:10

    Reached 3 of 3 people.

    The meeting that mattered most: Ana and דן at 09:00. Without it, 2 people miss out.

    09:00  Ana  Ana
    never  Ben
    never  \u{200e}דן\u{200e}

    Reached 1 of 3 people in the replay.

    """
  expect_report("--from Ana", input, stdout)
}
