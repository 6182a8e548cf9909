// Whole reports, on which meeting mattered most and what its replay keeps.
import server/scenarios
import ./tool { expect_report }

test "a loss leaves the meetings that overlap it" with scenarios {
  input = """
    people: Ana, Ben, Cai, Dev
    8:00 Ana, Dev
    8:00-8:05 Dev, Ana
    9:00-9:30 Ana, Ben
    9:00-9:20 Cai, Dev
    10:00-10:30 Ben, Dev
    10:00 Ana, Cai
    10:10 Ana, Ben
    """
  stdout = """
    A rumor starts with Ana at 08:00.
    People can retell it after 1 minute, and never forget it.

    08:00  Ana  Ana
    08:00  Dev  Ana → Dev 08:00
    09:00  Ben  Ana → Ben 09:00
    09:00  Cai  Ana → Dev 08:00 → Cai 09:00

    Reached 4 of 4 people.

    The meeting that mattered most: Cai and Dev from 09:00 to 09:20. Without it, nobody misses out, but they wait 60 minutes longer in all.

    08:00  Ana  Ana
    08:00  Dev  Ana → Dev 08:00
    09:00  Ben  Ana → Ben 09:00
    10:00  Cai  Ana → Cai 10:00

    Reached 4 of 4 people in the replay.

    """
  expect_report("--from Ana", input, stdout)
}

test "a lost seminar leaves the handshakes that start with it" with scenarios {
  input = """
    people: Ana, Ben, Cai, Dev, Esi
    [Seminar] 9:00-9:50 Ana, Ben, Cai, Dev
    9:00 Ana, Ben
    9:00 Cai, Dev
    10:00 Ben, Esi

    """
  stdout = """
    A rumor starts with Ana at 09:00.
    People can retell it after 1 minute, and never forget it.

    09:00  Ana  Ana
    09:00  Ben  Ana → Ben 09:00
    09:00  Cai  Ana → Cai 09:00
    09:00  Dev  Ana → Dev 09:00
    10:00  Esi  Ana → Ben 09:00 → Esi 10:00

    Reached 5 of 5 people.

    The meeting that mattered most: Seminar (Ana, Ben, Cai and Dev from 09:00 to 09:50). Without it, 2 people miss out.

    09:00  Ana  Ana
    09:00  Ben  Ana → Ben 09:00
    10:00  Esi  Ana → Ben 09:00 → Esi 10:00
    never  Cai
    never  Dev

    Reached 3 of 5 people in the replay.

    """
  expect_report("--from Ana -o film.svg", input, stdout)
}

test "a timetable's seminar matters more than its chat" with scenarios {
  input = """
    people: Ana, Ben, Cleo, Dev, Esi, Finn
    people: Gus, Hana, Ivo, Juno, Kai, Lena
    08:45 Ana, Ben
    08:50 Ana, Cleo
    09:00-09:50 Ana, Ben, Cleo, Dev, Esi, Finn   # seminar
    09:00-10:30 Gus, Hana, Ivo, Juno, Kai        # lab
    09:20 Dev, Esi
    10:40-11:00 Dev, Finn
    11:15-12:00 Esi, Finn, Gus, Hana             # lunch
    12:30-13:20 Gus, Hana, Ivo, Juno, Kai        # lecture
    13:40 Kai, Lena
    """
  stdout = """
    A rumor starts with Ana at 08:45.
    People can retell it after 15 minutes, and forget it after 120 minutes.

    08:45  Ana   Ana
    08:45  Ben   Ana → Ben 08:45
    08:50  Cleo  Ana → Cleo 08:50
    09:00  Dev   Ana → Dev 09:00
    09:00  Esi   Ana → Esi 09:00
    09:00  Finn  Ana → Finn 09:00
    11:15  Gus   Ana → Esi 09:16 (again) → Gus 11:15
    11:15  Hana  Ana → Esi 09:16 (again) → Hana 11:15
    12:30  Ivo   Ana → Esi 09:16 (again) → Gus 11:15 → Ivo 12:30
    12:30  Juno  Ana → Esi 09:16 (again) → Gus 11:15 → Juno 12:30
    12:30  Kai   Ana → Esi 09:16 (again) → Gus 11:15 → Kai 12:30
    13:40  Lena  Ana → Esi 09:16 (again) → Gus 11:15 → Kai 12:30 → Lena 13:40

    Reached 12 of 12 people.

    The meeting that mattered most: Ana, Ben, Cleo, Dev, Esi and Finn from 09:00 to 09:50. Without it, 9 people miss out.

    08:45  Ana   Ana
    08:45  Ben   Ana → Ben 08:45
    08:50  Cleo  Ana → Cleo 08:50
    never  Dev
    never  Esi
    never  Finn
    never  Gus
    never  Hana
    never  Ivo
    never  Juno
    never  Kai
    never  Lena

    Reached 3 of 12 people in the replay.

    """
  expect_report("--from Ana --delay 15 --forget 120", input, stdout)
}

test "a meeting matters most though its teller reminds its listener later" with scenarios {
  input = """
    people: Ana, Ben, Cai, Dev, Esi, Finn
    9:00 Ana, Ben
    9:05 Ben, Cai
    9:06 Ben, Dev
    9:08 Ana, Esi
    9:12 Ana, Esi
    9:20 Ana, Ben
    9:25 Ben, Finn

    """
  stdout = """
    A rumor starts with Ana at 09:00.
    People can retell it after 1 minute, and forget it after 10 minutes.

    09:00  Ana   Ana
    09:00  Ben   Ana → Ben 09:00
    09:05  Cai   Ana → Ben 09:00 → Cai 09:05
    09:06  Dev   Ana → Ben 09:00 → Dev 09:06
    09:08  Esi   Ana → Esi 09:08
    09:25  Finn  Ana → Esi 09:08 → Ana 09:12 (again) → Ben 09:20 (again) → Finn 09:25

    Reached 6 of 6 people.

    The meeting that mattered most: Ana and Ben at 09:00. Without it, 2 people miss out.

    09:00  Ana   Ana
    09:08  Esi   Ana → Esi 09:08
    09:20  Ben   Ana → Esi 09:08 → Ana 09:12 (again) → Ben 09:20
    09:25  Finn  Ana → Esi 09:08 → Ana 09:12 (again) → Ben 09:20 → Finn 09:25
    never  Cai
    never  Dev

    Reached 4 of 6 people in the replay.

    """
  expect_report("--from Ana --forget 10 -o film.svg", input, stdout)
}

test "no meeting is named if each has a stand-in or comes too early, as 1:00 does" with scenarios {
  input = """
    people: Ana, Ben, Cai
    9:00 Ana, Ben
    9:00-9:30 Ana, Ben
    1:00 Ben, Cai

    """
  stdout = """
    A rumor starts with Ana at 09:00.
    People can retell it after 1 minute, and never forget it.

    09:00  Ana  Ana
    09:00  Ben  Ana → Ben 09:00
    never  Cai

    Reached 2 of 3 people.

    No single meeting's loss would change who is reached, or when.

    """
  expect_report("--from Ana", input, stdout)
}
