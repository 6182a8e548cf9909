// Lists and options that are refused, each with its message and exit code.
import server/scenarios { run_command, write_file }
import ./tool { refusal, with_tool }

test "each refusal has its message and exit code" with scenarios {
  with_tool(() => {
    expect run_command("- --from Ana", input: "people: Ana\n9:00 Ana, Bo")
      == refusal(1, `line 2: Bo isn't on any "people:" line`)
    expect run_command("- --from Ana", input: [0xff]) == refusal(1, "the list isn't UTF-8")
    expect run_command("x --from Ana") == refusal(2, `"x": no such file or folder`)
    expect run_command("in --from Zed") == refusal(2, "--from: Zed isn't one of the people")
    expect run_command("in --from Ana --at noon")
      == refusal(2, "--at needs a time from 00:00 to 23:59")
    expect run_command("in --from Ana --delay -1").exit_code == 2
    expect run_command("in --from Ana --forget 0").exit_code == 2
    expect run_command("in --from Ana --pace 0s").exit_code == 2
  })
}

test "an empty span, or a name twice in a meeting, is a mistake on its line" with scenarios {
  with_tool(() => {
    expect run_command(
      "- --from Ana",
      input: "people: Ana, Ben\n9:00 Ana, Ben\n10:00-10:00 Ana, Ben\n",
    ) == refusal(1, "line 3: 10:00-10:00 doesn't end after it starts")
    expect run_command(
      "- --from Ana",
      input: "people: Ana, Ben, Cai\n9:00-9:30 Ana, Ben, Cai\n10:00-10:30 Ana, Ben, ana\n",
    ) == refusal(1, "line 3: ana is named twice in this meeting")
  })
}

test "a numbered name is a mistake on its line, and drops nobody" with scenarios {
  (input, line_number) = each(
    ("people: Ana, Ben, Guest #1\n9:00 Ana, Guest #1, Ben\n", 1),
    ("people: Ana, Ben, Guest\n8:30 Ana, Guest\n9:00 Ana, Guest#2, Ben\n", 3),
  )
  message = `names and titles can't hold "#": for a comment, put a space after it`
  with_tool(() => {
    expect run_command("- --from Ana", input: input) == refusal(1, "line {line_number}: {message}")
  })
}

test "an empty, unclosed or stray title is a mistake on its line" with scenarios {
  (line, message) = each(
    ("[  ] 10:00 Ana, Ben", "a title is empty"),
    ("[Lab #B] 10:00-11:00 Ana, Ben", `a title needs a "]" to end it, before any "#"`),
    (
      "[Lab #2] 10:00-11:00 Ana, Ben",
      `names and titles can't hold "#": for a comment, put a space after it`,
    ),
    (
      "[Visitors] people: Cai",
      `a title goes before a meeting's time, as in "[Seminar] 09:00 Ana, Ben"`,
    ),
  )
  input = "people: Ana, Ben\n[Seminar] 9:00-9:50 Ana, Ben\n{line}\n"
  with_tool(() => {
    expect run_command("- --from Ana", input: input) == refusal(1, "line 3: {message}")
  })
}

test "a title or a name with nothing visible in it is a mistake on its line" with scenarios {
  (input, message) = each(
    ("people: Ana, Ben\n[\u{200b}] 9:00 Ana, Ben\n", "line 2: a title has nothing visible in it"),
    ("people: Ana, Ben\n[\u{ffff}] 9:00 Ana, Ben\n", "line 2: a title has nothing visible in it"),
    ("people: Ana, \u{200b}\n", "line 1: a name has nothing visible in it"),
    (
      "people: Ana, Ben\n9:00 Ana, Ben\npeople: Cai, \u{200b} \u{2060}\n",
      "line 3: a name has nothing visible in it",
    ),
  )
  with_tool(() => {
    expect run_command("- --from Ana", input: input) == refusal(1, message)
  })
}

test "a misspelled name is a stranger, on its line" with scenarios {
  with_tool(() => {
    expect run_command("- --from Ana", input: "people: Ana, Ben\n9:00 Ana, Ben\n9:30 Ben, Cia\n")
      == refusal(1, `line 3: Cia isn't on any "people:" line`)
  })
}

test "the film may not replace the list, even by another spelling of its name" with scenarios {
  with_tool(() => {
    write_file("day.txt", "people: Ana, Ben\n9:00 Ana, Ben\n")
    expect run_command("day.txt --from Ana -o ./day.txt")
      == refusal(2, "--out would replace the list")
  })
}
