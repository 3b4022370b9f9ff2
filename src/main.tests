// How main reads its input, and how it fails. The rules are tested in transcripts/, and against a
// model in random_runs.tests.
import server/scenarios { CommandResult, run_command }

// Runs the real main on a simulated machine.
pub fn expect_run(input: Str, expected: CommandResult) {
  scenarios.run(main, autostart: false, () => { expect run_command("", input: input) == expected })
}

test "a missing message stops the run" with scenarios {
  expect_run("show B\ndeliver 1\nshow A\n", CommandResult {
    exit_code: 1,
    stdout: "standby\n",
    stderr: "line 2: missing\n",
  })
}

test "a malformed line stops the run, and blank lines count toward its number" with scenarios {
  expect_run("show P\n\ncrash P\n", CommandResult {
    exit_code: 2,
    stdout: "printer\n",
    stderr: "line 3: malformed\n",
  })
}

test "a failback at the printer is malformed" with scenarios {
  expect_run("show B\nfailback P\n", CommandResult {
    exit_code: 2,
    stdout: "standby\n",
    stderr: "line 2: malformed\n",
  })
}

test "a clear at the printer, or of one job, is malformed" with scenarios {
  expect_run("clear A\nclear P\nshow A\n", CommandResult {
    exit_code: 2,
    stdout: "cleared 0\n",
    stderr: "line 2: malformed\n",
  })

  expect_run("submit A j\nclear A j\nshow A\n", CommandResult {
    exit_code: 2,
    stdout: "copying | 1 A>B COPY j\n",
    stderr: "line 2: malformed\n",
  })
}

test "a line is checked even if its node is down" with scenarios {
  expect_run("crash A\nsubmit A J\n", CommandResult {
    exit_code: 2,
    stdout: "ok\n",
    stderr: "line 2: malformed\n",
  })
}

test "the input may be empty, use CR LF or lack its last line ending" with scenarios {
  expect_run("", CommandResult {})
  expect_run("show A\r\n\r\nshow B", CommandResult { stdout: "primary\nstandby\n" })
}

test "extra spaces are ignored, but a tab is malformed even alone" with scenarios {
  expect_run("  submit   A  j \r\n \r\nshow A\r\n\t\nshow B", CommandResult {
    exit_code: 2,
    stdout: "copying | 1 A>B COPY j\nprimary j=copying\n",
    stderr: "line 4: malformed\n",
  })
}

test "a message number may have leading zeros, and number 0 is missing" with scenarios {
  expect_run("tick A\ndeliver 001\ndeliver 0\n", CommandResult {
    exit_code: 1,
    stdout: "primary | 1 A>B BEAT\nok\n",
    stderr: "line 3: missing\n",
  })

  expect_run("tick A\ndeliver 001\ndeliver 000000001\ndeliver 0\nshow A\n", CommandResult {
    exit_code: 1,
    stdout: "primary | 1 A>B BEAT\nok\nok\n",
    stderr: "line 4: missing\n",
  })
}

test "names are listed in byte order, and one over 32 characters is malformed" with scenarios {
  longest = "z".repeat(32)
  var input = "", stdout = ""
  for at, job in [longest, "a0", "9", "a-", "10", "-", "a"] {
    input.add("submit A {job}\n")
    stdout.add("copying | {at + 1} A>B COPY {job}\n")
  }

  input.add("show A\nsubmit A {longest}z\nshow A\n")
  stdout.add("primary -=copying 10=copying 9=copying a=copying a-=copying a0=copying")
  stdout.add(" {longest}=copying\n")
  expect_run(input, CommandResult { exit_code: 2, stdout, stderr: "line 9: malformed\n" })
}

test "a byte-order mark is only ignored at the start of the input" with scenarios {
  expect_run("\u{feff}show A\n\u{feff}show A\n", CommandResult {
    exit_code: 2,
    stdout: "primary\n",
    stderr: "line 2: malformed\n",
  })
}

test "command-line arguments are ignored" with scenarios {
  scenarios.run(main, autostart: false, () => {
    expect run_command("--help file", input: "show A\n") == CommandResult { stdout: "primary\n" }
  })
}
