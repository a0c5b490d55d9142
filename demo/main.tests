import server/scenarios { CommandResult, run_command }

fn expect_run(arguments: Str, input: Str, expected: CommandResult) {
  scenarios.run(
    main,
    autostart: false,
    () => expect run_command(arguments, input: input) == expected,
  )
}

fn refusal(message: Str) -> CommandResult {
  CommandResult { exit_code: 1, stderr: "error: {message}\n" }
}

test "it sorts its input, and reports the memory" with scenarios {
  sorted = CommandResult { stdout: "-7\n5\n42\n42\n", stderr: "sorted 4 numbers in 32 bytes\n" }
  expect_run("4 -10 100", "42\n-7\n42\n5\n", sorted)
}

test "it sorts an empty input" with scenarios {
  expect_run("5 0 10", "", CommandResult { stderr: "sorted 0 numbers in 32 bytes\n" })
}

test "a number may have spaces around it, and its line may end in CR LF" with scenarios {
  sorted = CommandResult { stdout: "7\n", stderr: "sorted 1 number in 32 bytes\n" }
  expect_run("5 0 10", " 7 \r\n", sorted)
}

test "with --reverse, it prints the highest first, and the same report" with scenarios {
  (options, bytes) =
    each(("", 32), ("--tight ", 32), ("--bytes 64 ", 64), ("--tight --bytes 64 ", 64))
  sorted = CommandResult {
    stdout: "42\n42\n5\n-7\n",
    stderr: "sorted 4 numbers in {bytes} bytes\n",
  }

  expect_run("{options}--reverse 4 -10 100", "42\n-7\n42\n5\n", sorted)
}

test "with --tight, a million eight-digit numbers get under a mebibyte" with scenarios {
  (options, bytes) = each(("--tight --bytes 1038000", "1,038,000"), ("--tight", "1,029,328"))
  sorted = CommandResult {
    stdout: "7\n42\n42\n99999999\n",
    stderr: "sorted 4 numbers in {bytes} bytes\n",
  }

  expect_run("{options} 1000000 0 99999999", "42\n99999999\n7\n42\n", sorted)
}

test "it prints no numbers if one is refused" with scenarios {
  (arguments, input, message) = each(
    ("2 0 9", "1\nten\n", "line 2 isn't an integer"),
    ("5 0 10", "3\n\n4\n", "line 2 isn't an integer"),
    ("2 0 9", "1\n10\n", "10 is outside the declared range"),
    ("2 0 9", "1\n2\n3\n", "there are more numbers than the declared count of 2"),
    ("2 9 0", "", "the lowest number is above the highest"),
    ("2 0 9 --bytes 8", "", "that count and range need at least 32 bytes"),
    ("--bytes 1038000 1000000 0 99999999", "", "that count and range need at least 1070344 bytes"),
    ("--tight --bytes 8 1000000 0 100", "", "that count and range need at least 216 bytes"),
  )

  expect_run(arguments, input, refusal(message))
}

test "a bad count is turned down as a mistake in the arguments" with scenarios {
  message = "demo: COUNT must be at least 0, and not too large (see --help)\n"
  count = each("-1", "72057594037927937")
  expect_run("{each("", "--tight ")}{count} 0 9", "", CommandResult {
    exit_code: 2,
    stderr: message,
  })
}
