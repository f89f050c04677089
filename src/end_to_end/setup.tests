// Setting up a scheme.
import server/scenarios { check_all_or_nothing, check_concurrent }
import ../main { expect_bad_usage, expect_refusal, on_empty_machine, output_of }

test "a scheme is set up once, and on purpose" with scenarios {
  on_empty_machine(() => {
    expect_bad_usage("drivers", "that folder has no scheme")
    expect_bad_usage("init --answer-time 0s", "1s or more")
    expect output_of("init") == "The scheme is set up.\n"
    expect_refusal("init", "that folder already has a scheme")
    expect_bad_usage("--dir elsewhere drivers", "that folder has no scheme")
  })
}

test "whatever fails, a scheme is set up completely or not at all" with scenarios {
  folder = each("village", "new/inner/village")
  on_empty_machine(() => check_all_or_nothing("--dir {folder} init", reads: [
    "--dir {folder} drivers",
  ]))
}

test "of two commands that set up a scheme at once, only one does" with scenarios {
  on_empty_machine(() => check_concurrent("init --answer-time 1h", "init --answer-time 2h"))
}

test "a command that races with setting up finds a whole scheme or none" with scenarios {
  (first, second) = each(
    ("init", "add-driver ann --phone 01 --seats 3"),
    ("add-driver ann --phone 01 --seats 3", "init"),
  )
  on_empty_machine(() => check_concurrent(first, second, reads: ["drivers"]))
}
