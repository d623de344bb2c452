// These tests run the real main on a simulated machine.
import server/scenarios { run_command }

fn expect_refusal(arguments: Str, message: Str) {
  result = run_command("--out run.jsonl {arguments}")
  expect result.exit_code == 2 and result.stderr.contains(message)
}

test "options that can't work are refused" with scenarios {
  scenarios.run(main, autostart: false, () => {
    expect_refusal("", "at least one --stream")
    expect_refusal("-s a.b=host:1", "a part's name")
    expect_refusal("-s a=host:1 -s a=host:2", "the same name")
    expect_refusal("-s a=host", "HOST:PORT")
    expect_refusal("-s a=host:1 --distance 0", "--distance")
    expect_refusal("-s a=host:1 --memory lots", "must be a size")
    expect_refusal("-s a=host:1 --memory 1M", "a --memory of at least 22M")
    expect_refusal("-s a=host:1 --max-fragment 4G", "less than 4G")
  })
}
