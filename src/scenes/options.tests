// Command lines that are refused.
import server/scenarios { write_file }
import ../test_helpers/builder { expect_refusal, in_scene }
import ../test_helpers/events { output }
import ../test_helpers/parts { streams, streams_of, two_parts }
import ../test_helpers/split_run { finished_files, header }

with scenarios

test "an earlier run's file is left alone" {
  parts = each<List<Text>>(two_parts, ["tracker"])
  option = each("", "--max-jump off", "--max-jump 1", "--last 0")
  in_scene(() => {
    write_file("run.jsonl", "earlier")
    expect_refusal("{streams_of(parts)} --out run.jsonl {option}", "exists")
    expect output() == "earlier"
  })
}

test "options that can't work are refused" {
  in_scene(() => {
    expect_refusal("--out run.jsonl", "at least one --stream")
    expect_refusal("--out run.jsonl -s a.b=host:1", "a part's name")
    expect_refusal("--out run.jsonl -s a=host:1 -s a=host:2", "the same name")
    expect_refusal("--out run.jsonl -s a=host", "HOST:PORT")
    expect_refusal("--out run.jsonl -s a=host:1 --distance 0", "--distance")
    expect_refusal("--out run.jsonl -s a=host:1 --memory lots", "must be a size")
    expect_refusal("--out run.jsonl -s a=host:1 --memory 1M", "a --memory of at least 22M")
    expect_refusal("--out run.jsonl -s a=host:1 --max-fragment 4G", "less than 4G")
    expect_refusal("--out run.jsonl -s a=host:1 --timeout 0s", "above 0s")
    expect_refusal("--out run.jsonl -s a=host:1 --hold=-1s", "has to be a length of time")
    expect_refusal("--out run.jsonl -s a=host:1 -s b=host:2 --max-jump off --memory 1M", "--memory")
    for value in ["0", "-1", "never", "OFF", "1.5", "9223372036854775808"] {
      expect_refusal("--out run.jsonl -s a=host:1 -s b=host:2 --max-jump {value}", "--max-jump")
    }

    for value in ["-1", "9223372036854775808", "1.5", "1K", "0x10", "off"] {
      expect_refusal("--out run.jsonl -s a=host:1 -s b=host:2 -s c=host:3 --last {value}", "--last")
    }
  })
}

test "a folder that exists is refused, and left alone" {
  in_scene(() => {
    write_file("run/index.jsonl", header)
    expect_refusal("{streams} --out run --split 1M", "exists")
    expect finished_files() == []
  })
}

test "options that can't split a run are refused" {
  (options, message) = each(
    ("--split 0", "--split must"),
    ("--split-every 10s", "needs --split"),
    ("--split 1M --split-every 0s", "--split-every must"),
    ("--split 1M --memory 1M", "--memory"),
  )

  in_scene(() => {
    expect_refusal("{streams} --out run {options}", message)
    expect not scenarios.main_host().edit_disk(disk => disk.is_folder("run"))
  })
}

test "--resume needs --split" {
  in_scene(() => expect_refusal("{streams} --out run --resume", "needs --split"))
}

test "a part that's named twice is refused before any file is made" {
  in_scene(() => expect_refusal("{streams} -s calo=127.0.0.1:7004 --out run.jsonl", "same name"))
}
