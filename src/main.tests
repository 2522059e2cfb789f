// These tests run the real main on a simulated machine.
import server/scenarios { CommandResult, check_all_or_nothing, read_file, run_command, write_file }

const sample = `{"kind": "full", "timestamp": "2027-01-08T23:50:00-03:00", "edition": "v1"}`

fn with_tool(scene: fn()) {
  scenarios.run(main, autostart: false, files: [("sample.json", sample)], scene)
}

fn refused(exit_code: u8, message: Str) -> CommandResult {
  CommandResult { exit_code, stderr: "busboard: {message}\n" }
}

test "a sample is encoded, and decodes to what it said" with scenarios {
  with_tool(() => {
    expect run_command("encode - -o feed.pb", input: sample) == CommandResult {}
    expect run_command("decode feed.pb") == CommandResult {
      stdout: """
        \{
          "kind": "full",
          "timestamp": "2027-01-09T02:50:00Z",
          "edition": "v1",
          "entities": []
        }

        """,
    }
  })
}

test "a misspelled field in a sample is refused" with scenarios {
  with_tool(() => {
    expect run_command("encode -", input: sample.replace("edition", "editon")) == refused(
      1,
      "- isn't a valid sample: line 1: editon isn't allowed here. Did you mean edition?",
    )
  })
}

test "a feed that's damaged or missing is refused" with scenarios {
  with_tool(() => {
    write_file("short.pb", "\n\n2.0")
    expect run_command("decode short.pb")
      == refused(1, "short.pb isn't a valid feed message: it ends in the middle of a field")
    expect run_command("decode gone.pb") == refused(2, "gone.pb: no such file or folder")
  })
}

test "encoding doesn't overwrite its own sample" with scenarios {
  with_tool(() => {
    expect run_command("encode sample.json -o ./sample.json")
      == refused(2, "--out would overwrite the sample")
    expect read_file("sample.json") == sample
  })
}

test "whatever fails, an encoded file is whole or absent" with scenarios {
  with_tool(() => check_all_or_nothing("encode sample.json -o feed.pb", reads: ["decode feed.pb"]))
}
