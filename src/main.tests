// These tests run the real main on a simulated machine.
import server/scenarios { CommandResult, run_command, start_command, write_file }
import ./fixtures { limits_json }

const example: [u8] = embed "../examples/light-trailer.json"
const example_report: [u8] = embed "../examples/light-trailer.txt"

fn with_tool(scene: fn()) {
  scenarios.run(main, autostart: false, () => {
    write_file("limits", limits_json)
    write_file("sheet", example)
    scene()
  })
}

// A loaded trailer with one axle, whose wheels each give this force.
fn trailer_json(newtons: Int) -> Text {
  run = `{"systems":["main","parking"],"readings":[{"bar":6,"newtons":` + "{newtons}" + "}]}"
  wheel = `{"drag_newtons":0,"runs":[` + run + "]}"
  axle = `{"weight_kg":9000,"design_kg":10000,"left":` + wheel + `,"right":` + wheel + "}"
  `{"trailer":{"design_kg":10000,"axles":[` + axle + "]}}"
}

test "the example's report" with scenarios {
  with_tool(() => {
    expect run_command("limits sheet")
      == CommandResult { exit_code: 3, stdout: example_report.utf8_lossy() }
  })
}

test "the JSON is the library's whole report, and a retest keeps its exit code" with scenarios {
  report = brakes.judge(Sheet.read(example), Limits.read(limits_json))
  with_tool(() => {
    expect run_command("limits sheet --json")
      == CommandResult { exit_code: 3, stdout: json.encode(report) + "\n" }
  })
}

test "wrong arguments aren't taken for a verdict" with scenarios {
  arguments = each("limits", "sheet limits", "limits sheet --jsno")
  with_tool(() => {
    refused = run_command(arguments)
    expect refused.exit_code == 2 and refused.stdout == "" and refused.stderr != ""
  })
}

test "each verdict has its exit code, in words and in JSON" with scenarios {
  (newtons, name, code) = each((30_000, "pass", 0), (23_000, "advisory", 0), (20_000, "fail", 1))
  with_tool(() => {
    write_file("sheet", trailer_json(newtons))
    words = run_command("limits sheet")
    expect words.exit_code == code and words.stdout.starts_with("Verdict: {name.upper_ascii()}\n")
    encoded = run_command("limits sheet --json")
    expect encoded.exit_code == code and json.parse(encoded.stdout).at("verdict").text() == name
  })
}

test "bad input gets a message and no verdict" with scenarios {
  with_tool(() => {
    expect run_command("limits absent")
      == CommandResult { exit_code: 2, stderr: "brake-test: \"absent\": no such file or folder\n" }

    write_file("sheet", trailer_json(-1))
    refused = run_command("limits sheet")
    expect refused.exit_code == 2 and refused.stdout == ""
    expect refused.stderr.contains("trailer.axles[0].left.runs[0].readings[0].newtons")

    write_file("limits", limits_json.replace("55", "49"))
    expect run_command("limits sheet") == CommandResult {
      exit_code: 2,
      stderr: "brake-test: limits: \"main.truck\": has advise_below under fail_below\n",
    }
  })
}

test "a design weight that's typed in tonnes gets a message and no verdict" with scenarios {
  with_tool(() => {
    write_file("sheet", trailer_json(20_000).replace(`{"design_kg":10000`, `{"design_kg":10`))
    expect run_command("limits sheet") == CommandResult {
      exit_code: 2,
      stderr: "brake-test: sheet: \"trailer.axles[0].design_kg\": "
        + "is more than twice its vehicle's design weight\n",
    }
  })
}

test "a report that's lost isn't taken for a verdict" with scenarios {
  with_tool(() => {
    process = start_command("limits sheet")
    process.close_output()
    expect process.wait_for_exit(1m) == 2
  })
}
