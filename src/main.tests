// These tests run the real main on a simulated machine.
import server/scenarios { CommandResult, run_command, start_command, write_file }
import ./fixtures { example_json, limits_json, with_blocks_json }
import ./workshop { TypedRun, axle, point, trailer }

const example_report: [u8] = embed "../examples/light-trailer.txt"

fn with_tool(scene: fn()) {
  scenarios.run(main, autostart: false, () => {
    write_file("limits", limits_json)
    write_file("sheet", example_json)
    scene()
  })
}

// A loaded trailer with one axle, whose wheels each give this force.
fn trailer_json(newtons: Int, design_kg: Int = 10_000) -> Text {
  run = TypedRun { systems: [:main, :parking], readings: [point(6, newtons)] }
  trailer(design_kg, [axle(9000, 10_000, [run])]).source()
}

test "the example's report" with scenarios {
  with_tool(() => {
    expect run_command("limits sheet")
      == CommandResult { exit_code: 3, stdout: example_report.utf8_lossy() }
  })
}

test "the JSON is the library's whole report, and a retest keeps its exit code" with scenarios {
  report = brakes.judge(Sheet.read(example_json), Limits.read(limits_json))
  with_tool(() => {
    expect run_command("limits sheet --json")
      == CommandResult { exit_code: 3, stdout: json.encode(report) + "\n" }
  })
}

test "a plan follows the report and a blank line" with scenarios {
  lines = [
    "Load plan:",
    "trailer axle 1: load to 6,500 kg (add 3,400 kg)",
    "trailer: add 3,400 kg in all",
    "trailer main: forecast pass on locks, 43,195 N of 44,145 N",
  ]

  stdout = example_report.utf8_lossy() + "\n" + lines.join("\n") + "\n"
  with_tool(() => {
    expect run_command("limits sheet --plan") == CommandResult { exit_code: 3, stdout }
  })
}

// The report's JSON, with this as one more field.
fn with_plan(report_json: Str, plan_json: Str) -> Text {
  report_json.trim_suffix("}\n") + `,"plan":` + plan_json + "}\n"
}

test "other programs can rely on the names in a plan's JSON" with scenarios {
  plan_json = `{"vehicles":[{"vehicle":"trailer",`
    + `"axles":[{"axle":1,"planned_kg":6500,"add_kg":3400,"part_kg":0}],"add_kg":3400,"over_kg":0,`
    + `"forecasts":[{"system":"main","outcome":"pass_on_locks","newtons":43195,`
    + `"required_newtons":44145}]}]}`
  with_tool(() => {
    stdout = with_plan(run_command("limits sheet --json").stdout, plan_json)
    expect run_command("limits sheet --json --plan") == CommandResult { exit_code: 3, stdout }
  })
}

const readme: [u8] = embed "../README.md"
const small_trailer: [u8] = embed "../examples/small-trailer.json"

// Returns what's in each of README.md's blocks of this language.
fn readme_blocks(language: Str) -> List<Text> {
  page = readme.utf8_lossy()
  var blocks = List<Text>()
  for piece in page.split_text("```") {
    if piece.strip_prefix("{language}\n") is some(block) { blocks.push(block) }
  }

  blocks
}

test "README.md's example runs as it's shown" with scenarios {
  [sheet_json, plan_json] = readme_blocks("json") else panic("it shows a sheet and a plan")
  [report, load_plan] = readme_blocks("text") else panic("it shows a report and a plan")
  expect sheet_json == small_trailer.utf8_lossy()
  command = "tmp/main examples/limits.json examples/small-trailer.json"
  expect readme_blocks("sh") == ["stet build\n{command}\n", "{command} --plan\n"]

  with_tool(() => {
    write_file("sheet", small_trailer)
    expect run_command("limits sheet") == CommandResult { exit_code: 3, stdout: report }
    expect run_command("limits sheet --plan").stdout == report + "\n" + load_plan
    expect run_command("limits sheet --plan --json").stdout
      == with_plan(run_command("limits sheet --json").stdout, plan_json.words().list().join(""))
  })
}

test "a sheet with no retest finding needs no plan, and keeps its exit code" with scenarios {
  (newtons, code) = each((30_000, 0), (23_000, 0), (20_000, 1))
  with_tool(() => {
    write_file("sheet", trailer_json(newtons))
    words = run_command("limits sheet").stdout + "\nLoad plan: none needed\n"
    expect run_command("limits sheet --plan") == CommandResult { exit_code: code, stdout: words }
    encoded = with_plan(run_command("limits sheet --json").stdout, `{"vehicles":[]}`)
    expect run_command("limits sheet --plan --json")
      == CommandResult { exit_code: code, stdout: encoded }
  })
}

test "a sheet that fails still gets its plan, and its exit code" with scenarios {
  with_tool(() => {
    write_file("sheet", example_json.replace("3300", "9900"))  // The truck now drags far too much.
    planned = run_command("limits sheet --plan")
    expect planned.exit_code == 1 and planned.stdout.contains("trailer: add 3,400 kg in all\n")
  })
}

test "a sheet that's refused gets no plan" with scenarios {
  with_tool(() => {
    write_file("sheet", trailer_json(-1))
    expect run_command("limits sheet --plan") == run_command("limits sheet")
  })
}

test "a block's weight changes nothing without a plan" with scenarios {
  block_kg = each("1", "200", "500")
  arguments = each("limits sheet", "limits sheet --json")
  with_tool(() => {
    without_blocks = run_command(arguments)
    write_file("limits", with_blocks_json(block_kg))
    expect run_command(arguments) == without_blocks
  })
}

test "the command plans in the supplied blocks" with scenarios {
  with_tool(() => {
    write_file("limits", with_blocks_json("500"))
    words = run_command("limits sheet --plan")
    expect words.exit_code == 3 and words.stdout.starts_with(example_report.utf8_lossy())
    expect words.stdout.contains("trailer axle 1: load to 6,600 kg (add 3,500 kg)\n")
    encoded = run_command("limits sheet --plan --json")
    expect encoded.exit_code == 3
      and encoded.stdout.contains(`"planned_kg":6600,"add_kg":3500,"part_kg":0}`)
  })
}

test "a bad block weight is refused by name, with or without a plan" with scenarios {
  block_kg = each("0", "-500", "2.5", "4294967296", "null", `"500"`)
  arguments = each("limits sheet", "limits sheet --plan")
  with_tool(() => {
    write_file("limits", with_blocks_json(block_kg))
    refused = run_command(arguments)
    expect refused.exit_code == 2 and refused.stdout == "" and refused.stderr.contains("block_kg")
  })
}

test "wrong arguments aren't taken for a verdict" with scenarios {
  arguments = each("limits", "sheet limits", "limits sheet --jsno")
  with_tool(() => {
    refused = run_command(arguments)
    expect refused.exit_code == 2 and refused.stdout == "" and refused.stderr != ""
  })
}

test "each verdict has its exit code, in words and in JSON" with scenarios {
  (newtons, name, code) = each((30_000, "pass", 0), (23_000, "advisory", 0), (20_000, "fail", 1))
  with_tool(() => {
    write_file("sheet", trailer_json(newtons))
    words = run_command("limits sheet")
    expect words.exit_code == code and words.stdout.starts_with("Verdict: {name.upper_ascii()}\n")
    encoded = run_command("limits sheet --json")
    expect encoded.exit_code == code and json.parse(encoded.stdout).at("verdict").text() == name
  })
}

test "bad input gets a message and no verdict" with scenarios {
  with_tool(() => {
    expect run_command("limits absent")
      == CommandResult { exit_code: 2, stderr: "brake-test: \"absent\": no such file or folder\n" }

    write_file("sheet", trailer_json(-1))
    refused = run_command("limits sheet")
    expect refused.exit_code == 2 and refused.stdout == ""
    expect refused.stderr.contains("trailer.axles[0].left.runs[0].readings[0].newtons")

    write_file("limits", limits_json.replace("55", "49"))
    expect run_command("limits sheet") == CommandResult {
      exit_code: 2,
      stderr: "brake-test: limits: \"main.truck\": has advise_below under fail_below\n",
    }
  })
}

test "a design weight that's typed in tonnes gets a message and no verdict" with scenarios {
  with_tool(() => {
    write_file("sheet", trailer_json(20_000, design_kg: 10))
    expect run_command("limits sheet") == CommandResult {
      exit_code: 2,
      stderr: "brake-test: sheet: \"trailer.axles[0].design_kg\": "
        + "is more than twice its vehicle's design weight\n",
    }
  })
}

test "a report that's lost isn't taken for a verdict" with scenarios {
  with_tool(() => {
    process = start_command("limits sheet")
    process.close_output()
    expect process.wait_for_exit(1m) == 2
  })
}
