// These tests run the real main on a simulated machine. Those here are about the command itself:
// its options, its files and its exit codes. end_to_end/ has a file for each other subject.
import tasks
import server/scenarios { CommandResult, run_command, start_command, write_file }
import ./drawn { captions_in }

const example_map: [u8] = embed "../example/map.txt"
const example_riders: [u8] = embed "../example/riders.txt"
const expected_outputs = embed "../test/expected/"

// The strips in a file of test/expected, which has a folder for each subject.
pub fn expected(name: Str) -> Text {
  (_, bytes) = expected_outputs.first_where(file => file.0 == "{name}.txt")
    else panic("test/expected has no {name}.txt")
  bytes.utf8_lossy()
}

// The files "map" and "riders" hold the example, until the scene writes its own.
pub fn with_tool(scene: fn()) {
  scenarios.run(
    main,
    autostart: false,
    files: [("map", example_map), ("riders", example_riders)],
    scene,
  )
}

pub fn refusal(exit_code: u8, message: Str) -> CommandResult {
  CommandResult { exit_code, stderr: "strips: {message}\n" }
}

// The captions from a run that has no warnings.
pub fn captions(arguments: Str) -> List<Text> {
  result = run_command("map riders {arguments}".trim())
  expect result.exit_code == 0 and result.stderr == ""
  captions_in(result.stdout)
}

test "prints a rider's strips" with scenarios {
  with_tool(() => {
    expect run_command("map riders --rider anneke")
      == CommandResult { stdout: expected("main/anneke") }
  })
}

test "prints every rider's unless some are chosen" with scenarios {
  with_tool(() => {
    everyone = run_command("map riders")
    expect everyone.stdout
      == "{expected("main/anneke")}\n{run_command("map riders --rider Bram").stdout}"
    expect run_command("map riders --rider Bram --rider Anneke") == everyone
  })
}

test "nothing is written if a rider can't get home" with scenarios {
  with_tool(() => {
    write_file("map", "junction 1 A\njunction 2 B\nlink 1 -> 2: 5 m")
    write_file("riders", "rider Bo\nhome 1\nwork 1\nrider Ann\nhome 1\nwork 2")
    expect run_command("map riders") == refusal(1, "Ann's ride home has no way from 2 B to 1 A")
  })
}

test "the smallest strips split a long name, and give long distances a line each" with scenarios {
  with_tool(() => {
    write_file(
      "map",
      """
        junction 1 Gasselternijveenschemond
        junction 345 Ver
        junction 2 Thuis
        link 1 Gasselternijveenschemond <-> 345 Ver: 4294967295 m
        link 345 Ver <-> 2 Thuis: 1 m
        """,
    )
    write_file("riders", "rider Dirk\n  home 1 Gasselternijveenschemond\n  work 2 Thuis\n")
    expect run_command("map riders --width 32 --panel-length 40")
      == CommandResult { stdout: expected("main/smallest") }
  })
}

test "a mistake is reported with its file and line" with scenarios {
  with_tool(() => {
    write_file("empty", "# nobody yet")
    write_file("vague", "rider Ann\nhome 12")
    expect run_command("riders map")
      == refusal(1, "riders:1: expected 'junction', 'link' or 'group', but found 'rider'")
    expect run_command("map vague") == refusal(
      1,
      "vague:2: several junctions are numbered 12, so write one of: 12 Hembrug, 12 Oostzaan",
    )
    expect run_command("map empty") == refusal(1, "empty: there are no riders")
  })
}

test "a rider's work can't be a number that several junctions share" with scenarios {
  with_tool(() => {
    write_file(
      "map",
      """
        junction 1 Zuid
        junction 2 Noord
        junction 2 Polder
        link 1 <-> 2 Noord: 100 m
        """,
    )
    write_file("riders", "rider Bo\n  home 1\n  work 2\n")
    expect run_command("map riders") == refusal(
      1,
      "riders:3: several junctions are numbered 2, so write one of: 2 Noord, 2 Polder",
    )
  })
}

test "a wrong command line" with scenarios {
  with_tool(() => {
    expect run_command("map x") == refusal(2, "x: no such file or folder")
    expect run_command("map riders --rider Cas") == refusal(2, "there's no rider named Cas")
    for arguments in ["map", "map riders --width 31", "map riders --panel-length 241"] {
      expect run_command(arguments).exit_code == 2
    }

    expect run_command("--help").stdout.contains("usage")
  })
}

test "a reader that goes away ends the tool with 141" with scenarios {
  with_tool(() => {
    process = start_command("map riders")
    process.close_output()
    expect process.wait_for_exit(1m) == 141
  })
}

test "--html saves a page, but never over an input or after a mistake" with scenarios {
  with_tool(() => {
    expect run_command("map riders --html page") == CommandResult {}
    page = scenarios.read_file("page") else ""
    expect page.starts_with("<!doctype html>") and page.contains("Take detour A")

    expect run_command("map riders --html ./map") == refusal(2, "--html would overwrite map")
    expect run_command("map riders --html riders") == refusal(2, "--html would overwrite riders")
    expect run_command("map map --html page").exit_code == 1
    expect scenarios.read_file("page") == page
    expect run_command("map riders --html nowhere/page")
      == refusal(3, "couldn't write the strips: nowhere/page: no such file or folder")
  })
}

// Changes one byte of the example, or truncates it there.
test "damaged input doesn't crash or hang the program" (
  in_map: Bool,
  position: u16,
  new_byte: u8?,
) {
  var map = copy example_map, commutes = copy example_riders
  edit input = if in_map { map } else { commutes }
  index = Int(position) % input.size
  if new_byte is some(byte) { input[index] = byte } else { input.truncate(index) }
  _ = tasks.isolated(
    limits: tasks.Limits { cpu: :total(1s), memory: 1 << 28 },
    () => output_size(map.utf8_lossy(), commutes.utf8_lossy()),
  )
}

fn output_size(map: Str, commutes: Str) -> Int {
  {
    network = map_file.read(map)
    everyone = riders_file.read(commutes, network)
    day = Day.new(network)
    strips = everyone.flat_map(rider => commute.plan(day, rider).strips)
    text_strips.draw(strips, Format {}).size
  } catch _ {
    0
  }
}
