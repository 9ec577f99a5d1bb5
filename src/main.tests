// What the tests in end_to_end/ share. They run the real main on a simulated machine, and each file
// there has one subject.
import extra/tui
import server/scenarios { CommandResult, HostProcess, becomes_true, run_command, start_command }
import ./samples { shop_file }

// Runs the scene on a machine whose shop.txt holds the listing.
pub fn with_shop(listing: [u8], scene: fn()) {
  scenarios.run(main, autostart: false, files: [("shop.txt", listing)], scene)
}

// The shop of examples/shop.txt, for a test that needs a choice of tools.
pub fn in_example_shop(scene: fn()) { with_shop(shop_file, scene) }

pub const one_of_each = """
  gauge x 5 to 600 r 60 to 250
  punch P88 angle 88 radius 0.8
  die V16 angle 88 opening 16 height 100
  """

pub fn with_resolution(steps: Str, scene: fn()) {
  with_shop("{one_of_each}\nresolution {steps}\n", scene)
}

// The three lines that a job starts with. The usual punch is the one in `one_of_each`.
pub fn job_start(punch: Str = "P88") -> Text { "thickness 2\npunch {punch}\ndie V16\n" }

pub const start_answers =
  "Still needed: punch, die, bend.\nStill needed: die, bend.\nStill needed: bend.\n"

// The answer to `bend 90 FLANGE outside`, straight after `job_start()`.
pub fn first_table(flange: Str, x: Str) -> Text {
  """
    2 mm sheet, punch P88, die V16
    step  bend  angle  flange (mm)  side     lift (mm)  X (µm)  R (µm)
       1  B1       90  {flange.pad_start(11)}  outside          0  {x.pad_start(6)}  101000

    """
}

// Pipes in `job_start()`, and then the lines.
pub fn run_lines(lines: Str) -> CommandResult {
  run_command("shop.txt", input: job_start() + lines)
}

pub const three_bends = "bend 90 20 outside\nbend 90 30 outside\nbend 90 40 outside\n"

// The terminal's rows, without those that are blank.
pub fn screen(console: HostProcess) -> Text {
  var pane = tui.Pane.new(80, 24, 0)
  _ = pane.push(console.terminal_output().bytes)
  pane.frame(0)
    .text()
    .lines()
    .map(row => row.trim_end())
    .filter(row => not row.is_empty())
    .join("\n")
}

// Types the keys, and waits for the screen to end with the text.
pub fn press(console: HostProcess, keys: Str, expected: Str) {
  console.type_text(keys)
  _ = becomes_true(1s, () => screen(console).ends_with(expected))
  expect screen(console).last_bytes(expected.size) == expected
}

pub fn open_console(lines: Str = "") -> HostProcess {
  console = start_command("shop.txt", has_terminal: true)
  press(console, lines.replace("\n", "\r"), "\nbackgauge>")
  console
}

// The keys of a paste that the terminal marks, and then Enter.
pub fn pasted(text: Str) -> Text { "\u{1b}[200~{text}\u{1b}[201~\r" }
