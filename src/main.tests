// Runs the real main on a simulated machine, for the tests in command/.
import server/scenarios { read_file_bytes, run_command }
import ./decoding { Image, decode_png }

pub fn with_tool(commands: fn()) {
  scenarios.run(main, autostart: false, files: [("old.png", "an old picture")], commands)
}

// Draws new.png, and returns its bytes.
pub fn saved_file(arguments: Str) -> List<u8> {
  expect run_command("{arguments} -o new.png").exit_code == 0
  read_file_bytes("new.png") else panic("nothing was written")
}

pub fn unsmoothed_image(arguments: Str) -> Image {
  decode_png(saved_file("--smooth 1 {arguments}"))
}

// Returns the line that --show prints.
pub fn shown(arguments: Str) -> Text {
  outcome = run_command("{arguments} --show")
  expect outcome.exit_code == 0 and outcome.stderr == ""
  outcome.stdout.strip_suffix("\n") else panic("the line has no end")
}

pub const small_views: List<Text> = [
  "-s 5x3 --max-limit 300",
  "-s 3x4 -j -0.8,0.156 -z 1.3 -p 'navy, #FC0' --density 0.1 --shift -1e-7 --max-limit 300",
  "-s 3x3 -c -0,1.0000000000000002 -z 2.2e15 --smooth 2 --min-limit 7 --max-limit 300",
  "-s 4x3 -c 0,1 -z 2e15 --rotate -33.333333333333336 --max-limit 300",
  "-s 3x3 -c -0,-0 --rotate -0 --max-limit 300",
]

// The command has to be refused for that reason, whether it draws or shows, and to write nothing.
pub fn expect_refusal(arguments: Str, reason: Str) {
  before = read_file_bytes("old.png")
  for action in ["-o old.png", "-o out.png", "--show"] {
    outcome = run_command("{arguments} {action}")
    expect outcome.exit_code == 2 and outcome.stdout == "" and outcome.stderr.contains(reason)
  }

  expect read_file_bytes("old.png") == before and read_file_bytes("out.png") is none
}

pub const saved_line = "--center 0.5,0.25 --zoom 3 --julia 0,1 --size 512x256 --palette ink "
  + "--density 2.5 --shift 0.25 --smooth 1 --max-limit 5000"

pub const mandelbrot_line =
  "--center -0.75,0.125 --zoom 3 --size 512x256 --palette '#000080,#ffcc00' "
    + "--density 2.5 --shift 0.25 --smooth 1 --max-limit 5000\n"
