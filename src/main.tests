// These tests run the real main on a simulated machine.
import server/scenarios {
  CommandResult, check_all_or_nothing, check_concurrent, read_file, read_file_bytes, run_command,
  write_file,
}
import ./color { black }
import ./decoding { Image, decode_png }

pub fn with_tool(commands: fn()) {
  scenarios.run(main, autostart: false, files: [("old.png", "an old picture")], commands)
}

// Draws new.png, and returns its bytes.
pub fn saved_file(arguments: Str) -> List<u8> {
  expect run_command("{arguments} -o new.png").exit_code == 0
  read_file_bytes("new.png") else panic("nothing was written")
}

pub fn unsmoothed_image(arguments: Str) -> Image {
  decode_png(saved_file("--smooth 1 {arguments}"))
}

// Shows the pixels that are in the set.
fn outline(image: Image) -> Text {
  rows = image.pixels.chunks(image.width)
  rows.map(row => row.map(pixel => if pixel == black { "#" } else { "." }).join("")).join(" ")
}

test "the center, the zoom and the constant choose what's drawn" with scenarios {
  with_tool(() => {
    // Of the points with whole coordinates, -2, -1, 0, i and -i are in the Mandelbrot set.
    expect outline(unsmoothed_image("-s 5x3 -c 0,0")) == "..#.. ###.. ..#.."
    expect outline(unsmoothed_image("-s 5x3 -c -1,1")) == "..... ...#. .###."
    expect outline(unsmoothed_image("-s 5x3 -c 0,0 -z 0.5")) == "..... .##.. ....."

    // The Julia set of 0 is the unit disk.
    expect outline(unsmoothed_image("-s 5x3 --julia 0,0")) == "..#.. .###. ..#.."
  })
}

test "the palette, its shift and its density choose the colors" with scenarios {
  with_tool(() => {
    expect unsmoothed_image("-s 1x1 -c 99,0 -p red,blue").pixels == [[255, 0, 0]]
    expect unsmoothed_image("-s 1x1 -c 99,0 -p red,blue --shift 0.5").pixels == [[0, 0, 255]]
    expect unsmoothed_image("-s 1x1 -c 1,0 --density 2") != unsmoothed_image("-s 1x1 -c 1,0")
  })
}

test "smoothing blends the pixels that are only partly in the set" with scenarios {
  with_tool(() => {
    expect outline(decode_png(saved_file("-s 5x3 --julia 0,0 --smooth 4"))) == "..... ..#.. ....."
  })
}

test "the summary says when the highest limit wasn't enough" with scenarios {
  with_tool(() => {
    neck = "-o new.png -s 1x1 -c -0.75,0.001"
    expect run_command(neck) == CommandResult {
      stderr: "fractal: drew 1 tile, and resumed 1. The highest limit was 4096\n",
    }

    expect run_command("{neck} --max-limit 100").stderr
      == "fractal: drew 1 tile, and resumed 0. The highest limit was 100, which left 1 unsettled. "
        + "A higher --max-limit may show more\n"
  })
}

test "a pixel that escapes long after its neighbors isn't left black" with scenarios {
  // The middle one takes about 3,100 steps.
  with_tool(
    () => expect unsmoothed_image("-s 9x9 -c -0.75,0.001 --max-limit 4000").pixels[40] != black
  )
}

test "a view that's known to be inside the set isn't resumed" with scenarios {
  with_tool(() => {
    expect run_command("-o new.png -s 16x16 -c -0.74999,0 -z 1e6 --max-limit 4096").stderr
      == "fractal: drew 1 tile, and resumed 0. The highest limit was 256\n"
  })
}

test "a file that can't be written is reported" with scenarios {
  with_tool(() => {
    expect run_command("-o missing/new.png -s 1x1") == CommandResult {
      exit_code: 1,
      stderr: "fractal: \"missing/new.png\": no such file or folder\n",
    }
  })
}

test "whatever fails, the file is the old picture or the new one" with scenarios {
  with_tool(() => check_all_or_nothing("-o old.png -s 4x4 -p red,blue"))
}

test "two runs that write one file leave one whole picture" with scenarios {
  with_tool(
    () => check_concurrent("-o old.png -s 4x4 -p red,blue", "-o old.png -s 2x2 -p red,blue")
  )
}

// Returns the line that --show prints.
pub fn shown(arguments: Str) -> Text {
  outcome = run_command("{arguments} --show")
  expect outcome.exit_code == 0 and outcome.stderr == ""
  outcome.stdout.strip_suffix("\n") else panic("the line has no end")
}

pub const small_views: List<Text> = [
  "-s 5x3 --max-limit 300",
  "-s 3x4 -j -0.8,0.156 -z 1.3 -p 'navy, #FC0' --density 0.1 --shift -1e-7 --max-limit 300",
  "-s 3x3 -c -0,1.0000000000000002 -z 2.2e15 --smooth 2 --min-limit 7 --max-limit 300",
  "-s 4x3 -c 0,1 -z 2e15 --rotate -33.333333333333336 --max-limit 300",
  "-s 3x3 -c -0,-0 --rotate -0 --max-limit 300",
]

// The command has to be refused for that reason, whether it draws or shows, and to write nothing.
pub fn expect_refusal(arguments: Str, reason: Str) {
  before = read_file_bytes("old.png")
  for action in ["-o old.png", "-o out.png", "--show"] {
    outcome = run_command("{arguments} {action}")
    expect outcome.exit_code == 2 and outcome.stdout == "" and outcome.stderr.contains(reason)
  }

  expect read_file_bytes("old.png") == before and read_file_bytes("out.png") is none
}

pub const saved_line = "--center 0.5,0.25 --zoom 3 --julia 0,1 --size 512x256 --palette ink "
  + "--density 2.5 --shift 0.25 --smooth 1 --max-limit 5000"

test "a file that can't be read is reported" with scenarios {
  with_tool(() => {
    expect run_command("--from missing.png -o old.png") == CommandResult {
      exit_code: 1,
      stderr: "fractal: \"missing.png\": no such file or folder\n",
    }

    expect run_command("--from . -o old.png").exit_code == 1
    expect read_file("old.png") == "an old picture"
  })
}

test "whatever fails, a picture that's redrawn in place is the old or the new one" with scenarios {
  with_tool(() => {
    _ = saved_file("-s 2x2 -p red,blue")
    check_all_or_nothing("--from new.png -s 4x4 -o new.png")
  })
}

test "a picture that's replaced as it's opened gives its old or its new settings" with scenarios {
  with_tool(() => {
    _ = saved_file("-s 2x2 -p red,blue")
    check_concurrent("--from new.png --show", "-o new.png -s 3x3 -p red,lime")
  })
}

pub const mandelbrot_line =
  "--center -0.75,0.125 --zoom 3 --size 512x256 --palette '#000080,#ffcc00' "
    + "--density 2.5 --shift 0.25 --smooth 1 --max-limit 5000\n"

test "--rotate turns either fractal counterclockwise" with scenarios {
  with_tool(() => {
    // The needle ends at -2.
    expect outline(unsmoothed_image("-s 5x5 -c 0,0 -z 0.6 --rotate -90"))
      == "..#.. ..#.. .###. ..... ....."
    expect outline(unsmoothed_image("-s 5x5 -c 0,0 -z 0.6 --rotate 90"))
      == "..... ..... .###. ..#.. ..#.."

    // 1 is to the left of this center, and is on the rim of the unit disk.
    expect outline(unsmoothed_image("-s 3x3 -j 0,0 -c 2,0")) == "... #.. ..."
    expect outline(unsmoothed_image("-s 3x3 -j 0,0 -c 2,0 --rotate 45")) == "... ... #.."
  })
}
