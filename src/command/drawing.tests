// What the options draw, and what the summary says of it.
import server/scenarios { CommandResult, read_file_bytes, run_command }
import /src/color { black }
import /src/decoding { Image, decode_png }
import /src/main { saved_file, unsmoothed_image, with_tool }

// Shows the pixels that are in the set.
fn outline(image: Image) -> Text {
  rows = image.pixels.chunks(image.width)
  rows.map(row => row.map(pixel => if pixel == black { "#" } else { "." }).join("")).join(" ")
}

test "the center, the zoom and the constant choose what's drawn" with scenarios {
  with_tool(() => {
    // Of the points with whole coordinates, -2, -1, 0, i and -i are in the Mandelbrot set.
    expect outline(unsmoothed_image("-s 5x3 -c 0,0")) == "..#.. ###.. ..#.."
    expect outline(unsmoothed_image("-s 5x3 -c -1,1")) == "..... ...#. .###."
    expect outline(unsmoothed_image("-s 5x3 -c 0,0 -z 0.5")) == "..... .##.. ....."

    // The Julia set of 0 is the unit disk.
    expect outline(unsmoothed_image("-s 5x3 --julia 0,0")) == "..#.. .###. ..#.."
  })
}

test "--rotate turns either fractal counterclockwise" with scenarios {
  with_tool(() => {
    // The needle ends at -2.
    expect outline(unsmoothed_image("-s 5x5 -c 0,0 -z 0.6 --rotate -90"))
      == "..#.. ..#.. .###. ..... ....."
    expect outline(unsmoothed_image("-s 5x5 -c 0,0 -z 0.6 --rotate 90"))
      == "..... ..... .###. ..#.. ..#.."

    // 1 is to the left of this center, and is on the rim of the unit disk.
    expect outline(unsmoothed_image("-s 3x3 -j 0,0 -c 2,0")) == "... #.. ..."
    expect outline(unsmoothed_image("-s 3x3 -j 0,0 -c 2,0 --rotate 45")) == "... ... #.."
  })
}

test "the palette, its shift and its density choose the colors" with scenarios {
  with_tool(() => {
    expect unsmoothed_image("-s 1x1 -c 99,0 -p red,blue").pixels == [[255, 0, 0]]
    expect unsmoothed_image("-s 1x1 -c 99,0 -p red,blue --shift 0.5").pixels == [[0, 0, 255]]
    expect unsmoothed_image("-s 1x1 -c 1,0 --density 2") != unsmoothed_image("-s 1x1 -c 1,0")
  })
}

test "smoothing blends the pixels that are only partly in the set" with scenarios {
  with_tool(() => {
    expect outline(decode_png(saved_file("-s 5x3 --julia 0,0 --smooth 4"))) == "..... ..#.. ....."
  })
}

test "a pixel that escapes long after its neighbors isn't left black" with scenarios {
  // The middle one takes about 3,100 steps.
  with_tool(
    () => expect unsmoothed_image("-s 9x9 -c -0.75,0.001 --max-limit 4000").pixels[40] != black
  )
}

test "the summary says when the highest limit wasn't enough" with scenarios {
  with_tool(() => {
    neck = "-o new.png -s 1x1 -c -0.75,0.001"
    expect run_command(neck) == CommandResult {
      stderr: "fractal: drew 1 tile, and resumed 1. The highest limit was 4096\n",
    }

    expect run_command("{neck} --max-limit 100").stderr
      == "fractal: drew 1 tile, and resumed 0. The highest limit was 100, which left 1 unsettled. "
        + "A higher --max-limit may show more\n"
  })
}

test "a pixel that's left unsettled is black" with scenarios {
  with_tool(() => {
    outcome = run_command("-o dot.png -s 1x1 -c -0.75,0.001 --smooth 1 --max-limit 100")
    expect outcome.exit_code == 0 and outcome.stdout == "" and outcome.stderr.contains("unsettled")
    expect decode_png(read_file_bytes("dot.png") else panic("it was drawn")).pixels == [black]
  })
}

test "a view that's known to be inside the set isn't resumed" with scenarios {
  with_tool(() => {
    expect run_command("-o new.png -s 16x16 -c -0.74999,0 -z 1e6 --max-limit 4096").stderr
      == "fractal: drew 1 tile, and resumed 0. The highest limit was 256\n"
  })
}
