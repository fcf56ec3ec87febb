// Picking a place from a source's pixels, with --at, --box and --julia-at.
import server/scenarios { read_file_bytes, run_command, write_file }
import /src/main { expect_refusal, mandelbrot_line, saved_line, shown, unsmoothed_image, with_tool }
import ./chunks { picture_with, settings_chunk }

test "a preview leads through a pick to a print" with scenarios {
  set_time_limit(120s)
  with_tool(() => {
    for command in [
      "-o p.png -c -0.75,0.125 -z 3 -s 512x256 -p 'navy, #FC0' --smooth 1 --min-limit 7 "
        + "--max-limit 5000",
      "--from p.png --at 384,64 --closer 4 -o p.png",
    ] {
      outcome = run_command(command)
      expect outcome.exit_code == 0 and outcome.stdout == "" and outcome.stderr.contains("drew")
    }

    expect shown("--from p.png -s 9000x6000 --smooth 4")
      == "--center -0.248046875,0.373046875 --zoom 12 --size 9000x6000 --palette '#000080,#ffcc00' "
        + "--density 1 --shift 0 --smooth 4 --max-limit 5000"
  })
}

test "--at counts pixels in the source's view, whatever else is typed" with scenarios {
  with_tool(() => {
    write_file("view.txt", mandelbrot_line)
    for typed in ["", "-s 7x9 -z 50 --closer 2", "-j 0,1"] {
      expect shown("--from view.txt --at 511,0 {typed}")
        == shown("--from view.txt -c 0.248046875,0.623046875 {typed}")
    }
  })
}

// At this depth, a point that's off by its last bit mostly has another color.
test "a picked pixel, drawn alone, has the color that it had" with scenarios {
  angle = each("", "--rotate 45", "--rotate -100.1")
  with_tool(() => {
    image = unsmoothed_image("-s 4x3 -c 0,1 -z 2e15 --density 50 --max-limit 300 {angle}")
    write_file("deep.png", read_file_bytes("new.png") else panic("it was drawn"))
    expect Set.of(image.pixels).size == 12
    for i, pixel in image.pixels {
      expect unsmoothed_image("--from deep.png --at {i % 4},{i / 4} -s 1x1").pixels == [pixel]
    }
  })
}

test "--box fits the box to the new picture's size, before --closer" with scenarios {
  with_tool(() => {
    write_file("view.txt", "--size 512x256 --zoom 3 --center -0.75,0.125 --max-limit 5000000\n")
    expect shown("--from view.txt --box 64,32,128,32 -s 1024x2048 --min-limit 2000000")
      == "--center -1.25,0.4375 --zoom 6 --size 1024x2048 --palette ocean --density 1 --shift 0 "
        + "--smooth 3 --max-limit 5000000"
    expect shown("--from view.txt --box 511,255,1,1 --closer 0.5")
      .starts_with("--center 0.248046875,-0.373046875 --zoom 384 --size 512x256 ")
  })
}

test "a box of a turned source is fitted as it lies at the angle that's typed" with scenarios {
  with_tool(() => {
    write_file("up.txt", "-c -0.75,0.125 -z 3 --rotate -90 -s 512x256\n")
    expect shown("--from up.txt --box 64,32,128,32 --rotate 0")
      == "--center -1.0625,-0.375 --zoom 6 --size 512x256 --palette ocean --density 1 --shift 0 "
        + "--smooth 3 --max-limit 1000000"
  })
}

test "--julia-at shows a whole Julia set, unless a center or a zoom is typed" with scenarios {
  with_tool(() => {
    write_file("view.txt", mandelbrot_line)
    expect shown("--from view.txt --julia-at 256,96 -s 600x400 -p ember --closer 1.5")
      == "--center 0,0 --zoom 1.5 --julia -0.748046875,0.248046875 --size 600x400 --palette ember "
        + "--density 2.5 --shift 0.25 --smooth 1 --max-limit 5000"
    expect shown("--from view.txt --julia-at 256,96 -c 1,2 -z 7")
      .starts_with("--center 1,2 --zoom 7 --julia -0.748046875,0.248046875 --size 512x256 ")
  })
}

test "a pick counts a turned source's pixels as they're seen, and keeps its angle" with scenarios {
  with_tool(() => {
    write_file("up.txt", "--center 1,0 --rotate -90 --size 3x5")
    expect shown("--from up.txt --at 2,0").starts_with("--center -1,1 --zoom 1 --rotate -90 ")
    expect shown("--from up.txt --at 2,0 --rotate 7")
      .starts_with("--center -1,1 --zoom 1 --rotate 7 ")
    expect shown("--from up.txt --box 2,0,1,1").starts_with("--center -1,1 --zoom 3 --rotate -90 ")
    expect shown("--from up.txt --julia-at 2,0")
      .starts_with("--center 0,0 --zoom 1 --rotate -90 --julia -1,1 ")
  })
}

test "a pick from a file with no center counts in the file's own view" with scenarios {
  with_tool(() => {
    write_file("style.txt", "--size 3x3")
    for pick in ["--at 1,0", "--box 1,0,1,1"] {
      expect shown("--from style.txt {pick}").starts_with("--center -0.6,1 ")
    }

    expect shown("--from style.txt --julia-at 1,0").contains(" --julia -0.6,1 ")
  })
}

test "a file with no center is picked from around its own fractal's default" with scenarios {
  rest = "--size 3x3 --palette ocean --density 1 --shift 0 --smooth 3 --max-limit 1000000"
  with_tool(() => {
    write_file("style.txt", "--size 3x3\n")
    write_file("julia.txt", "-j -1,0 -s 3x3\n")
    expect shown("--from style.txt --julia-at 1,0") == "--center 0,0 --zoom 1 --julia -0.6,1 {rest}"
    expect shown("--from julia.txt --at 0,0") == "--center -1,1 --zoom 1 --julia -1,0 {rest}"
    expect_refusal("--from julia.txt --julia-at 1,1", "from a Julia set")
  })
}

test "a pick from a file with no center counts around 0,0 if --julia is typed" with scenarios {
  rest = "--zoom 1 --julia -0.8,0.156 --size 600x400 --palette ink --density 1 --shift 0 "
    + "--smooth 3 --max-limit 1000000"
  with_tool(() => {
    write_file("style.txt", "-p ink -s 600x400\n")
    write_file("view.txt", "-c -0.6,0 -p ink -s 600x400\n")
    expect shown("--from style.txt -j -0.8,0.156 --at 300,200")
      == "--center 0.00375,-0.00375 {rest}"
    expect shown("--from style.txt -j -0.8,0.156 --box 0,0,600,400") == "--center 0,0 {rest}"
    expect shown("--from view.txt -j -0.8,0.156 --at 300,200")
      == "--center -0.59625,-0.00375 {rest}"

    // The size, the zoom and the angle that it counts by are still the file's.
    write_file("turned.txt", "--size 3x5 --zoom 2 --rotate -90")
    expect shown("--from turned.txt -j 0,1 --at 2,0 -s 9x9 -z 7 --rotate 30")
      .starts_with("--center -1,0.5 --zoom 7 --rotate 30 ")
  })
}

// Returns the options whose bits are set.
fn some_of(options: [Str], bits: u8) -> Text {
  List.filled_by(options.size, i => if (bits >> i) & 1 == 1 { options[i] } else { "" }).join(" ")
}

test "picking the middle never moves a picture" (in_file: u8, typed: u8) with scenarios {
  line = some_of(["-c 0.5,0.25", "-j -1,0", "-z 3", "--rotate 30"], in_file)
  options = some_of(["-j 0,1", "-s 4x6", "--rotate 90", "--closer 2"], typed)
  with_tool(() => {
    write_file("view.txt", "-s 5x3 {line}")
    center = shown("--from view.txt {options}").cut_text(" --zoom").0
    for pick in ["--at 2,1", "--box 0,0,5,3", "--box 1,1,3,1"] {
      expect shown("--from view.txt {options} {pick}").starts_with("{center} ")
    }
  })
}

test "a pick is refused where it can't be made" with scenarios {
  with_tool(() => {
    write_file("view.txt", mandelbrot_line)
    write_file("julia.txt", saved_line)
    write_file("deep.txt", "--zoom 1e20")
    write_file("edge.txt", "--zoom 5e12")
    for (arguments, reason) in [
      ("--at 1,1", "need --from"),
      ("--julia-at 1,1", "need --from"),
      ("--from view.txt --at 1,1 --julia-at 1,1", "only one"),
      ("--from view.txt --at 1,1 -c 0,0", "--at can't go with --center"),
      ("--from view.txt --julia-at 1,1 -j 0,0", "--julia-at can't go with --julia"),
      ("--from julia.txt --julia-at 1,1", "from a Julia set"),
      ("--from view.txt --at 1.5,1", "a column and a row"),
      ("--from view.txt --at 1,1,1", "a column and a row"),
      ("--from view.txt --at 512,0 -s 9000x6000", "outside"),
      ("--from view.txt --at 0,-1", "outside"),
      ("--from view.txt --julia-at 0,256", "outside"),
      ("--from view.txt --julia-at -1,0", "outside"),
      ("--from view.txt --at 1,1 --closer 1e15", "too deep"),
      ("--from deep.txt --at 1,1 -z 1", "too deep"),
      ("--box 1,1,1,1", "need --from"),
      ("--from view.txt --box 1,1,1,1 --at 1,1", "only one"),
      ("--from view.txt --box 1,1,1,1 --julia-at 1,1", "only one"),
      ("--from view.txt --box 1,1,1,1 -c 0,0", "--box can't go with --center"),
      ("--from view.txt --box 1,1,1,1 -z 1", "--box can't go with --zoom"),
      ("--from view.txt --box 1,1,1", "a width and a height"),
      ("--from view.txt --box 1,1,0,5", "empty"),
      ("--from view.txt --box 9,9,5,-1", "empty"),
      ("--from view.txt --box 500,0,13,10 -s 1200x800", "outside"),
      ("--from view.txt --box 0,250,10,7", "outside"),
      ("--from view.txt --box -1,0,10,10", "outside"),
      ("--from view.txt --box 1,1,{Int.max_value()},1", "outside"),
      ("--from view.txt --box 1,{Int.max_value()},1,1", "outside"),
      ("--from edge.txt --box 0,0,1,1", "too deep"),
    ] {
      expect_refusal(arguments, reason)
    }
  })
}

test "a cropped picture opens, but can't be picked from" with scenarios {
  (width, height) = each((u32(511), u32(256)), (u32(512), u32(257)), (u32(256), u32(512)))
  with_tool(() => {
    write_file("cropped.png", picture_with(settings_chunk(mandelbrot_line), 5, width, height))
    expect shown("--from cropped.png") == mandelbrot_line.trim()
    for pick in ["--at 1,1", "--box 1,1,1,1", "--julia-at 1,1"] {
      expect_refusal("--from cropped.png {pick} -s {width}x{height}", "the recorded 512x256")
    }
  })
}
