// The line of settings that --show prints, and opening it again with --from.
import server/scenarios { read_file, run_command, write_file }
import /src/main { saved_file, saved_line, shown, small_views, with_tool }

test "--show prints every setting in order, and writes nothing" with scenarios {
  with_tool(() => {
    expect shown("-o old.png --min-limit 7")
      == "--center -0.6,0 --zoom 1 --size 1200x800 --palette ocean --density 1 --shift 0 "
        + "--smooth 3 --max-limit 1000000"
    expect shown("-p ember -s 600x400 -j -0.80,.156 -z 13e-1")
      == "--center 0,0 --zoom 1.3 --julia -0.8,0.156 --size 600x400 --palette ember --density 1 "
        + "--shift 0 --smooth 3 --max-limit 1000000"
    expect shown("-c -0,-1e-7 -p 'navy, #FC0' --density 2.5 --shift -3 --smooth 1 --max-limit 9")
      == "--center -0,-1e-7 --zoom 1 --size 1200x800 --palette '#000080,#ffcc00' --density 2.5 "
        + "--shift -3 --smooth 1 --max-limit 9"
    expect read_file("old.png") == "an old picture"
  })
}

test "the angle follows the zoom in the line, as it was given, unless it's 0" with scenarios {
  with_tool(() => {
    expect shown("--rotate 22.50 -j -0.8,0.156 -z 1.3 -s 600x400 -p ember")
      == "--center 0,0 --zoom 1.3 --rotate 22.5 --julia -0.8,0.156 --size 600x400 --palette ember "
        + "--density 1 --shift 0 --smooth 3 --max-limit 1000000"

    write_file("view.txt", "--rotate -360 --center -0.6,0 --size 600x400\n")
    expect shown("--from view.txt --julia -0.8,0.156")
      == "--center -0.6,0 --zoom 1 --rotate -360 --julia -0.8,0.156 --size 600x400 --palette ocean "
        + "--density 1 --shift 0 --smooth 3 --max-limit 1000000"
    expect shown("--rotate 360").contains(" --rotate 360 ")
    for zero in ["0", "-0"] {
      expect saved_file("-s 5x3 --rotate {zero}") == saved_file("-s 5x3")
    }
  })
}

test "reopening a picture gives the same file, even in its place" with scenarios {
  view = small_views[each(0..small_views.size)]
  with_tool(() => {
    file = saved_file(view)
    expect shown("--from new.png") == shown(view) and saved_file("--from new.png") == file
  })
}

test "a text file may use short names, and the last of a repeated option counts" with scenarios {
  with_tool(() => {
    write_file("view.txt", "\u{feff}  -z 2 -c -0,0.0000001 -z 4 --shift -3\r\n\n")
    expect shown("--from view.txt")
      == "--center -0,1e-7 --zoom 4 --size 1200x800 --palette ocean --density 1 --shift -3 "
        + "--smooth 3 --max-limit 1000000"
  })
}

test "each option that's typed replaces just that setting of a text file" with scenarios {
  with_tool(() => {
    write_file("view.txt", "{each("", "\u{feff}", "\n  ")}{saved_line}{each("", "\r\n\n")}")
    expect shown("--from view.txt") == saved_line

    // Most of these are the defaults, which have to count as typed.
    for (saved, typed) in [
      ("--center 0.5,0.25", "--center 0,0"),
      ("--zoom 3", "--zoom 1"),
      ("--julia 0,1", "--julia -1,0"),
      ("--size 512x256", "--size 1200x800"),
      ("--palette ink", "--palette ocean"),
      ("--density 2.5", "--density 1"),
      ("--shift 0.25", "--shift 0"),
      ("--smooth 1", "--smooth 3"),
      ("--max-limit 5000", "--max-limit 1000000"),
    ] {
      expect shown("{typed} --from view.txt") == saved_line.replace(saved, typed)
    }
  })
}

test "a picture keeps its angle, and one that's typed replaces it" with scenarios {
  set_time_limit(120s)
  rest = "--palette ocean --density 1 --shift 0 --smooth 3 --max-limit 1000000"
  with_tool(() => {
    outcome = run_command("-o up.png --rotate -90 -s 400x600")
    expect outcome.exit_code == 0 and outcome.stdout == "" and outcome.stderr.contains("drew")
    expect shown("--from up.png -s 6000x9000")
      == "--center -0.6,0 --zoom 1 --rotate -90 --size 6000x9000 {rest}"
    expect shown("--from up.png --rotate 30 --closer 2")
      == "--center -0.6,0 --zoom 2 --rotate 30 --size 400x600 {rest}"
    expect shown("--from up.png --rotate 0") == "--center -0.6,0 --zoom 1 --size 400x600 {rest}"
  })
}

test "--closer multiplies the zoom, wherever that came from" with scenarios {
  with_tool(() => {
    write_file("view.txt", saved_line)
    expect shown("--closer 4") == shown("-z 4")
    expect shown("--closer 0.25 -z 6") == shown("-z 1.5")
    expect shown("--from view.txt --closer 2") == saved_line.replace("--zoom 3", "--zoom 6")
    expect shown("--from view.txt --closer 2 -z 5") == saved_line.replace("--zoom 3", "--zoom 10")
  })
}

test "a center that nobody gives is the default for the fractal that's drawn" with scenarios {
  with_tool(() => {
    write_file("style.txt", "--palette ember --size 600x400\n")
    expect shown("--from style.txt --julia -0.8,0.156")
      == "--center 0,0 --zoom 1 --julia -0.8,0.156 --size 600x400 --palette ember --density 1 "
        + "--shift 0 --smooth 3 --max-limit 1000000"
    expect shown("--from style.txt").starts_with("--center -0.6,0 ")
    expect shown("--from style.txt -j 0,1 -c 1,2").starts_with("--center 1,2 ")
  })
}

test "a center that a file gives is kept, even if it's a default" with scenarios {
  with_tool(() => {
    write_file("view.txt", "--center -0.6,0")
    _ = saved_file("-s 2x2")
    for file in ["view.txt", "new.png"] {
      expect shown("--from {file} -j 0,1").starts_with("--center -0.6,0 --zoom 1 --julia 0,1 ")
    }
  })
}
