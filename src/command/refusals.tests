// Options and zooms that are refused, whether they're typed or come from a file.
import server/scenarios { CommandResult, read_file, read_file_bytes, run_command, write_file }
import /src/main { expect_refusal, shown, unsmoothed_image, with_tool }

test "a bad option is named, and nothing is written" with scenarios {
  with_tool(() => {
    for bad in [
      "--zoom 0",
      "--zoom -1",
      "--closer 0",
      "--closer -2",
      "--center 1",
      "--julia 1e999,0",
      "--size 0x9",
      "--size 9x2147483648",
      "--palette red",
      "--smooth 0",
      "--max-limit 0",
      "--min-limit 9 --max-limit 8",
    ] {
      outcome = run_command("-o old.png -s 1x1 {bad}")
      expect outcome.exit_code == 2 and outcome.stderr.starts_with("fractal: {bad.cut(' ').0}")
    }

    expect run_command("-o old.png -s 1x1 -z 1e-99")
      == CommandResult { exit_code: 2, stderr: "fractal: this zoom is too far out to compute\n" }
    expect read_file("old.png") == "an old picture"
  })
}

test "drawing needs --out" with scenarios {
  with_tool(() => {
    expect run_command("-s 1x1")
      == CommandResult { exit_code: 2, stderr: "fractal: --out is needed (see --help)\n" }
  })
}

test "an angle that isn't from -360 to 360 is refused by name, typed or in a file" with scenarios {
  with_tool(() => {
    for bad in ["360.5", "-360.00000000000006", "1e999", "nan", "inf", "90deg", "''"] {
      write_file("bad.txt", "--rotate {bad}")
      expect_refusal("--rotate {bad} -s 60x40", "--rotate")
      expect_refusal("--from bad.txt -s 60x40", "--rotate")
    }
  })
}

test "--min-limit is compared with the file's --max-limit" with scenarios {
  with_tool(() => {
    write_file("view.txt", "--max-limit 5000000")
    expect shown("--from view.txt --min-limit 5000000").ends_with("--max-limit 5000000")
    expect_refusal("--from view.txt --min-limit 5000001", "--min-limit is above --max-limit")
  })
}

test "--show refuses what drawing refuses" with scenarios {
  with_tool(() => {
    for bad in ["-z 1e15", "-z 1e-99", "-j 0,1 -z 1e8", "--smooth 17", "--min-limit 1000001"] {
      refusal = run_command("{bad} --show")
      expect refusal.exit_code == 2 and refusal == run_command("{bad} -o old.png")
    }
  })
}

test "a zoom that's too deep is refused, and the one that's suggested isn't" with scenarios {
  with_tool(() => {
    expect run_command("-o old.png -s 8x8 -c 0,1 -z 1e15") == CommandResult {
      exit_code: 2,
      stderr: "fractal: this zoom is too deep to tell neighboring pixels apart. "
        + "At this center and size, 64-bit floats reach a zoom of about 8.3e14\n",
    }

    expect read_file("old.png") == "an old picture"
    expect unsmoothed_image("-s 8x8 -c 0,1 -z 8.3e14").width == 8
  })
}

test "a zoom that's too deep is refused at any angle" with scenarios {
  with_tool(() => {
    for angle in ["45", "-90", "200.5"] {
      expect_refusal("-s 8x8 -c 0,1 -z 1e15 --rotate {angle}", "a zoom of about 8.3e14")
      expect_refusal("-j 0,1 -z 1e7 -s 1600x400 --rotate {angle}", "merges their orbits")
      expect Set.of(
        unsmoothed_image("-s 3x3 -c 0,1 -z 2.2e15 --density 50 --rotate {angle}").pixels
      ).size == 9
    }
  })
}

test "a file's zoom is refused if it's too deep for the new picture" with scenarios {
  with_tool(() => {
    write_file(
      "deep.txt",
      "--center -0.743643887037151,0.13182590420533 --zoom 5e12 --size 1200x800\n",
    )
    expect shown("--from deep.txt").contains("--zoom 5000000000000 ")
    expect_refusal("--from deep.txt -s 9000x6000", "too deep")

    write_file("merged.txt", "--julia 0,1 --zoom 1e8")
    expect_refusal("--from merged.txt", "merges their orbits")
    expect shown("--from merged.txt -z 5").contains("--zoom 5 ")
  })
}

test "a zoom is refused or accepted after --closer has multiplied it" with scenarios {
  with_tool(() => {
    expect_refusal("-z 1e10 --closer 1e10", "too deep")
    expect_refusal("-z 1e300 --closer 1e300", "too deep")
    expect_refusal("-j 0,1 --closer 1e8", "merges their orbits")
    expect_refusal("-z 1e-300 --closer 1e-300", "too far out")
    expect shown("-z 1e20 --closer 1e-10") == shown("-z 1e10")
  })
}

test "a zoom at which a Julia set's orbits merge is refused" with scenarios {
  with_tool(() => {
    expect run_command("-o old.png --julia 0,1 -z 1e8") == CommandResult {
      exit_code: 2,
      stderr: "fractal: this zoom is too deep to tell neighboring pixels apart. "
        + "In this part of the Julia set, rounding merges their orbits\n",
    }

    expect read_file("old.png") == "an old picture"
  })
}

test "a zoom at which orbits merge is refused in a wide picture and a tall one" with scenarios {
  with_tool(() => {
    refusal = run_command("-o new.png -j 0,1 -z 1e7 -s {each("1600x400", "400x1600")}")
    expect refusal.exit_code == 2 and refusal.stderr.contains("too deep")
    expect read_file_bytes("new.png") is none
  })
}

test "a zoom at which orbits would merge isn't suggested" with scenarios {
  with_tool(() => {
    expect run_command("-o old.png --julia 0,1 -z 1e15") == CommandResult {
      exit_code: 2,
      stderr: "fractal: this zoom is too deep to tell neighboring pixels apart\n",
    }
  })
}

test "any zoom that's suggested can be drawn" with scenarios {
  view = "-s 3x2 --max-limit 200 -c {each("0,0", "0,1", "1e300,0")}{each("", " -j 0,1")}"
  with_tool(() => {
    refusal = run_command("-o new.png {view} -z 1e17")
    expect refusal.exit_code == 2
    if refusal.stderr.cut_text("about ").1 is some(zoom) {
      _ = unsmoothed_image("{view} -z {zoom.trim()}")
    }
  })
}

test "a file can't choose what's written" with scenarios {
  with_tool(() => {
    write_file("sent.txt", "--zoom 2 --size 60x40 --out other.png\n")
    expect_refusal("--from sent.txt", "\"sent.txt\": it holds --out, which isn't")
    expect read_file_bytes("other.png") is none
  })
}

test "a file with no settings or invalid ones is refused, even if I replace them" with scenarios {
  with_tool(() => {
    write_file("empty.txt", "")
    write_file("bad.txt", "--zoom 0")
    expect_refusal("--from empty.txt", "no settings")
    expect_refusal("--from old.png", "no settings")
    expect_refusal("--from bad.txt -z 1", "--zoom: has to be above 0")
  })
}
