// Files that can't be read or written, disks that fail, and runs that share a file.
import server/scenarios {
  CommandResult, check_all_or_nothing, check_concurrent, read_file, run_command,
}
import /src/main { saved_file, with_tool }

test "a file that can't be read is reported" with scenarios {
  with_tool(() => {
    expect run_command("--from missing.png -o old.png") == CommandResult {
      exit_code: 1,
      stderr: "fractal: \"missing.png\": no such file or folder\n",
    }

    expect run_command("--from . -o old.png").exit_code == 1
    expect read_file("old.png") == "an old picture"
  })
}

test "a file that can't be written is reported" with scenarios {
  with_tool(() => {
    expect run_command("-o missing/new.png -s 1x1") == CommandResult {
      exit_code: 1,
      stderr: "fractal: \"missing/new.png\": no such file or folder\n",
    }
  })
}

test "whatever fails, the file is the old picture or the new one" with scenarios {
  with_tool(() => check_all_or_nothing("-o old.png -s 4x4 -p red,blue"))
}

test "whatever fails, a picture that's redrawn in place is the old or the new one" with scenarios {
  with_tool(() => {
    _ = saved_file("-s 2x2 -p red,blue")
    check_all_or_nothing("--from new.png -s 4x4 -o new.png")
  })
}

test "two runs that write one file leave one whole picture" with scenarios {
  with_tool(
    () => check_concurrent("-o old.png -s 4x4 -p red,blue", "-o old.png -s 2x2 -p red,blue")
  )
}

test "a picture that's replaced as it's opened gives its old or its new settings" with scenarios {
  with_tool(() => {
    _ = saved_file("-s 2x2 -p red,blue")
    check_concurrent("--from new.png --show", "-o new.png -s 3x3 -p red,lime")
  })
}
