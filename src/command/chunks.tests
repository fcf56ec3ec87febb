// The chunk that holds a picture's settings, which an editor may have moved, packed or damaged.
import crc
import gzip
import server/scenarios { run_command, write_file }
import /src/decoding { decode_png }
import /src/main {
  expect_refusal, mandelbrot_line, saved_file, saved_line, shown, small_views, with_tool,
}
import /src/png

fn chunk(name: Str, contents: [u8]) -> List<u8> {
  body = concat([name, contents])
  concat([u32(contents.size).be_bytes(), body, crc.crc32(0, body).be_bytes()])
}

fn packed(line: [u8]) -> List<u8> { gzip.compress(line, :zlib) }

// Every way that PNG has to store a text.
pub type Storage = text | packed_text | international | packed_international

// Only an iTXt has the labels, which are a language and a translated keyword.
pub fn settings_chunk(
  line: [u8],
  storage: Storage = :text,
  labels: [u8] = "en\0fractale\0",
) -> List<u8> {
  match storage {
    :text => keyword_chunk("tEXt", line)
    :packed_text => keyword_chunk("zTXt", concat([[0], packed(line)]))
    :international => keyword_chunk("iTXt", concat([[0, 0], labels, line]))
    :packed_international => keyword_chunk("iTXt", concat([[1, 0], labels, packed(line)]))
  }
}

// It has the keyword of the settings and the right checksum, but the rest may be anything.
fn keyword_chunk(name: Str, rest: [u8]) -> List<u8> { chunk(name, concat(["fractal\0", rest])) }

// Only its shape is a picture's. Some of its chunks look much like the settings.
pub fn picture_with(
  settings: [u8],
  place: Size = 1,
  width: u32 = 512,
  height: u32 = 256,
) -> List<u8> {
  var chunks: List<List<u8>> = [
    chunk("IHDR", concat([width.be_bytes(), height.be_bytes(), [8, 2, 0, 0, 0]])),
    chunk("tEXt", "fractals\0--zoom 9"),
    chunk("tEXt", "fractal"),
    chunk("IDAT", settings_chunk("--zoom 9")),
    chunk("IDAT", List.filled(5000, u8(7))),
  ]

  chunks.insert(place, settings)
  concat([png.signature, chunks.flat_map(bytes => bytes), chunk("IEND", [])])
}

test "a picture records the line that --show prints, which draws the same file" with scenarios {
  view = small_views[each(0..small_views.size)]
  with_tool(() => {
    (file, line) = (saved_file(view), shown(view))
    expect file.contains(settings_chunk(line))
    expect decode_png(file).width > 0 and saved_file(line) == file
  })
}

test "the settings chunk may lie anywhere in a picture" with scenarios {
  with_tool(() => {
    for place in 0..=5 {
      write_file("moved.png", picture_with(settings_chunk(saved_line), place))
      expect shown("--from moved.png") == saved_line
    }
  })
}

test "a picture opens from a zTXt or an iTXt chunk" with scenarios {
  with_tool(() => {
    for settings in [
      settings_chunk(saved_line, :packed_text),
      settings_chunk(saved_line, :international, labels: "\0\0"),
      settings_chunk(saved_line, :packed_international, labels: "en\0\0"),
    ] {
      write_file("edited.png", picture_with(settings))
      expect shown("--from edited.png") == saved_line
    }
  })
}

type ChunkPlace = Int where 0 <= it <= 5

test "only the first chunk's line matters, and not how it's stored" (
  first: Storage,
  second: Storage,
  place: ChunkPlace,
  labels: [List<u8>; 2],
  choice: u8,
) with scenarios {
  lines = [mandelbrot_line, "--zoom 2", "--out x.png", "--zoom 0", "", "-z 2\0", "--é"]
  line = lines[choice % 7]
  ended = labels.flat_map(label => label.filter(byte => byte != 0) + [0])
  edited = settings_chunk(line, first, ended) + settings_chunk("--zoom 7", second)
  with_tool(() => {
    for pick in ["", "--at 3,4"] {
      write_file("sent.png", picture_with(settings_chunk(line)))
      expected = run_command("--from sent.png {pick} --show")
      write_file("sent.png", picture_with(edited, place))
      expect run_command("--from sent.png {pick} --show") == expected
    }
  })
}

test "a picture's settings may be longer than one read" with scenarios {
  line = saved_line.replace("ink", "'{"#000080,".repeat(3)}#ffcc00'")
  with_tool(() => {
    write_file("long.png", picture_with(settings_chunk(line.replace(" ", " ".repeat(500)))))
    expect shown("--from long.png") == line
  })
}

test "a line may unpack to a million bytes, and no more" with scenarios {
  (storage, size) = (each(Storage.all), each(1_000_000, 1_000_001))
  with_tool(() => {
    write_file("long.png", picture_with(settings_chunk(saved_line.pad_end(size), storage)))
    if size > 1_000_000 and storage is :packed_text | :packed_international {
      expect_refusal("--from long.png", "damaged")
    } else {
      expect shown("--from long.png") == saved_line
    }
  })
}

test "a picture with no settings, or with damaged or invalid ones, is refused" with scenarios {
  good = settings_chunk("--zoom 2")
  with_tool(() => {
    for (file, reason) in [
      (picture_with([]), "no settings"),
      (picture_with([]) + good, "no settings"),
      (picture_with(settings_chunk("")), "no settings"),
      (picture_with(settings_chunk("--zoom 2 --out other.png")), "--out"),
      (picture_with(good.replace("zoom 2", "zoom 3")), "damaged"),
      (picture_with(concat([[0xff], good[1..]])), "damaged"),
      (concat([png.signature, good]), "damaged"),
    ] {
      write_file("sent.png", file)
      expect_refusal("--from sent.png", reason)
    }
  })
}

test "a change to any byte after a chunk's keyword is noticed, however it's stored" with scenarios {
  good = settings_chunk("--zoom 2", each(Storage.all))
  with_tool(() => {
    for at in 16..good.size {
      var bad = copy good
      bad[at] ^= 1
      write_file("sent.png", picture_with(bad + good))
      expect_refusal("--from sent.png", "damaged")
    }
  })
}

test "a malformed chunk is refused, even if its checksum is right" with scenarios {
  stream = packed("--zoom 2")
  with_tool(() => {
    for (name, rest) in [
      ("zTXt", concat([""])),
      ("zTXt", concat([[0]])),
      ("zTXt", concat([[1], stream])),
      ("zTXt", concat([[0], "--zoom 2"])),
      ("zTXt", concat([[0], gzip.compress("--zoom 2", :gzip)])),
      ("zTXt", concat([[0], stream[..stream.size - 1]])),
      ("zTXt", concat([[0], stream[..stream.size - 1], [~stream[stream.size - 1]]])),
      ("zTXt", concat([[0], stream, [0]])),
      ("zTXt", concat([[0], stream, stream])),
      ("iTXt", concat([[0]])),
      ("iTXt", concat([[0, 0], "--zoom 2"])),
      ("iTXt", concat([[0, 0, 0], "--zoom 2"])),
      ("iTXt", concat([[1, 0, 0, 0], "--zoom 2"])),
      ("iTXt", concat([[1, 1, 0, 0], stream])),
      ("iTXt", concat([[2, 0, 0, 0], stream])),
      ("iTXt", concat([[2, 0, 0, 0], "--zoom 2"])),
    ] {
      bad = keyword_chunk(name, rest)
      write_file("sent.png", picture_with(bad + settings_chunk("--zoom 3")))
      expect_refusal("--from sent.png", "damaged")
    }
  })
}

test "a picture that's cut short opens only if its settings are whole" with scenarios {
  good = settings_chunk("--zoom 25", each(Storage.all))
  file = picture_with(good)
  end = (file.find_bytes(good) else panic("it was put there")) + good.size
  with_tool(() => {
    for size in 0..=end {
      write_file("cut.png", file[..size])
      expect run_command("--from cut.png --show").exit_code == if size < end { 2 } else { 0 }
    }
  })
}
