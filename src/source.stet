// Reads the settings in the file that --from names, which may have come from anyone.
import cli
import io
import shlex
import ./png
import ./settings { Choices, Settings }
import ./text_chunk { Damaged }

pub data Source {
  choices: Choices,               // Just what the file gives.
  real_size: (Int, Int)? = none,  // A PNG's width and height, which an editor may have changed.
}

// What the file leaves out is the default for the fractal that's drawn, which may be a typed one.
pub fn Source.settings_under(self, typed: Choices) -> Settings {
  @choices.over(settings.defaults(typed.fractal() else @choices.fractal() else :mandelbrot))
}

// What the file would draw with nothing typed, for claims to refer to.
pub spec fn Source.own_settings(self) -> Settings { @choices.over_defaults() }

// Why a file that can be read is refused.
pub type Flaw = no_settings | damaged | several_lines | foreign_option(Text) | bad_value(Text)

pub fn Flaw.message(self) -> Text {
  match self {
    :no_settings => "it holds no settings"
    :damaged => "its settings are damaged"
    :several_lines => "its settings have to be on one line"
    :foreign_option(name) => "it holds {name}, which isn't one of a picture's settings"
    :bad_value(reason) => "its settings are invalid: {reason}"
  }
}

const byte_order_mark = "\u{feff}"

pub fn open(path: Path) -> Source {
  claim never uses files except [files.read]

  var input = io.reader(path)
  if skip_prefix(edit input, png.signature) { read_picture(edit input) } else { read_text(input) }
}

// Skips from chunk to chunk, so that a large print is never in memory.
fn read_picture(edit input: io.Reader) -> Source {
  var real_size: (Int, Int)? = none, found: Choices? = none
  while input.fill(png.chunk_overhead) >= png.chunk_overhead {
    (size, name) = (Int(input.buffered().load_be32(0)), input.buffered()[4..8].utf8_lossy())
    next = input.position() + size + png.chunk_overhead
    input.skip(8)
    if name == "IHDR" and size >= 8 and input.fill(8) >= 8 {
      real_size = (Int(input.buffered().load_be32(0)), Int(input.buffered().load_be32(4)))
    }

    rest_size = size - png.settings_keyword.size
    if text_chunk.holds_text(name)
        and found is none
        and rest_size >= 0
        and skip_prefix(edit input, png.settings_keyword) {
      line = text_chunk.read(edit input, name, png.settings_keyword, rest_size) catch Damaged(_) {
        fail Flaw.damaged
      }

      found = parse_line(line)
    }

    if found is some(choices) and real_size is not none { return Source { choices, real_size } }
    if name == "IEND" or not input.seek(next) { break }
  }

  if found is none { fail Flaw.no_settings }
  fail Flaw.damaged
}

fn read_text(take input: io.Reader) -> Source {
  _ = skip_prefix(edit input, byte_order_mark)
  while input.fill(1) > 0 and input.buffered()[0].is_space() { input.skip(1) }

  // Any other kind of file, however large, is refused without being read.
  if not input.buffered().starts_with("-") { fail Flaw.no_settings }
  Source { choices: parse_line(input.read_all()) }
}

fn skip_prefix(edit input: io.Reader, prefix: [u8]) -> Bool {
  _ = input.fill(prefix.size)
  if not input.buffered().starts_with(prefix) { return false }
  input.skip(prefix.size)
  true
}

// Choices has no field for a file, so a line can't name one.
fn parse_line(bytes: [u8]) -> Choices {
  line = bytes.utf8() else fail Flaw.damaged
  words = shlex.split(line) else fail Flaw.damaged
  choices = cli.parse<Choices>("fractal", words.map(word => word[..])) catch e {
    match e.reason {
      :unknown_option => fail Flaw.foreign_option("{e.name}")
      :help => fail Flaw.foreign_option("--help")
      else => fail Flaw.bad_value("{e}")
    }
  }

  if choices == Choices {} { fail Flaw.no_settings }
  if line.trim().has('\n') { fail Flaw.several_lines }
  choices
}
