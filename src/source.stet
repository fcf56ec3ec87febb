// Reads the settings in the file that --from names, which may have come from anyone.
import cli
import io
import shlex
import ./settings { Choices, Settings }

pub data Source { settings: Settings }

// Why a file that can be read is refused.
pub type Flaw = no_settings | damaged | several_lines | foreign_option(Text) | bad_value(Text)

pub fn Flaw.message(self) -> Text {
  match self {
    :no_settings => "it holds no settings"
    :damaged => "its settings are damaged"
    :several_lines => "its settings have to be on one line"
    :foreign_option(name) => "it holds {name}, which isn't one of a picture's settings"
    :bad_value(reason) => "its settings are invalid: {reason}"
  }
}

const byte_order_mark = "\u{feff}"

pub fn open(path: Path) -> Source {
  claim never uses files except [files.read]

  var input = io.reader(path)
  _ = skip_prefix(edit input, byte_order_mark)
  while input.fill(1) > 0 and input.buffered()[0].is_space() { input.skip(1) }

  // Any other kind of file, however large, is refused without being read.
  if not input.buffered().starts_with("-") { fail Flaw.no_settings }
  Source { settings: parse_line(input.read_all()) }
}

fn skip_prefix(edit input: io.Reader, prefix: [u8]) -> Bool {
  _ = input.fill(prefix.size)
  if not input.buffered().starts_with(prefix) { return false }
  input.skip(prefix.size)
  true
}

// Choices has no field for a file, so a line can't name one.
fn parse_line(bytes: [u8]) -> Settings {
  line = bytes.utf8() else fail Flaw.damaged
  words = shlex.split(line) else fail Flaw.damaged
  choices = cli.parse<Choices>("fractal", words.map(word => word[..])) catch e {
    match e.reason {
      :unknown_option => fail Flaw.foreign_option("{e.name}")
      :help => fail Flaw.foreign_option("--help")
      else => fail Flaw.bad_value("{e}")
    }
  }

  if choices == Choices {} { fail Flaw.no_settings }
  if line.trim().has('\n') { fail Flaw.several_lines }
  choices.over_defaults()
}
