// Turns a source's pixels into a new picture's settings.
import ./orbit { Point }
import ./settings { Choices, Dimensions, Settings }
import ./source { Source }
import ./view { View }

// A column and a row, from 0,0 at the top left.
pub data Pixel { x: Int, y: Int }

pub Pixel is Shown {
  fn text(self) -> Text { "{@x},{@y}" }
}

pub Pixel is FromText {
  misfit = "has to be a column and a row, as in 300,200"

  fn read(text: Str) -> Pixel? {
    numbers = try whole_numbers(text)
    [x, y] = numbers else return none
    Pixel { x, y }
  }
}

fn whole_numbers(text: Str) -> List<Int>? {
  var numbers = List<Int>()
  for part in text.split(',') { numbers.push(try part.trim().to_int()) }
  numbers
}

pub type Pick = at(Pixel) | julia_at(Pixel)

// Why a pick is refused.
pub type Miss = outside(Dimensions) | resized(Dimensions) | no_view | from_julia

pub fn Miss.message(self) -> Text {
  match self {
    :outside(size) => "this pick reaches outside the source, which is {size} and counts from 0,0"
    :resized(size) =>
      "nothing can be picked from this picture, since its size is no longer the recorded {size}"
    :no_view => "nothing can be picked from this source, since its zoom is too deep or too far out"
    :from_julia => "--julia-at can't pick from a Julia set"
  }
}

// Pixels are counted in the source's own view, whatever is typed.
pub fn Pick.settings(self, source: Source, typed: Choices) -> Settings {
  saved = source.settings
  if source.real_size is some(size) and size != (saved.size.width, saved.size.height) {
    fail Miss.resized(saved.size)
  }

  view = saved.view() catch _ { fail Miss.no_view }
  match self {
    :at(pixel) => Settings { ..typed.over(saved), center: pixel.center_in(view) }
    :julia_at(pixel) => {
      if saved.fractal is :julia(_) { fail Miss.from_julia }
      whole = settings.defaults(:julia(pixel.center_in(view)))
      typed.over(Settings {
        ..saved,
        fractal: whole.fractal,
        center: whole.center,
        zoom: whole.zoom,
      })
    }
  }
}

fn Pixel.center_in(self, view: View) -> Point {
  if not (0 <= @x < view.width and 0 <= @y < view.height) { fail outside(view) }
  view.pixel_center(@x, @y)
}

fn outside(view: View) -> Miss {
  :outside(Dimensions { width: view.width, height: view.height })
}
