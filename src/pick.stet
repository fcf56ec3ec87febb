// Turns a source's pixels into a new picture's settings.
import ./orbit { Point }
import ./settings { Choices, Dimensions, Settings }
import ./source { Source }
import ./turn { Turn }
import ./view { Side, View }

// A column and a row, from 0,0 at the top left.
pub data Pixel { x: Int, y: Int }

pub Pixel is Shown {
  fn text(self) -> Text { "{@x},{@y}" }
}

pub Pixel is FromText {
  misfit = "has to be a column and a row, as in 300,200"

  fn read(text: Str) -> Pixel? {
    numbers = try whole_numbers(text)
    [x, y] = numbers else return none
    Pixel { x, y }
  }
}

// A rectangle of pixels, whose top left one is x,y.
pub data Area { x: Int, y: Int, width: Int, height: Int }

pub Area is Shown {
  fn text(self) -> Text { "{@x},{@y},{@width},{@height}" }
}

pub Area is FromText {
  misfit = "has to be a column, a row, a width and a height, as in 300,200,60,40"

  fn read(text: Str) -> Area? {
    numbers = try whole_numbers(text)
    [x, y, width, height] = numbers else return none
    Area { x, y, width, height }
  }
}

fn whole_numbers(text: Str) -> List<Int>? {
  var numbers = List<Int>()
  for part in text.split(',') { numbers.push(try part.trim().to_int()) }
  numbers
}

pub type Pick = at(Pixel) | box(Area) | julia_at(Pixel)

// Why a pick is refused.
pub type Miss = outside(Dimensions) | empty_box | resized(Dimensions) | no_view | from_julia

pub fn Miss.message(self) -> Text {
  match self {
    :outside(size) => "this pick reaches outside the source, which is {size} and counts from 0,0"
    :empty_box => "this box is empty. Its width and its height have to be at least 1"
    :resized(size) =>
      "nothing can be picked from this picture, since its size is no longer the recorded {size}"
    :no_view => "nothing can be picked from this source, since its zoom is too deep or too far out"
    :from_julia => "--julia-at can't pick from a Julia set"
  }
}

// Whether `point` is the one that a tile iterates for this pixel, as `Tile.is_center` has it.
pub spec fn Pixel.has_center(self, point: Point, drawn: Settings) -> Bool {
  view = drawn.view() catch _ { return false }
  identical(point, view.point_at(F64(@x) + 0.5, F64(@y) + 0.5))
}

spec fn Pick.lies_in(self, size: Dimensions) -> Bool {
  match self {
    :at(pixel) | :julia_at(pixel) => 0 <= pixel.x < size.width and 0 <= pixel.y < size.height
    :box(area) => 0 <= area.x < area.x + area.width <= size.width
      and 0 <= area.y < area.y + area.height <= size.height
  }
}

spec fn has_view(saved: Settings) -> Bool {
  _ = saved.view() catch _ { return false }
  true
}

spec fn has_recorded_size(source: Source) -> Bool {
  (width, height) = source.real_size else return true
  width == source.own_settings().size.width and height == source.own_settings().size.height
}

// Pixels are counted in the source's own view. What's typed can only choose its default center.
pub fn Pick.settings(self, source: Source, typed: Choices) -> Settings {
  claim succeeds
    == (@lies_in(source.own_settings().size)
      and has_recorded_size(source)
      and has_view(source.settings_under(typed))
      and not (self is :julia_at(_) and source.own_settings().fractal is :julia(_)))

  saved = source.settings_under(typed)
  if source.real_size is some(size) and size != (saved.size.width, saved.size.height) {
    fail Miss.resized(saved.size)
  }

  view = saved.view() catch _ { fail Miss.no_view }
  match self {
    :at(pixel) => Settings { ..typed.over(saved), center: pixel.center_in(view) }
    :box(area) => {
      center = area.middle_in(view)
      chosen = typed.over(saved)
      Settings { ..chosen, center, zoom: area.zoom_to_fit(saved, chosen) }
    }
    :julia_at(pixel) => {
      if source.choices.julia is not none { fail Miss.from_julia }
      whole = settings.defaults(:julia(pixel.center_in(view)))
      typed.over(Settings {
        ..saved,
        fractal: whole.fractal,
        center: whole.center,
        zoom: whole.zoom,
      })
    }
  }
}

fn Pixel.center_in(self, view: View) -> Point {
  if not (0 <= @x < view.width and 0 <= @y < view.height) { fail outside(view) }
  view.pixel_center(@x, @y)
}

fn Area.middle_in(self, view: View) -> Point {
  if @width < 1 or @height < 1 { fail Miss.empty_box }
  if not (0 <= @x <= view.width - @width and 0 <= @y <= view.height - @height) {
    fail outside(view)
  }

  view.point_at(F64(@x) + F64(@width) / 2.0, F64(@y) + F64(@height) / 2.0)
}

// Returns the greatest zoom at which this area of the source fits in the chosen picture, where it
// lies turned by the difference between their angles.
fn Area.zoom_to_fit(self, saved: Settings, chosen: Settings) -> F64 {
  require 1 <= @width <= saved.size.width, 1 <= @height <= saved.size.height

  turn = Turn(chosen.rotate - saved.rotate)
  if turn.sin == 0.0 {
    zoom_to_fit_upright(@width, @height, saved, chosen.size)
  } else if turn.cos == 0.0 {
    zoom_to_fit_upright(@height, @width, saved, chosen.size)
  } else {
    @zoom_to_fit_slanted(turn, saved, chosen.size)
  }
}

// The box's sides lie along the picture's, so the fit can be worked out in whole numbers.
fn zoom_to_fit_upright(width: Side, height: Side, saved: Settings, size: Dimensions) -> F64 {
  fills_width = width * size.height >= height * size.width
  (room, taken) = if fills_width { (size.width, width) } else { (size.height, height) }

  // In lowest terms, a box of the whole source keeps its zoom exactly.
  (numerator, denominator) = (room * shorter_side(saved.size), taken * shorter_side(size))
  common = numerator.gcd(denominator)
  saved.zoom * F64(numerator / common) / F64(denominator / common)
}

// The box touches the picture's border with its corners.
fn Area.zoom_to_fit_slanted(self, turn: Turn, saved: Settings, size: Dimensions) -> F64 {
  across = F64(@width) * turn.cos.abs() + F64(@height) * turn.sin.abs()
  down = F64(@width) * turn.sin.abs() + F64(@height) * turn.cos.abs()
  scale = min(F64(size.width) / across, F64(size.height) / down)
  saved.zoom * scale * F64(shorter_side(saved.size)) / F64(shorter_side(size))
}

// A zoom goes by this side.
fn shorter_side(size: Dimensions) -> Side { min(size.width, size.height) }

fn outside(view: View) -> Miss {
  :outside(Dimensions { width: view.width, height: view.height })
}
