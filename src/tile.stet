// Draws tiles. No tile's result depends on another's, so they can be drawn on any core, in any
// order and in any company.
import ./batch { Batch, Rules }
import ./canvas { Canvas }
import ./lanes { Escapes, Outcome, Start, first_outcome }
import ./orbit { Fractal, Point }
import ./palette { Palette }
import ./samples { GridSize, Samples }
import ./view { View }

// Samples settle in batches of up to this many, which stay in a core's cache.
const samples_per_batch = 16_384

// All that's needed to draw a picture.
pub data Scene { rules: Rules, view: View, palette: Palette, grid_size: GridSize }

// A rectangle of pixels.
pub data Tile { left: Int, top: Int, width: Size, height: Size }

// What it took to draw some tiles.
pub data Effort {
  tiles: Int = 0,
  resumed_tiles: Int = 0,
  unsettled_tiles: Int = 0,
  highest_limit: Int = 0,
}

pub fn Effort.add(edit self, other: Effort) {
  @tiles += other.tiles
  @resumed_tiles += other.resumed_tiles
  @unsettled_tiles += other.unsettled_tiles
  @highest_limit = max(@highest_limit, other.highest_limit)
}

// A margin gives a tile's outermost pixels their neighbors, so that smoothing leaves no seams.
pub fn Scene.margin(self) -> Size { Int(@grid_size > 1) }

// What a batch's escapes are for.
type Purpose =
  | centers(counts: List<u32>)  // Each pixel's count or 0, if its samples can use that.
  | samples(Samples)

pub type Drawing {
  area: Tile,  // This and the canvas include the margin.
  pub readonly canvas: Canvas,
  pub readonly effort: Effort = Effort {},  // That of the pixels' centers.
  waiting: List<Batch> = [],                // These are left for `settle_together`.
  purposes: List<Purpose> = [],             // One for each of those.

  // The canvas as it was once the pixels' centers had all been painted.
  unsmoothed: ProofOnly<Canvas?> = proof_only(none),
}

// Once the centers are painted, only pixels on an edge change, and only those wait for samples.
spec fn Drawing.is_sound(self) -> Bool {
  @waiting.size == @purposes.size
    and (every batch in @waiting { batch.is_exact() })
    and match @unsmoothed {
      none => @purposes.size == 1 and @purposes[0] is :centers(_)
      some(before) => @canvas.differs_only_on_edges_of(before)
        and every purpose in @purposes { purpose.keeps_to_edges_of(before) }
    }
}

spec fn Purpose.keeps_to_edges_of(self, canvas: Canvas) -> Bool {
  match self {
    :centers(_) => false
    :samples(grids) => every edge in grids.edges { canvas.is_edge_at(canvas.number_of(edge)) }
  }
}

spec fn Drawing.is_ready_for(self, purpose: Purpose) -> Bool {
  match @unsmoothed {
    none => purpose is :centers(_) and @purposes.is_empty() and @waiting.is_empty()
    some(before) => @is_sound() and purpose.keeps_to_edges_of(before)
  }
}

// Each tile goes as far as it can alone, and then the tiles' slowest orbits finish together.
pub fn draw_all(tiles: [Tile], scene: Scene) -> List<Drawing> {
  claim every drawing in result {
    drawing.unsmoothed is some(before) and drawing.canvas.differs_only_on_edges_of(before)
  }

  var drawings = tiles.map(tile => Drawing(tile.grown_by(scene.margin())))
  drawings.parallel_each((_, edit drawing) => drawing.begin(scene))
  while drawings.any(drawing => not drawing.waiting.is_empty()) {
    settle_waiting(edit drawings)
    drawings.parallel_each((_, edit drawing) => drawing.carry_on(scene))
  }

  drawings
}

fn settle_waiting(edit drawings: [Drawing]) {
  proved require every drawing in drawings { drawing.is_sound() }
  claim every i, drawing in drawings {
    identical(drawing, Drawing { ..(old drawings)[i], waiting: drawing.waiting })
      and drawing.waiting.size == drawing.purposes.size
      and every batch in drawing.waiting { batch.is_exact() }
  }

  var batches = List<Batch>()
  for edit drawing in drawings { batches.append(drawing.waiting.take()) }
  batch.settle_together(edit batches)
  for edit drawing in reverse drawings {
    drawing.waiting = batches.split_off(batches.size - drawing.purposes.size)
  }
}

fn Drawing.new(area: Tile) -> Drawing { Drawing { area, canvas: Canvas(area.width, area.height) } }

fn Drawing.begin(edit self, scene: Scene) {
  proved require @unsmoothed is none and @purposes.is_empty() and @waiting.is_empty()
  claim @is_sound()

  room = if samples.can_reuse_centers(scene.grid_size) { @area.width * @area.height } else { 0 }
  @run(@area.centers(scene), :centers(List.filled(room, u32(0))), scene)
}

fn Drawing.carry_on(edit self, scene: Scene) {
  proved require @is_sound()
  claim @is_sound()

  var batches = @waiting.take(), purposes = @purposes.take()
  while batches.pop() is some(batch) and purposes.pop() is some(purpose) {
    // The two lists stay in step, so each batch is popped with its own purpose.
    invariant batches.size == purposes.size and every next in batches { next.is_exact() }
    invariant every next in purposes { @is_ready_for(next) }
    invariant purposes.size <= 1 or @unsmoothed is not none

    @run(batch, purpose, scene)
  }
}

// Takes a batch as far as it can go alone. If it's then done, this goes on to what comes next.
fn Drawing.run(edit self, take batch: Batch, take purpose: Purpose, scene: Scene) {
  proved require @is_ready_for(purpose) and batch.is_exact()
  claim @is_sound()
  claim old @unsmoothed is none or identical(@unsmoothed, old @unsmoothed)

  batch.settle_alone(escapes => {
    invariant @is_ready_for(purpose)
    invariant (purpose is :centers(_)) == (old purpose is :centers(_))
    invariant purpose is :centers(_) or identical(@canvas, old @canvas)

    match edit purpose {
      :centers(counts) => paint(escapes, scene.palette, edit @canvas, edit counts)
      :samples(grids) => grids.add_light(escapes, scene.palette)
    }
  })

  if not batch.is_done() {
    if edit purpose is :samples(grids) { grids = grids.average_finished(edit batch, edit @canvas) }
    @waiting.push(batch)
    @purposes.push(purpose)
    return
  }

  match purpose {
    :centers(counts) => {
      @unsmoothed = proof_only(@canvas)
      @effort = effort_of(batch, scene)
      @start_smoothing(counts, scene)
    }
    :samples(grids) => grids.average(batch.limit, edit @canvas)
  }
}

fn effort_of(centers: Batch, scene: Scene) -> Effort {
  Effort {
    tiles: 1,
    resumed_tiles: Int(centers.limit > scene.rules.min_limit),
    unsettled_tiles: Int(not centers.is_settled()),
    highest_limit: centers.limit,
  }
}

fn Drawing.start_smoothing(edit self, counts: [u32], scene: Scene) {
  proved require @is_sound() and @unsmoothed == @canvas
  claim @is_sound() and identical(@unsmoothed, old @unsmoothed)

  if scene.grid_size == 1 { return }
  width = @area.width
  for edges in @canvas.find_edges().chunks(samples_per_batch / scene.grid_size.pow(2)) {
    grids = Samples(scene.grid_size, edges, edge => {
      counts.get(Int(edge.y) * width + Int(edge.x)) else 0
    })

    @run(grids.start(scene.rules, scene.view, @area.left, @area.top), :samples(grids), scene)
  }
}

fn Tile.grown_by(self, margin: Size) -> Tile {
  Tile {
    left: @left - margin,
    top: @top - margin,
    width: @width + 2 * margin,
    height: @height + 2 * margin,
  }
}

fn Tile.centers(self, scene: Scene) -> Batch {
  claim result.is_exact() and @has_centers(result.points, scene.rules.fractal, scene.view, @height)

  var start = scene.rules.start(@width * @height)
  @add_centers(scene.view, edit start)
  Batch(scene.rules, start)
}

// These are the outcomes of the centers in the first few rows. A center's id is its pixel's number.
spec fn Tile.has_centers(
  self,
  outcomes: [Outcome],
  fractal: Fractal,
  view: View,
  rows: Int,
) -> Bool {
  outcomes.size == rows * @width
    and every at, outcome in outcomes { @is_center(outcome, at, fractal, view) }
}

spec fn Tile.is_center(self, outcome: Outcome, at: Int, fractal: Fractal, view: View) -> Bool {
  @width > 0 and outcome.id == at and {
    (x, y) = (@left + at % @width, @top + at / @width)
    identical(
      outcome,
      first_outcome(fractal, outcome.id, view.point_at(F64(x) + 0.5, F64(y) + 0.5)),
    )
  }
}

simd fn Tile.add_centers(self, view: View, edit start: Start) {
  proved require start.given.is_empty()
  claim @has_centers(start.given, start.fractal(), view, @height)
  claim identical(start.fractal(), (old start).fractal()) and start.limit == old start.limit

  columns = List.filled_by(@width, x => F64(@left + x) + 0.5)
  ids = List.filled_by(@width * @height, id => u32(id))
  for y in 0..@height {
    invariant @has_centers(start.given, start.fractal(), view, y)

    (row, row_ids) = (F64(@top + y) + 0.5, ids.chunk(y, @width))
    start.add(@width, x => (row_ids[x], view.point_at(columns[x], row)))
  }
}

// Records the escapes' counts as well, unless there's no room for them.
simd fn paint(escapes: [Escapes], palette: Palette, edit canvas: Canvas, edit counts: [u32]) {
  for found in escapes {
    shades = palette.shades_of(found)
    for k in 0..found.size { canvas.set(found.id[k], palette.shade(shades[k])) }
    if counts.is_empty() { continue }
    for k in 0..found.size { counts[found.id[k]] = u32.of(found.count[k]) else 0 }
  }
}
