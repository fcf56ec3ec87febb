// The grids of samples that smooth some of a tile's edges.
import ./batch { Batch, Rules }
import ./canvas { Canvas, Place }
import ./color { Light }
import ./lanes { Escapes, Start }
import ./orbit { Point }
import ./palette { Palette }
import ./shortcuts { arithmetic_holds }
import ./view { View }

// The side of the grid of samples in a pixel on an edge. 16 by 16 has one for each 8-bit level.
pub type GridSize = Int where 1 <= it <= 16

// A sample's id has its pixel's position among the edges, and then this many bits for the sample.
const sample_bits = 8

pub type Samples {
  grid_size: GridSize,
  pub readonly edges: List<Place>,
  totals: List<Light>,  // One for each edge.

  // An odd grid has a sample at its pixel's center, which needn't run again. This has each edge's
  // count for it, or 0 if it does have to run.
  center_counts: List<u32>,
} where totals.size == edges.size and center_counts.size == edges.size

pub fn can_reuse_centers(grid_size: GridSize) -> Bool { grid_size > 1 and grid_size % 2 == 1 }

pub fn Samples.new(grid_size: GridSize, edges: [Place], center_count: fn(Place) -> u32) -> Samples {
  claim result.edges == edges

  Samples {
    grid_size,
    edges,
    totals: List.filled(edges.size, color.no_light),
    center_counts: edges.map(center_count),
  }
}

// The edges' places count from the pixel at `left` and `top`.
pub fn Samples.start(self, rules: Rules, view: View, left: Int, top: Int) -> Batch {
  claim result.is_exact()

  var start = rules.start(@edges.size * @grid_size * @grid_size)
  @add_points(view, left, top, edit start)
  Batch(rules, start, known_counts: @center_counts.filter(count => count > 0))
}

simd fn Samples.add_points(self, view: View, left: Int, top: Int, edit start: Start) {
  var ids = List.filled_by(@edges.size, i => u32(i << sample_bits))
  var xs = @edges.map(edge => F64(left + Int(edge.x)))
  var ys = @edges.map(edge => F64(top + Int(edge.y)))
  middle = @grid_size * @grid_size / 2
  for sample in 0..@grid_size * @grid_size {
    if sample != middle { @add_sample(sample, ids, xs, ys, view, edit start) }
  }

  var unknown: Size = 0
  for i, count in @center_counts {
    (ids[unknown], xs[unknown], ys[unknown]) = (ids[i], xs[i], ys[i])
    unknown += Int(count == 0)
  }

  @add_sample(middle, ids[..unknown], xs[..unknown], ys[..unknown], view, edit start)
}

// Adds the same one of each pixel's samples.
inline fn Samples.add_sample(
  self,
  sample: Size,
  ids: [u32],
  xs: [F64],
  ys: [F64],
  view: View,
  edit start: Start,
) {
  require xs.size == ids.size, ys.size == ids.size

  across = (F64(sample % @grid_size) + 0.5) / F64(@grid_size)
  down = (F64(sample / @grid_size) + 0.5) / F64(@grid_size)
  number = u32(sample)
  start.add(ids.size, i => (ids[i] | number, view.point_at(xs[i] + across, ys[i] + down)))
}

pub simd fn Samples.add_light(edit self, escapes: [Escapes], palette: Palette) {
  claim @edges == old @edges

  for found in escapes {
    shades = palette.shades_of(found)
    for k in 0..found.size {
      color.add_light(edit @totals[found.id[k] >> sample_bits], palette.light(shades[k]))
    }
  }
}

// Replaces each edge by the average of its samples, whose batch ended at this limit.
pub fn Samples.average(self, limit: Size, edit canvas: Canvas) {
  claim every at in 0..canvas.width * canvas.height {
    @edges.any(edge => canvas.number_of(edge) == at) or canvas.get(at) == (old canvas).get(at)
  }

  for i in 0..@edges.size { @average_one(i, limit, edit canvas) }
}

inline fn Samples.average_one(self, i: Size, limit: Size, edit canvas: Canvas) {
  at = canvas.number_of(@edges[i])
  var total = copy @totals[i]
  if 0 < @center_counts[i] <= limit { color.add_light(edit total, color.light_of(canvas.get(at))) }
  canvas.set(at, color.mean(total, u32(@grid_size * @grid_size)))
}

// Averages the edges whose samples are all in, and returns the few that wait for the batch.
pub fn Samples.average_finished(self, edit batch: Batch, edit canvas: Canvas) -> Samples {
  proved require batch.is_exact() and not batch.is_done()
  claim batch.is_exact()
  claim every at in 0..canvas.width * canvas.height {
    @edges.any(edge => canvas.number_of(edge) == at) or canvas.get(at) == (old canvas).get(at)
  }

  claim every edge in result.edges { @edges.has(edge) }

  // Each sample that's still open keeps its fate and its pixel, which keeps its light.
  claim batch.open_outcomes().size == (old batch).open_outcomes().size
  claim not arithmetic_holds() or every at, was in (old batch).open_outcomes() {
    now = batch.open_outcomes()[at]
    identical(now.fate, was.fate) and result.pixel_of(now.id) == @pixel_of(was.id)
  }

  var is_waiting = @center_counts.map(count => count > batch.limit)
  ids = batch.open_ids()
  for _n, id in ids {
    invariant is_waiting.size == @edges.size
    invariant every earlier in ids[.._n] { is_waiting.get(earlier >> sample_bits) == true }

    is_waiting[id >> sample_bits] = true
  }

  var waiting = List<u32>()
  for i, waits in is_waiting {
    invariant every k, edge in waiting {
      edge < i and k <= edge and (k == 0 or waiting[k - 1] < edge)
    }

    invariant every earlier in 0..i { not is_waiting[earlier] or waiting.has(u32(earlier)) }

    if waits { waiting.push(u32(i)) } else { @average_one(i, batch.limit, edit canvas) }
  }

  batch.renumber(id => id_among(waiting, id))
  Samples {
    grid_size: @grid_size,
    edges: waiting.map(i => @edges[i]),
    totals: waiting.map(i => @totals[i]),
    center_counts: waiting.map(i => @center_counts[i]),
  }
}

// All that's kept for the pixel that a sample belongs to.
spec fn Samples.pixel_of(self, id: u32) -> (Place, Light, u32)? {
  i = Int(id >> sample_bits)
  if i < @edges.size { (@edges[i], @totals[i], @center_counts[i]) } else { none }
}

// Returns a sample's id once only these edges are left, which are in order.
fn id_among(edges: [u32], id: u32) -> u32 {
  claim if edges.is_sorted()
      and edges.has(id >> sample_bits)
      and every k, edge in edges { k <= edge } {
    edges.get(result >> sample_bits) == id >> sample_bits
  }

  position = u32(edges.partition_point(i => i < id >> sample_bits))
  (position << sample_bits) | (id % (1 << sample_bits))
}
