// Checks that the widest grids with no cells take no more memory than the tallest, in every call.

import contours { Contours, Placement, Point, Thinning, max_side }
import unix { Process }

data Mismatch { message: Text }

const thinning = Thinning { tolerance: 0.5 }
const placement = Placement { origin: Point { x: 0.0, y: 0.0 }, step_x: 1.0, step_y: -1.0 }

// The peak may creep up by this much. A byte for each column would add 32 MB.
const spare_bytes = 4 << 20

fn no_sample(_x: Int, _y: Int) -> F64? { panic("a sample was asked for") }

fn is_blank(traced: Contours) -> Bool {
  traced.lines.is_empty() and traced.bands.map(band => band.polygons.size) == [0, 0]
}

// Makes each call, and returns the most memory that this process has used so far.
fn peak_after(width: Int, height: Int, sample: fn(Int, Int) -> F64?) -> Int {
  are_blank = is_blank(contours.trace(width, height, [5.0], sample))
    and is_blank(contours.trace_thinned(width, height, [5.0], thinning, sample))
    and is_blank(contours.trace_placed(width, height, [5.0], placement, thinning, sample))
    and contours.lines(width, height, [5.0], sample).is_empty()
    and contours.lines_thinned(width, height, [5.0], thinning, sample).is_empty()
    and contours.lines_placed(width, height, [5.0], placement, thinning, sample).is_empty()
  if not are_blank {
    fail Mismatch { message: "{width} by {height} should have two empty bands" }
  }

  :ok(_, _, peak) = Process.resource_usage() else fail Mismatch { message: "can't read the peak" }
  peak
}

fn ensure_same_memory(short_side: Int, sample: fn(Int, Int) -> F64?) {
  tall = peak_after(short_side, max_side, sample)
  wide = peak_after(max_side, short_side, sample)
  if wide > tall + spare_bytes {
    fail Mismatch { message: "{max_side} by {short_side} took {wide >> 20} MB, not {tall >> 20}" }
  }
}

fn main() { ensure_same_memory(0, no_sample) }
