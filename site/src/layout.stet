// How much of the window the header and the result take from a finished trail. style.css describes
// the layouts and outcome.css sizes the result, so change this with them. layout.tests and
// test/whole_trail.mjs fail if they disagree. The figures are pixels, at the usual font size.
import ./rules/point { Point }

// The sideways layout counts as wide, since it has the header and the result in the same places.
type Layout = upright | squarish | wide

fn layout_of(size: Point) -> Layout {
  if size.x / size.y >= 3.0 / 2.0 {
    :wide
  } else if size.y < 479.5 and size.x >= 479.5 {
    :squarish
  } else {
    :upright
  }
}

// The result isn't measured, since it appears only when the view is halfway back. A fall's is the
// tallest, at 202 with a margin of 12. A touch screen's buttons add 12 more, which hide only soil.
const result_height = 215.0

// In the squarish layout the result is 19rem wide, with a margin of 0.75rem.
const result_width = (19.0 + 0.75) * 16.0

// The lamp may be this far under the header, which fades out there.
const under_header = 7.0

// A pane never has less room than this, which is 173: what a window 480 high has left under a
// header of 99, whose title hasn't wrapped. Its soil may then be behind the result.
const least_room = 480.0 - (99.0 - under_header) - result_height

pub data Margins { above: F64 = 0.0, below: F64 = 0.0, right: F64 = 0.0 }

pub fn margins_at_result(size: Point, header_height: F64) -> Margins {
  above = header_height - under_header
  match layout_of(size) {
    :upright => Margins { above, below: min(result_height, size.y - above - least_room) }
    :squarish => Margins { above, right: result_width }
    // The header and the result are on either side, where the pane doesn't reach.
    :wide => Margins {}
  }
}
