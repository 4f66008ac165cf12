// The windows that the layout is tried in, and how its boxes are checked.
import test_tabs { BoundingBox, BrowserTab }

// The layout changes after 560 and 960 pixels, the toolbar's buttons get their words after 768, and
// the captions fit on one line after 1279. The panels are narrowest at 320 and 961.
pub const window_sizes: List<(Int, Int)> = [(1400, 860), (1000, 760), (340, 700)]
  + (List.filled_by(19, k => 320 + k * 60) + [561, 769, 960, 961, 1279]).map(width => (width, 700))

// Each part is inside the frame, and overlaps no other. Parts that are side by side have at least
// `gap` pixels between them.
pub fn expect_whole_and_apart(tab: BrowserTab, parts: Str, frame: BoundingBox, gap: F64 = 0.0) {
  boxes = tab.bounding_boxes(parts)
  for k, box in boxes {
    expect is_inside(box, frame)
    widened = BoundingBox { ..box, x: box.x - gap, width: box.width + 2.0 * gap }
    room = if gap > 0.0 { widened } else { shrunk(box) }
    for other in boxes[..k] { expect not room.overlaps(other) }
  }
}

// Boxes that only share an edge may seem to overlap, by rounding.
pub fn shrunk(box: BoundingBox) -> BoundingBox {
  BoundingBox { x: box.x + 0.1, y: box.y + 0.1, width: box.width - 0.2, height: box.height - 0.2 }
}

// The far edges are sums, which may be out by rounding.
pub fn is_inside(box: BoundingBox, frame: BoundingBox) -> Bool {
  frame.x <= box.x
    and box.x + box.width <= frame.x + frame.width + 0.1
    and frame.y <= box.y
    and box.y + box.height <= frame.y + frame.height + 0.1
}
