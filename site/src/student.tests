// What a student does with the page, for the tests that open it.
import shading { Vec2 }
import test_tabs { BrowserTab, css, open_blank_tab, wait }

// The page is paused from the start, so it shows just what `World(1)` holds.
pub fn open_microscope(
  width: Int = 1000,
  height: Int = 760,
  is_drawn: Bool = true,
  has_touch_screen: Bool = false,
) -> BrowserTab {
  tab = open_blank_tab()
  if has_touch_screen { tab.add_touch_screen() }
  tab.add_gpu()
  tab.set_gpu_drawing(is_drawn)
  tab.resize(width, height)
  tab.visit("/")
  tab.set_frame_rate(10)
  tab.click("Pause")
  wait(200ms)
  tab
}

// This is cell 2 at time 0. A cell's outline is only drawn as it begins, so a test that will look
// at the picture needs `is_drawn` from the start.
pub fn open_healthy_cell(
  width: Int = 1000,
  height: Int = 760,
  is_drawn: Bool = false,
  has_touch_screen: Bool = false,
) -> BrowserTab {
  tab = open_microscope(width, height, is_drawn: false, has_touch_screen)
  tab.set_gpu_drawing(is_drawn)
  begin_experiment(tab, "A fresh, healthy cell")
  tab
}

pub fn open_results(width: Int = 1000, height: Int = 760) -> BrowserTab {
  tab = open_microscope(width, height, is_drawn: false)
  tab.click("Results")
  wait(100ms)
  tab
}

// Where a place is drawn while the whole slide is in view.
pub fn pixel_of(tab: BrowserTab, at: Vec2) -> (F64, F64) {
  box = tab.bounding_box(css("#cell"))
  scale = min(box.width / 200.0, box.height / 100.0)
  (box.width / 2.0 + (at.x - 100.0) * scale, box.height / 2.0 + (at.y - 50.0) * scale)
}

pub fn point_at(tab: BrowserTab, at: Vec2) {
  (x, y) = pixel_of(tab, at)
  tab.point_at(css("#cell"), x, y)
}

pub fn drag(tab: BrowserTab, tool: Str, stroke: [Vec2]) {
  tab.click(tool)
  drag_chosen_tool(tab, stroke)
  tab.hover(tool)
  wait(100ms)
}

pub fn drag_chosen_tool(tab: BrowserTab, stroke: [Vec2]) {
  point_at(tab, stroke[0])
  tab.pointer_down()
  for at in stroke[1..] { point_at(tab, at) }
  tab.pointer_up()
}

// Puts a finger down on the first place and drags it through the rest, but doesn't lift it.
pub fn touch(tab: BrowserTab, stroke: [Vec2], finger: Int = 1) {
  (x, y) = pixel_of(tab, stroke[0])
  tab.finger_down(css("#cell"), x, y, finger)
  for at in stroke[1..] { move_finger(tab, at, finger) }
}

pub fn move_finger(tab: BrowserTab, to: Vec2, finger: Int = 1) {
  (x, y) = pixel_of(tab, to)
  tab.finger_move(css("#cell"), x, y, finger)
}

pub fn hint(tab: BrowserTab) -> Text { tab.texts(css(".hint")).join("") }

// The Experiments menu says this above its items.
pub const fresh_cell_warning = "Each of these replaces this cell with a fresh one. "
  + "Its finished readings are kept in Results until you reload."

pub fn begin_experiment(tab: BrowserTab, title: Str) {
  tab.click("Experiments")
  tab.click(title)
  wait(100ms)
}

pub fn use_drug_menu(tab: BrowserTab, item: Str) {
  tab.click("Drug")
  tab.click(item)
  wait(100ms)
}

// Lets this much of the cell's time pass, and pauses again.
pub fn play(tab: BrowserTab, time: Duration, speed: Int = 3) {
  tab.click("{speed}×")
  tab.click("Play")
  wait(Duration.from_ms(time.ms().ceil_div(speed * 100) * 100))
  tab.click("Pause")
  wait(100ms)
}

// The columns of Results' table are numbered from 1.
pub fn column(tab: BrowserTab, n: Int) -> Text {
  tab.texts(css("#results tbody td:nth-child({n})")).join(", ")
}

// Plays for this long. Returns the cell's last minute, and then its control's.
pub fn figures_after(tab: BrowserTab, time: Duration) -> (Text, Text) {
  play(tab, time)
  if tab.count(css("#results")) == 0 { tab.click("Results") }
  (column(tab, 2), column(tab, 3))
}

// The names of the graph's rows of marks.
pub fn noted(tab: BrowserTab) -> List<Text> { tab.texts(css(".tool-name")) }
