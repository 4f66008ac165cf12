// The figures were counted independently. Never refresh them from the program's own answers.
import csv
import shading { vec2 }
import test_tabs { BoundingBox, BrowserTab, css, wait }
import ../student {
  begin_experiment, column, drag, noted, open_healthy_cell, open_microscope, open_results, play,
  use_drug_menu,
}

with test_tabs

fn covered(tab: BrowserTab) -> Text { tab.texts(css(".coverage")).join("") }

fn number(text: Str) -> F64 { text.to_float() else panic("not a number") }

fn rounded(x: F64) -> Int { x.round().to_int() else panic("not a number") }

// Reads the times and counts off a line, by the labels on the axes.
fn graphed_points(tab: BrowserTab, line: Str) -> List<(Int, Int)> {
  counts = tab.texts(css(".graph .count"))
  expect counts[0] == "0" and tab.texts(css(".times text")) == ["0", "100", "200", "300"]
  points = tab.attribute(css(".plot .of-{line} polyline"), "points") else panic("no line")
  points.split(' ').list().map(point => {
    (x, y) = point.cut(',')
    (rounded(number(x) * 3.0), rounded((1.0 - number(y else "") / 100.0) * number(counts[2])))
  })
}

// The time that's under the middle of something, on a graph that begins at 0.
fn seconds_at(tab: BrowserTab, box: BoundingBox) -> Int {
  axis = tab.bounding_box(css(".times"))
  rounded((box.x + box.width / 2.0 - axis.x) / axis.width * 300.0)
}

// The saved file's lines, after its header.
fn saved(tab: BrowserTab) -> List<Text> {
  tab.click("Save results")
  file = tab.downloads().last() else panic("nothing was saved")
  text = file.text()
  expect file.name == "results.csv" and text.starts_with("cell,experiment,seconds,tools,out,")
  text.lines()[1..].map(line => "{line}")
}

test "a healthy cell's figures are its control's, at any speed and through a pause" {
  set_time_limit(12m)
  tab = open_results()
  speed = each(1, 3)
  begin_experiment(tab, "A fresh, healthy cell")
  play(tab, 6s, speed)
  wait(5s)
  expect tab.is_disabled("Save results")
  expect covered(tab) == "The first reading is due at 10 seconds. It's now 6."

  play(tab, 14s, speed)
  expect covered(tab) == "So far, the figures cover 20 seconds."
  expect column(tab, 1)
    == "Passes out, Passes home, Far parcels, Loads to axon tips, Loads to other tips"
  expect column(tab, 2) == "32, 68, 163, 66, 43" and column(tab, 3) == "32, 68, 163, 66, 43"
  expect column(tab, 4) == "100%, 100%, 100%, 100%, 100%"
}

test "at ¼×, the first reading takes 40 seconds of real time, and has the same figures" {
  set_time_limit(12m)
  tab = open_healthy_cell(1400, 860)
  for control in ["Results", "¼×", "Play"] { tab.click(control) }
  wait(38s)
  expect covered(tab) == "The first reading is due at 10 seconds. It's now 9."
  wait(4s)
  expect column(tab, 2) == "13, 32, 180, 34, 24"
}

test "a severed axon's last minute is set against its control's, and the file agrees" {
  set_time_limit(12m)
  tab = open_results()
  begin_experiment(tab, "Sever the axon's fibers")
  play(tab, 120s)
  expect covered(tab) == "The last minute: readings from 70 to 120 seconds."
  expect column(tab, 2) == "0, 0, 199, 6, 107" and column(tab, 3) == "163, 156, 139, 121, 149"
  expect column(tab, 4) == "0%, 0%, 143%, 5%, 72%"

  rows = csv.rows(saved(tab).join("\n"), ',')
  expect rows.size == 12 and rows.all(row => row[3..7] == ["", "0", "0", "199"])
  expect [4, 5, 7, 8, 9, 10, 12, 13].map(k => rows[6..].sum(row => row[k].to_int() else -999))
    == [0, 0, 6, 107, 163, 156, 121, 149]

  expect tab.texts(css(".graph strong")) == ["Loads to axon tips"]
  for k, measure in Measure.all {
    tab.click("Graph {measure.label}")
    expect tab.texts(css(".graph strong")) == [measure.label]
    for (line, first) in [("cell", 4), ("control", 9)] {
      expect graphed_points(tab, line).map(((seconds, count)) => "{seconds} {count}")
        == rows.map(row => "{row[2]} {row[first + k]}")
    }
  }
}

test "tools that were used in vain, while paused, are noted in the next reading alone" {
  set_time_limit(12m)
  tab = open_results()
  begin_experiment(tab, "A fresh, healthy cell")
  play(tab, 5s)
  for tool in ["Wash", "Loosen kinesin", "Wash", "Look"] { drag(tab, tool, [vec2(110, 90)]) }
  tab.click("Cut")
  play(tab, 15s)
  expect noted(tab) == ["Loosen kinesin", "Wash"]
  expect tab.count(css(".mark")) == 2
  for tool in ["loosen_kinesin", "wash"] {
    expect seconds_at(tab, tab.bounding_box(css(".{tool} .mark"))) == 10
  }

  expect saved(tab) == [
    `2,"A fresh, healthy cell",10,Loosen kinesin+Wash,13,32,180,34,24,13,32,180,34,24`,
    `2,"A fresh, healthy cell",20,,19,36,163,32,19,19,36,163,32,19`,
  ]
}

test "a drug that's given and cleared while paused is noted and marked, and changes no figure" {
  set_time_limit(12m)
  tab = open_results()
  begin_experiment(tab, "A fresh, healthy cell")
  for item in ["Drug 100 kinesins", "Drug 100 kinesins", "Drug 100 dyneins", "Clear the drug"] {
    use_drug_menu(tab, item)
  }

  drag(tab, "Wash", [vec2(110, 90)])
  play(tab, 20s)
  expect noted(tab) == ["Wash", "Drug kinesin", "Drug dynein", "Clear drug"]
  expect tab.bounding_boxes(css(".mark")).map(mark => seconds_at(tab, mark)) == [10, 10, 10, 10]
  expect saved(tab) == [
    `2,"A fresh, healthy cell",10,Wash+Drug kinesin+Drug dynein+Clear drug,13,32,180,34,24,13,32,180,34,24`,
    `2,"A fresh, healthy cell",20,,19,36,163,32,19,19,36,163,32,19`,
  ]
}

test "an earlier cell can be chosen while the present one runs on, until the next experiment" {
  set_time_limit(12m)
  tab = open_microscope(is_drawn: false)
  play(tab, 25s)
  for title in ["Coat them with tau", "Sever the axon's fibers"] { begin_experiment(tab, title) }
  play(tab, 10s)
  tab.click("Results")
  (first, third) = ("Cell 1: A fresh, healthy cell", "Cell 3: Sever the axon's fibers")
  expect offered(tab) == [first, third] and column(tab, 2) == "0, 0, 204, 37, 19"

  tab.type("Cell", first)
  expect column(tab, 2) == "43, 61, 164, 56, 61"
    and graphed_points(tab, "cell") == [(10, 29), (20, 27)]
  expect tab.has_text(css(".hint"), "Parcels pile up on both sides")
  expect saved(tab) == [
    `1,"A fresh, healthy cell",10,,16,19,179,29,36,16,19,179,29,36`,
    `1,"A fresh, healthy cell",20,,27,42,164,27,25,27,42,164,27,25`,
    "3,Sever the axon's fibers,10,,0,0,204,37,19,20,25,199,41,15",
  ]

  play(tab, 10s)
  expect column(tab, 2) == "43, 61, 164, 56, 61" and saved(tab).size == 4

  begin_experiment(tab, "Make dynein slip")
  expect offered(tab) == [first, third, "Cell 4: Make dynein slip"] and tab.value("Cell") == "4"
  expect covered(tab) == "The first reading is due at 10 seconds. It's now 0."
  expect tab.is_enabled("Save results")

  tab.reload()
  tab.click("Results")
  expect offered(tab) == [first] and tab.is_disabled("Save results")
}

fn offered(tab: BrowserTab) -> List<Text> { tab.texts(css("#results option")) }

test "a figure whose control is 0 has a dash for its percentage" {
  reading = Reading { ..report.nth_reading(3), control: measures.Figures {} }
  expect row_for([reading], :out)
    == Row { measure: :out, figure: "3", control: "0", percentage: "–" }
}

test "the panel works by keyboard, and leaves the tools their keys" {
  set_time_limit(12m)
  tab = open_microscope(is_drawn: false)
  play(tab, 10s)
  begin_experiment(tab, "Coat them with tau")
  tab.press_in("Results", "enter")
  for _ in 0..6 {
    if not tab.is_focused("Cell") { tab.press("tab") }
  }

  tab.press("up")
  expect column(tab, 2) == "16, 19, 179, 29, 36"

  for key in ["tab", "enter"] { tab.press(key) }
  expect tab.downloads().size == 1

  // Tab stops at the table itself first.
  for key in ["tab", "tab", "up"] { tab.press(key) }
  expect tab.texts(css(".graph strong")) == ["Far parcels"]
  tab.press("3")
  expect tab.attribute("Cut", "aria-pressed") == "true"

  tab.press_in("Results", "enter")
  expect tab.count(css("#results")) == 0
}

test "while the list of cells has the focus, keys aren't shortcuts" {
  set_time_limit(12m)
  tab = open_healthy_cell(1400, 860)
  tab.click("Results")
  tab.focus("Cell")
  for key in ["3", "p", "t"] { tab.press(key) }
  expect tab.attribute("Look", "aria-pressed") == "true"
  expect tab.is_visible("Play") and tab.is_checked("Trails")
}

test "with the results showing, a student can cut the axon in the dashed box" {
  set_time_limit(12m)
  (width, height) = each((1400, 860), (1000, 760), (340, 700))
  tab = open_results(width, height)

  // A phone begins zoomed in on x = 26 µm, which stays 44.2 pixels from the left.
  box = tab.bounding_box(css("#cell"))
  scale = tab.bounding_box(css(".scale-bar")).width / 20.0
  x = if width == 340 { 44.2 + (98.0 - 26.0) * scale } else { box.width / 2.0 - 2.0 * scale }
  tab.click("Cut")
  tab.point_at(css("#cell"), x, box.height / 2.0 + 3.0 * scale)
  tab.pointer_down()
  tab.point_at(css("#cell"), x, box.height / 2.0 + 16.0 * scale)
  tab.pointer_up()

  // Parcels that were already past the cut may still pass at first.
  play(tab, 30s)
  expect csv.rows(saved(tab)[2], ',')[0][4..6] == ["0", "0"]
}
