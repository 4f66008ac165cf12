// The figures were counted by the owner, in cells that had no meter.
import csv
import shading { vec2 }
import test_tabs { BrowserTab, css, wait }
import ../student { begin_experiment, drag, open_microscope }

with test_tabs

fn open_results(width: Int = 1000, height: Int = 760) -> BrowserTab {
  tab = open_microscope(width, height, is_drawn: false)
  tab.click("Results")
  wait(100ms)
  tab
}

// Lets this much of the cell's time pass, and pauses again.
fn play(tab: BrowserTab, time: Duration, speed: Int = 3) {
  tab.click("{speed}×")
  tab.click("Play")
  wait(Duration.from_ms(time.ms().ceil_div(speed * 100) * 100))
  tab.click("Pause")
  wait(100ms)
}

fn covered(tab: BrowserTab) -> Text { tab.texts(css(".coverage")).join("") }

// The table's columns are numbered from 1.
fn column(tab: BrowserTab, n: Int) -> Text {
  tab.texts(css("#results tbody td:nth-child({n})")).join(", ")
}

// The saved file's lines, after its header.
fn saved(tab: BrowserTab) -> List<Text> {
  tab.click("Save results")
  file = tab.downloads().last() else panic("nothing was saved")
  text = file.text()
  expect file.name == "results.csv" and text.starts_with("cell,experiment,seconds,tools,out,")
  text.lines()[1..].map(line => "{line}")
}

test "a healthy cell's figures are its control's, at any speed and through a pause" {
  set_time_limit(12m)
  tab = open_results()
  speed = each(1, 3)
  begin_experiment(tab, "A fresh, healthy cell")
  play(tab, 6s, speed)
  wait(5s)
  expect tab.is_disabled("Save results")
  expect covered(tab) == "The first reading is due at 10 seconds. It's now 6."

  play(tab, 14s, speed)
  expect covered(tab) == "So far, the figures cover 20 seconds."
  expect column(tab, 1)
    == "Passes out, Passes home, Far parcels, Loads to axon tips, Loads to other tips"
  expect column(tab, 2) == "32, 68, 163, 66, 43" and column(tab, 3) == "32, 68, 163, 66, 43"
  expect column(tab, 4) == "100%, 100%, 100%, 100%, 100%"
}

test "a severed axon's last minute is set against its control's, and the file agrees" {
  set_time_limit(12m)
  tab = open_results()
  begin_experiment(tab, "Sever the axon's fibers")
  play(tab, 120s)
  expect covered(tab) == "The last minute: readings from 70 to 120 seconds."
  expect column(tab, 2) == "0, 0, 199, 6, 107" and column(tab, 3) == "163, 156, 139, 121, 149"
  expect column(tab, 4) == "0%, 0%, 143%, 5%, 72%"

  rows = csv.rows(saved(tab).join("\n"), ',')
  expect rows.size == 12 and rows.all(row => row[3..7] == ["", "0", "0", "199"])
  expect [4, 5, 7, 8, 9, 10, 12, 13].map(k => rows[6..].sum(row => row[k].to_int() else -999))
    == [0, 0, 6, 107, 163, 156, 121, 149]
}

test "tools that were used in vain, while paused, are noted in the next reading alone" {
  set_time_limit(12m)
  tab = open_results()
  begin_experiment(tab, "A fresh, healthy cell")
  play(tab, 5s)
  for tool in ["Wash", "Loosen kinesin", "Wash", "Look"] { drag(tab, tool, [vec2(110, 90)]) }
  tab.click("Cut")
  play(tab, 15s)
  expect saved(tab) == [
    `2,"A fresh, healthy cell",10,Loosen kinesin+Wash,13,32,180,34,24,13,32,180,34,24`,
    `2,"A fresh, healthy cell",20,,19,36,163,32,19,19,36,163,32,19`,
  ]
}

test "an earlier cell can be chosen while the present one runs on, until the next experiment" {
  set_time_limit(12m)
  tab = open_microscope(is_drawn: false)
  play(tab, 25s)
  for title in ["Coat them with tau", "Sever the axon's fibers"] { begin_experiment(tab, title) }
  play(tab, 10s)
  tab.click("Results")
  (first, third) = ("Cell 1: A fresh, healthy cell", "Cell 3: Sever the axon's fibers")
  expect offered(tab) == [first, third] and column(tab, 2) == "0, 0, 204, 37, 19"

  tab.type("Cell", first)
  expect column(tab, 2) == "43, 61, 164, 56, 61"
  expect tab.has_text(css(".hint"), "Parcels pile up on both sides")
  expect saved(tab) == [
    `1,"A fresh, healthy cell",10,,16,19,179,29,36,16,19,179,29,36`,
    `1,"A fresh, healthy cell",20,,27,42,164,27,25,27,42,164,27,25`,
    "3,Sever the axon's fibers,10,,0,0,204,37,19,20,25,199,41,15",
  ]

  play(tab, 10s)
  expect column(tab, 2) == "43, 61, 164, 56, 61" and saved(tab).size == 4

  begin_experiment(tab, "Make dynein slip")
  expect offered(tab) == [first, third, "Cell 4: Make dynein slip"] and tab.value("Cell") == "4"
  expect covered(tab) == "The first reading is due at 10 seconds. It's now 0."
  expect tab.is_enabled("Save results")

  tab.reload()
  tab.click("Results")
  expect offered(tab) == [first] and tab.is_disabled("Save results")
}

fn offered(tab: BrowserTab) -> List<Text> { tab.texts(css("#results option")) }

test "a figure whose control is 0 has a dash for its percentage" {
  reading = Reading { ..report.nth_reading(3), control: measures.Figures {} }
  expect row_for([reading], :out)
    == Row { measure: :out, figure: "3", control: "0", percentage: "–" }
}
