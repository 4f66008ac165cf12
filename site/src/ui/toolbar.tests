// The toolbar's keys and menus.
// The figures were counted independently. Never refresh them from the program's own answers.
import shading { vec2 }
import test_tabs { BrowserTab, css, open_tab, wait }
import ../picture/looking { brightest_near, color_at }
import ../student {
  begin_experiment, drag, fresh_cell_warning, open_healthy_cell, open_microscope, use_drug_menu,
}

with test_tabs

// ## Keys

test "keys choose the tool and pause" {
  tab = open_tab("/")
  tab.press("3")
  expect tab.attribute("Cut", "aria-pressed") == "true"
  expect tab.has_text(css(".hint"), "Drag across fibers to cut them.")
  tab.press("p")
  expect tab.is_visible("Play")
}

// ## The Experiments menu

test "an experiment begins with a fresh cell, and says what to watch for" {
  set_time_limit(12m)
  tab = open_microscope()
  drag(tab, "Lay", [vec2(100, 61), vec2(100, 85)])
  begin_experiment(tab, "Coat them with tau")
  expect tab.has_text(css(".hint"), "Tau loosens kinesin")
  patch = brightest_near(tab, vec2(98, 66.5))
  expect patch.g > patch.r + 40
  expect brightest_near(tab, vec2(100, 78)).b < 40
}

test "the open Experiments menu says that a choice replaces the cell, and Escape leaves the cell" {
  set_time_limit(12m)
  tab = open_microscope()
  drag(tab, "Lay", [vec2(100, 61), vec2(100, 85)])
  census = tab.texts(css(".account span"))
  expect not tab.is_visible(fresh_cell_warning)

  tab.click("Experiments")
  expect tab.is_visible(fresh_cell_warning)
  tab.press("escape")
  wait(100ms)
  expect not tab.is_visible(fresh_cell_warning)
  expect color_at(tab, vec2(100, 72)).g > 65 and tab.texts(css(".account span")) == census
}

// ## The Drug menu, and what the census shows of it

// The kinesins' figures, and then the dyneins'.
fn census(tab: BrowserTab) -> List<Text> {
  [2, 3].map(row => tab.texts(css(".account:nth-child({row}) p > *")).join(", "))
}

fn expect_fresh_crews_and(tab: BrowserTab, kinesins: Str, dyneins: Str) {
  expect census(tab) == [
    "1,300 kinesins, 592 hold, 461 dangle, {kinesins}",
    "1,300 dyneins, 720 hold, 343 dangle, {dyneins}",
  ]
}

fn drugged(tab: BrowserTab) -> List<Text> { tab.texts(css(".account span.drugged")) }

fn can_clear(tab: BrowserTab) -> Bool {
  tab.click("Drug")
  is_enabled = tab.is_enabled("Clear the drug")
  tab.press("escape")
  is_enabled
}

test "the census shows each dose while paused, and the pools come back when the drug is cleared" {
  set_time_limit(12m)
  tab = open_healthy_cell()
  expect_fresh_crews_and(tab, "247 in the pool", "237 in the pool")
  expect not can_clear(tab)

  use_drug_menu(tab, "Drug 100 kinesins")
  expect_fresh_crews_and(tab, "147 in the pool, 100 drugged", "237 in the pool")
  expect can_clear(tab)
  use_drug_menu(tab, "Drug 100 kinesins")
  expect_fresh_crews_and(tab, "47 in the pool, 200 drugged", "237 in the pool")
  use_drug_menu(tab, "Drug 100 dyneins")
  expect_fresh_crews_and(tab, "47 in the pool, 200 drugged", "137 in the pool, 100 drugged")

  use_drug_menu(tab, "Clear the drug")
  expect_fresh_crews_and(tab, "247 in the pool", "237 in the pool")
  expect not can_clear(tab)

  for _ in 0..4 { use_drug_menu(tab, "Drug 100 dyneins") }
  expect_fresh_crews_and(tab, "247 in the pool", "0 in the pool, 237 drugged")
  expect can_clear(tab)
}

// At this speed, the census is otherwise taken less than once a second.
test "while the cell runs slowly, the census shows the drug by the next frame" {
  set_time_limit(12m)
  tab = open_healthy_cell()
  tab.click("¼×")
  tab.click("Play")
  use_drug_menu(tab, "Drug 100 kinesins")
  expect drugged(tab) == ["100 drugged"]
  use_drug_menu(tab, "Clear the drug")
  expect drugged(tab) == []
  use_drug_menu(tab, "Drug 100 dyneins")
  expect drugged(tab) == ["100 drugged"]
  begin_experiment(tab, "A fresh, healthy cell")
  expect drugged(tab) == []
}

// This place is just below the dashed box, where nothing else is drawn.
fn shows_patch(tab: BrowserTab) -> Bool {
  tab.set_gpu_drawing(true)
  wait(100ms)
  color = color_at(tab, vec2(98, 67))
  tab.set_gpu_drawing(false)
  color.r > color.g + 20
}

test "the drug leaves the tool and the patches alone, Wash leaves the drug, and an experiment has none" {
  set_time_limit(12m)
  tab = open_healthy_cell(is_drawn: true)
  tab.set_gpu_drawing(false)
  stroke = [vec2(98, 56), vec2(98, 65)]
  drag(tab, "Loosen dynein", stroke)
  use_drug_menu(tab, "Drug 100 kinesins")
  expect tab.attribute("Loosen dynein", "aria-pressed") == "true"
  use_drug_menu(tab, "Clear the drug")
  expect shows_patch(tab) and tab.attribute("Loosen dynein", "aria-pressed") == "true"

  use_drug_menu(tab, "Drug 100 kinesins")
  drag(tab, "Wash", stroke)
  expect not shows_patch(tab) and drugged(tab) == ["100 drugged"]

  for choice in Experiment.all {
    use_drug_menu(tab, "Drug 100 dyneins")
    begin_experiment(tab, choice.title)
    expect drugged(tab) == [] and not can_clear(tab)
  }
}

test "the Drug menu works by keyboard, and typing an item's name sets off no shortcut" {
  set_time_limit(12m)
  tab = open_healthy_cell()
  tab.press("3")
  tab.press_in("Experiments", "tab")
  expect tab.is_focused("Drug")
  press_all(tab, ["enter", "enter"])
  expect_fresh_crews_and(tab, "147 in the pool, 100 drugged", "237 in the pool")
  press_all(tab, ["enter", "down", "enter"])
  expect drugged(tab) == ["100 drugged", "100 drugged"]

  press_all(tab, ["enter", "d", "r", "u", "g", "space", "1", "0", "0", "space", "d", "enter"])
  expect drugged(tab) == ["100 drugged", "200 drugged"]
  press_all(tab, ["enter", "c", "l", "e", "a", "r", "space", "t", "enter"])
  expect drugged(tab) == [] and tab.is_focused("Drug")
  expect tab.attribute("Cut", "aria-pressed") == "true" and tab.is_checked("Trails")
}

fn press_all(tab: BrowserTab, keys: [Str]) {
  for key in keys { tab.press(key) }
  wait(100ms)
}
