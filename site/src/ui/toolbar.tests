// The Drug menu, what the census shows of it, and the hint. The figures were counted by the owner.
import shading { vec2 }
import test_tabs { BrowserTab, css, wait }
import ../picture/looking { color_at }
import ../student {
  begin_experiment, drag, drag_chosen_tool, open_healthy_cell, open_microscope, point_at,
  use_drug_menu,
}

with test_tabs

// The kinesins' figures, and then the dyneins'.
fn census(tab: BrowserTab) -> List<Text> {
  [2, 3].map(row => tab.texts(css(".account:nth-child({row}) p > *")).join(", "))
}

fn expect_fresh_crews_and(tab: BrowserTab, kinesins: Str, dyneins: Str) {
  expect census(tab) == [
    "1,300 kinesins, 592 hold, 461 dangle, {kinesins}",
    "1,300 dyneins, 720 hold, 343 dangle, {dyneins}",
  ]
}

fn drugged(tab: BrowserTab) -> List<Text> { tab.texts(css(".account span.drugged")) }

fn can_clear(tab: BrowserTab) -> Bool {
  tab.click("Drug")
  is_enabled = tab.is_enabled("Clear the drug")
  tab.press("escape")
  is_enabled
}

test "the census shows each dose while paused, and the pools come back when the drug is cleared" {
  set_time_limit(12m)
  tab = open_healthy_cell()
  expect_fresh_crews_and(tab, "247 in the pool", "237 in the pool")
  expect not can_clear(tab)

  use_drug_menu(tab, "Drug 100 kinesins")
  expect_fresh_crews_and(tab, "147 in the pool, 100 drugged", "237 in the pool")
  expect can_clear(tab)
  use_drug_menu(tab, "Drug 100 kinesins")
  expect_fresh_crews_and(tab, "47 in the pool, 200 drugged", "237 in the pool")
  use_drug_menu(tab, "Drug 100 dyneins")
  expect_fresh_crews_and(tab, "47 in the pool, 200 drugged", "137 in the pool, 100 drugged")

  use_drug_menu(tab, "Clear the drug")
  expect_fresh_crews_and(tab, "247 in the pool", "237 in the pool")
  expect not can_clear(tab)

  for _ in 0..4 { use_drug_menu(tab, "Drug 100 dyneins") }
  expect_fresh_crews_and(tab, "247 in the pool", "0 in the pool, 237 drugged")
  expect can_clear(tab)
}

// At this speed, the census is otherwise taken less than once a second.
test "while the cell runs slowly, the census shows the drug by the next frame" {
  set_time_limit(12m)
  tab = open_healthy_cell()
  tab.click("¼×")
  tab.click("Play")
  use_drug_menu(tab, "Drug 100 kinesins")
  expect drugged(tab) == ["100 drugged"]
  use_drug_menu(tab, "Clear the drug")
  expect drugged(tab) == []
  use_drug_menu(tab, "Drug 100 dyneins")
  expect drugged(tab) == ["100 drugged"]
  begin_experiment(tab, "A fresh, healthy cell")
  expect drugged(tab) == []
}

// This place is just below the dashed box, where nothing else is drawn.
fn shows_patch(tab: BrowserTab) -> Bool {
  tab.set_gpu_drawing(true)
  wait(100ms)
  color = color_at(tab, vec2(98, 67))
  tab.set_gpu_drawing(false)
  color.r > color.g + 20
}

test "the drug leaves the tool and the patches alone, Wash leaves the drug, and an experiment has none" {
  set_time_limit(12m)
  tab = open_healthy_cell(is_drawn: true)
  tab.set_gpu_drawing(false)
  stroke = [vec2(98, 56), vec2(98, 65)]
  drag(tab, "Loosen dynein", stroke)
  use_drug_menu(tab, "Drug 100 kinesins")
  expect tab.attribute("Loosen dynein", "aria-pressed") == "true"
  use_drug_menu(tab, "Clear the drug")
  expect shows_patch(tab) and tab.attribute("Loosen dynein", "aria-pressed") == "true"

  use_drug_menu(tab, "Drug 100 kinesins")
  drag(tab, "Wash", stroke)
  expect not shows_patch(tab) and drugged(tab) == ["100 drugged"]

  for choice in Experiment.all {
    use_drug_menu(tab, "Drug 100 dyneins")
    begin_experiment(tab, choice.title)
    expect drugged(tab) == [] and not can_clear(tab)
  }
}

test "the Drug menu works by keyboard, and typing an item's name sets off no shortcut" {
  set_time_limit(12m)
  tab = open_healthy_cell()
  tab.press("3")
  tab.press_in("Experiments", "tab")
  expect tab.is_focused("Drug")
  press_all(tab, ["enter", "enter"])
  expect_fresh_crews_and(tab, "147 in the pool, 100 drugged", "237 in the pool")
  press_all(tab, ["enter", "down", "enter"])
  expect drugged(tab) == ["100 drugged", "100 drugged"]

  press_all(tab, ["enter", "d", "r", "u", "g", "space", "1", "0", "0", "space", "d", "enter"])
  expect drugged(tab) == ["100 drugged", "200 drugged"]
  press_all(tab, ["enter", "c", "l", "e", "a", "r", "space", "t", "enter"])
  expect drugged(tab) == [] and tab.is_focused("Drug")
  expect tab.attribute("Cut", "aria-pressed") == "true" and tab.is_checked("Trails")
}

fn press_all(tab: BrowserTab, keys: [Str]) {
  for key in keys { tab.press(key) }
  wait(100ms)
}

test "a caption gives way to the tool's hint at the first dose, or the first use of a tool" {
  set_time_limit(12m)
  tab = open_healthy_cell()
  tab.click("Zoom in")
  drag_chosen_tool(tab, [vec2(100, 50), vec2(80, 60)])
  drag_chosen_tool(tab, [vec2(100, 50)])
  expect student.hint(tab).ends_with("cargo still reaches every tip.")

  for item in ["Drug 100 kinesins", "Clear the drug"] {
    use_drug_menu(tab, item)
    expect student.hint(tab).starts_with("Click a parcel to follow it.")
  }

  tab.click("Cut")
  begin_experiment(tab, "Sever the axon's fibers")
  expect student.hint(tab).starts_with("Parcels pile up on both sides")
  drag_chosen_tool(tab, [vec2(100, 50)])
  expect student.hint(tab).starts_with("Drag across fibers to cut them.")
}

type Deed = click | stroke | right_click | hold_still | drug_kinesin | drug_dynein | use_controls

// Returns whether that could have changed the cell, though the tools here are used in vain.
fn perform(tab: BrowserTab, deed: Deed, chosen: Tool) -> Bool {
  point_at(tab, vec2(110, 90))
  match deed {
    :click => drag_chosen_tool(tab, [vec2(110, 90)])
    :stroke => drag_chosen_tool(tab, [vec2(110, 90), vec2(120, 90)])
    :right_click => tab.right_click(css("#cell"))
    :hold_still => {
      tab.pointer_down()
      for button in ["Zoom in", "Zoom out"] { tab.press_in(button, "enter") }
      tab.pointer_up()
    }
    :drug_kinesin => use_drug_menu(tab, "Drug 100 kinesins")
    :drug_dynein => use_drug_menu(tab, "Drug 100 dyneins")
    :use_controls => for control in ["Play", "Pause", "Trails", "Results"] { tab.click(control) }
  }

  deed is :drug_kinesin | :drug_dynein or (deed is :click | :stroke and chosen != :look)
}

test "whatever is done with any tool chosen, a caption stays just until the cell may have changed" {
  set_time_limit(24m)
  tab = open_microscope(is_drawn: false)
  for chosen in Tool.all {
    tab.click(chosen.label)
    for k, deed in Deed.all {
      trial = Experiment.all[(Int(chosen) + k) % Experiment.all.size]
      begin_experiment(tab, trial.title)
      caption = experiments.what_to_watch(trial)
      expect student.hint(tab) == caption
      may_have_changed = perform(tab, deed, chosen)
      wait(100ms)
      expect student.hint(tab) == if may_have_changed { tools.hint(chosen) } else { caption }
    }
  }
}
