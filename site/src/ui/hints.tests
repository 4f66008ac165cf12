import shading { vec2 }
import test_tabs { BrowserTab, css, wait }
import ../picture/looking { color_at }
import ../student {
  begin_experiment, drag, drag_chosen_tool, hint, open_healthy_cell, open_microscope, point_at,
  use_drug_menu,
}

with test_tabs

// ## An experiment's caption

test "a caption gives way to the tool's hint at the first dose, or the first use of a tool" {
  set_time_limit(12m)
  tab = open_healthy_cell()
  tab.click("Zoom in")
  drag_chosen_tool(tab, [vec2(100, 50), vec2(80, 60)])
  drag_chosen_tool(tab, [vec2(100, 50)])
  expect hint(tab).ends_with("cargo still reaches every tip.")

  for item in ["Drug 100 kinesins", "Clear the drug"] {
    use_drug_menu(tab, item)
    expect hint(tab).starts_with("Click a parcel to follow it.")
  }

  tab.click("Cut")
  begin_experiment(tab, "Sever the axon's fibers")
  expect hint(tab).starts_with("Parcels pile up on both sides")
  drag_chosen_tool(tab, [vec2(100, 50)])
  expect hint(tab).starts_with("Drag across fibers to cut them.")
}

test "T turns Trails off and on and leaves a caption up, but choosing the same tool takes it down" {
  set_time_limit(12m)
  tab = open_healthy_cell(1400, 860)
  for shows_trails in [false, true] {
    tab.press("t")
    expect tab.is_checked("Trails") == shows_trails
    expect hint(tab).ends_with("cargo still reaches every tip.")
  }

  expect tab.attribute("Look", "aria-pressed") == "true"
  tab.press("1")
  expect hint(tab).starts_with("Click a parcel to follow it.")
}

type Deed = click | stroke | right_click | hold_still | drug_kinesin | drug_dynein | use_controls

// Returns whether that could have changed the cell, though the tools here are used in vain.
fn perform(tab: BrowserTab, deed: Deed, chosen: Tool) -> Bool {
  point_at(tab, vec2(110, 90))
  match deed {
    :click => drag_chosen_tool(tab, [vec2(110, 90)])
    :stroke => drag_chosen_tool(tab, [vec2(110, 90), vec2(120, 90)])
    :right_click => tab.right_click(css("#cell"))
    :hold_still => {
      tab.pointer_down()
      for button in ["Zoom in", "Zoom out"] { tab.press_in(button, "enter") }
      tab.pointer_up()
    }
    :drug_kinesin => use_drug_menu(tab, "Drug 100 kinesins")
    :drug_dynein => use_drug_menu(tab, "Drug 100 dyneins")
    :use_controls => for control in ["Play", "Pause", "Trails", "Results"] { tab.click(control) }
  }

  deed is :drug_kinesin | :drug_dynein or (deed is :click | :stroke and chosen != :look)
}

test "whatever is done with any tool chosen, a caption stays just until the cell may have changed" {
  set_time_limit(24m)
  tab = open_microscope(is_drawn: false)
  for chosen in Tool.all {
    tab.click(chosen.label)
    for k, deed in Deed.all {
      trial = Experiment.all[(Int(chosen) + k) % Experiment.all.size]
      begin_experiment(tab, trial.title)
      caption = experiments.what_to_watch(trial)
      expect hint(tab) == caption
      may_have_changed = perform(tab, deed, chosen)
      wait(100ms)
      expect hint(tab) == if may_have_changed { tools.hint(chosen) } else { caption }
    }
  }
}

// ## Running out of tubulin

const no_tubulin = "The tubulin has run out. Cutting fibers gives some back."

// Drags from the axon to and fro across the slide, and leaves the pointer down. A fresh cell's
// tubulin lasts for about 21 lengths.
fn scribble(tab: BrowserTab, lengths: Int) {
  point_at(tab, vec2(100, 59))
  tab.pointer_down()
  for k in 0..lengths {
    point_at(tab, vec2(if k % 2 == 0 { 190 } else { 10 }, 59))
  }

  wait(100ms)
}

test "Lay says when the tubulin has run out, until a cut gives some back" {
  set_time_limit(12m)
  tab = open_microscope()
  tab.set_gpu_drawing(false)
  tab.click("Lay")
  begin_experiment(tab, "A fresh, healthy cell")
  expect hint(tab).starts_with("Every parcel is pulled both ways")
  scribble(tab, 20)
  tab.pointer_up()
  expect hint(tab).starts_with("Drag from inside the cell to lay a fiber")

  scribble(tab, 4)
  expect hint(tab) == no_tubulin
  tab.pointer_up()
  tab.click("Cut")
  expect hint(tab).starts_with("Drag across fibers to cut them.")
  tab.click("Lay")
  expect hint(tab) == no_tubulin

  drag(tab, "Cut", [vec2(90, 52), vec2(90, 67)])
  tab.click("Lay")
  expect hint(tab).starts_with("Drag from inside the cell to lay a fiber")
  drag(tab, "Lay", [vec2(100, 61), vec2(100, 80)])
  tab.set_gpu_drawing(true)
  wait(200ms)
  expect color_at(tab, vec2(100, 72)).g > 65
}

type Running = paused | playing | without_gpu

test "whatever was last done, the hint says that there's no tubulin just when Lay has none" {
  set_time_limit(12m)
  tab = open_microscope()
  tab.set_gpu_drawing(false)
  match each(Running.all) {
    :paused => {}
    :playing => tab.click("Play")
    :without_gpu => tab.lose_gpu(missing_for: 1h)
  }

  expect_hints(tab, has_tubulin: true)
  run_out_of_tubulin(tab)
  for tool in Tool.all {
    drag(tab, tool.label, [vec2(90, 59)])
    expect_hints(tab, has_tubulin: tool == :cut)
    if tool == :cut { run_out_of_tubulin(tab) }
  }

  for experiment in Experiment.all {
    begin_experiment(tab, experiment.title)
    expect hint(tab) == experiments.what_to_watch(experiment)
    run_out_of_tubulin(tab)
  }
}

fn run_out_of_tubulin(tab: BrowserTab) {
  scribble(tab, 24)
  expect hint(tab) == no_tubulin
  tab.pointer_up()
}

// Chooses each tool in turn, and ends with Lay.
fn expect_hints(tab: BrowserTab, has_tubulin: Bool) {
  for tool in Tool.all[..] + [Tool.lay] {
    tab.press("{Int(tool) + 1}")
    expect hint(tab) == if tool == :lay and not has_tubulin { no_tubulin } else { tools.hint(tool) }
  }
}
