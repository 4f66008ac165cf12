import shading { Vec2, vec2 }
import test_tabs { BrowserTab, TestColor, css, open_tab, wait }
import ./cell/branches { nucleus }
import ./cell/experiments { Experiment }
import ./cell/journeys { Errand }
import ./cell/places
import ./lab/measures { Measure }
import ./picture/dyes
import ./picture/looking { brightest_near, close_up_color, color_at, is_green, is_like, is_magenta }
import ./picture/poses { Pose }
import ./rules/motors { Team }
import ./student {
  begin_experiment, drag, fresh_cell_warning, hint, open_microscope, pixel_of, play, point_at,
}
import ./tools { Tool }

with test_tabs

test "dragging pans, the wheel zooms, and the scale bar follows" {
  set_time_limit(12m)
  tab = open_microscope()
  (x, y) = pixel_of(tab, vec2(100, 50))
  scale = pixel_of(tab, vec2(101, 50)).0 - x
  expect tab.texts(css(".scale-bar")) == ["20 µm"]
  expect (tab.bounding_box(css(".scale-bar")).width - scale * 20.0).abs() < 1.0

  // This brings the nucleus to the middle, which is where a test turns the wheel.
  for _ in 0..2 { tab.click("Zoom in") }
  for _ in 0..2 {
    tab.point_at(css("#cell"), 10.0, y)
    tab.pointer_down()
    tab.point_at(css("#cell"), 10.0 + (100.0 - nucleus.at.x) * scale * 2.0, y)
    tab.pointer_up()
  }

  while tab.is_enabled("Zoom in") { tab.scroll_by(css("#cell"), 0.0, -300.0) }
  wait(100ms)
  expect tab.texts(css(".scale-bar")) == ["1 µm"]
  expect tab.color_at(css("#cell"), x - 300.0, y).b > 70
}

test "a click puts a parcel in the close-up, with each team's motors on its own side, and the score" {
  set_time_limit(12m)
  tab = open_microscope()
  seen = World(1)
  id = contested_parcel(seen)
  (pose, parcel) = (seen.poses[id], seen.neuron.traffic.transport.parcels[id])
  point_at(tab, pose.at)
  tab.pointer_down()
  tab.pointer_up()
  wait(100ms)
  expect tab.texts(css(".score > *")) == [
    "1 of {parcel.crews.dynein.carried} hold · 4 pN",
    "Kinesin is winning",
    "3 of {parcel.crews.kinesin.carried} hold · 15 pN",
  ]

  next = seen.neuron.traffic.transport.tracks.sites.get(parcel.site + 2) else panic("no fiber")
  plusward = places.to_place(next) - places.to_place(parcel.foothold)
  sideways = plusward.perpendicular()
  hips =
    pose.foothold + (sideways * sideways.dot(pose.at - pose.foothold)).normalize_or_zero() * 0.1
  expect is_green(close_up_color(tab, pose, pose.at))
  expect is_green(close_up_color(tab, pose, hips + plusward))
  expect is_magenta(close_up_color(tab, pose, hips - plusward))
}

// A parcel with no close neighbors, on which three kinesins have been pulling against one dynein.
fn contested_parcel(seen: World) -> Size {
  seen.poses.find_where(
    pose => pose.gripping.kinesin == 3
      and pose.gripping.dynein == 1
      and is_like(pose.color, dyes.kinesin)
      and seen.poses.count(other => (other.at - pose.at).length() < 1.5) == 1
  ) else panic("no contest")
}

test "in a heap, the close-up rings the followed parcel and no other, and its motors show" {
  set_time_limit(12m)
  tab = open_microscope()
  begin_experiment(tab, "Sever the axon's fibers")
  tab.set_gpu_drawing(false)
  play(tab, 15s)
  var seen = World(2, :severed)
  for _ in 0..900 { seen.step() }

  (pose, neighbors) = heaped_parcel(seen)
  drag(tab, "Look", [pose.at])
  tab.set_gpu_drawing(true)
  wait(200ms)
  expect whites_in(tab, pose, pose.at) == 6
  for other in neighbors { expect whites_in(tab, pose, other.at) == 0 }

  // Its first kinesin stands this far along the fiber, and this far above it.
  parcel = seen.neuron.traffic.transport.parcels[seen.poses.find(pose) else panic("no parcel")]
  next = seen.neuron.traffic.transport.tracks.sites.get(parcel.site + 2) else panic("no fiber")
  plusward = places.to_place(next) - places.to_place(parcel.foothold)
  sideways = plusward.perpendicular()
  height = (sideways * sideways.dot(pose.at - pose.foothold)).normalize_or_zero() * 0.1
  expect is_green(close_up_color(tab, pose, pose.foothold + height + plusward))
}

// A parcel beside the cut whose kinesin grips, and the two or more others that crowd its close-up.
fn heaped_parcel(seen: World) -> (Pose, List<Pose>) {
  for pose in seen.poses {
    neighbors =
      seen.poses.filter(other => other != pose and (other.at - pose.middle()).length() < 0.8)
    if (pose.at.x - 98).abs() < 6 and pose.gripping.kinesin >= 1 and neighbors.size >= 2 {
      return (pose, neighbors)
    }
  }

  panic("no heap")
}

// How many of six places are white, about halfway from a parcel's middle to its edge.
fn whites_in(tab: BrowserTab, followed: Pose, middle: Vec2) -> Int {
  List
    .filled_by(6, k => close_up_color(tab, followed, middle + shading.direction(F32(k)) * 0.14))
    .count(color => min(color.r, min(color.g, color.b)) > 190)
}

test "the close-up says whether its parcel has a load, and which way it's going" {
  set_time_limit(12m)
  tab = open_microscope()
  tab.set_gpu_drawing(false)

  // It takes a while for parcels to be turned back.
  play(tab, 9s)
  var seen = World(1)
  for _ in 0..540 { seen.step() }

  expect close_up_words(tab, seen, true, :outward) == ["taking a load to a tip"]
  expect close_up_words(tab, seen, true, :homeward) == ["turned back with its load"]
  expect close_up_words(tab, seen, false, :homeward) == ["empty, on its way home"]
  expect close_up_words(tab, seen, false, :outward) == ["empty, and turned back"]
}

// Follows a parcel of this kind, and reads the close-up's heading.
fn close_up_words(tab: BrowserTab, seen: World, is_loaded: Bool, errand: Errand) -> List<Text> {
  id = seen.neuron.journeys.find_where(it => it.is_loaded == is_loaded and it.errand == errand)
  drag(tab, "Look", [seen.poses[id else panic("no such parcel")].at])
  tab.texts(css("#close-up small"))
}

test "a change of tool in the middle of a drag lays no fiber where the pointer never went" {
  set_time_limit(12m)
  tab = open_microscope()
  tab.click("Lay")
  point_at(tab, vec2(100, 61))
  tab.pointer_down()
  point_at(tab, vec2(100, 66))
  tab.press("6")
  for at in [vec2(120, 78), vec2(100, 90)] { point_at(tab, at) }
  tab.press("2")
  point_at(tab, vec2(100, 92))
  tab.pointer_up()
  wait(100ms)
  expect brightest_near(tab, vec2(100, 78)).b < 40
}

test "a drag does what the tool that began it would do, whichever keys are pressed on the way" {
  set_time_limit(12m)
  expect after_drags(presses_keys: true) == after_drags(presses_keys: false)
}

// Each tool is dragged down from the axon, with a leg for each tool's key. Returns the legs'
// colors.
fn after_drags(presses_keys: Bool) -> List<TestColor> {
  tab = open_microscope()
  tab.set_gpu_drawing(false)
  var legs = List<Vec2>()
  for tool in 1..=6 {
    x = F32(60 + tool * 10)
    tab.press("{tool}")
    point_at(tab, vec2(x, 58))
    tab.pointer_down()
    for key in 1..=6 {
      if presses_keys { tab.press("{key}") }
      point_at(tab, vec2(x, F32(58 + key * 5)))
      legs.push(vec2(x, F32(56 + key * 5)))
    }

    tab.pointer_up()
  }

  tab.hover("Wash")
  tab.set_gpu_drawing(true)
  wait(200ms)
  colors = legs.map(at => color_at(tab, at))
  tab.close()
  colors
}

const no_tubulin = "The tubulin has run out. Cutting fibers gives some back."

// Drags from the axon to and fro across the slide, and leaves the pointer down. A fresh cell's
// tubulin lasts for about 21 lengths.
fn scribble(tab: BrowserTab, lengths: Int) {
  point_at(tab, vec2(100, 59))
  tab.pointer_down()
  for k in 0..lengths {
    point_at(tab, vec2(if k % 2 == 0 { 190 } else { 10 }, 59))
  }

  wait(100ms)
}

test "Lay says when the tubulin has run out, until a cut gives some back" {
  set_time_limit(12m)
  tab = open_microscope()
  tab.set_gpu_drawing(false)
  tab.click("Lay")
  begin_experiment(tab, "A fresh, healthy cell")
  expect hint(tab).starts_with("Every parcel is pulled both ways")
  scribble(tab, 20)
  tab.pointer_up()
  expect hint(tab).starts_with("Drag from inside the cell to lay a fiber")

  scribble(tab, 4)
  expect hint(tab) == no_tubulin
  tab.pointer_up()
  tab.click("Cut")
  expect hint(tab).starts_with("Drag across fibers to cut them.")
  tab.click("Lay")
  expect hint(tab) == no_tubulin

  drag(tab, "Cut", [vec2(90, 52), vec2(90, 67)])
  tab.click("Lay")
  expect hint(tab).starts_with("Drag from inside the cell to lay a fiber")
  drag(tab, "Lay", [vec2(100, 61), vec2(100, 80)])
  tab.set_gpu_drawing(true)
  wait(200ms)
  expect color_at(tab, vec2(100, 72)).g > 65
}

type Running = paused | playing | without_gpu

test "whatever was last done, the hint says that there's no tubulin just when Lay has none" {
  set_time_limit(12m)
  tab = open_microscope()
  tab.set_gpu_drawing(false)
  match each(Running.all) {
    :paused => {}
    :playing => tab.click("Play")
    :without_gpu => tab.lose_gpu(missing_for: 1h)
  }

  expect_hints(tab, has_tubulin: true)
  run_out_of_tubulin(tab)
  for tool in Tool.all {
    drag(tab, tool.label, [vec2(90, 59)])
    expect_hints(tab, has_tubulin: tool == :cut)
    if tool == :cut { run_out_of_tubulin(tab) }
  }

  for experiment in Experiment.all {
    begin_experiment(tab, experiment.title)
    expect hint(tab) == experiments.what_to_watch(experiment)
    run_out_of_tubulin(tab)
  }
}

fn run_out_of_tubulin(tab: BrowserTab) {
  scribble(tab, 24)
  expect hint(tab) == no_tubulin
  tab.pointer_up()
}

// Chooses each tool in turn, and ends with Lay.
fn expect_hints(tab: BrowserTab, has_tubulin: Bool) {
  for tool in Tool.all[..] + [Tool.lay] {
    tab.press("{Int(tool) + 1}")
    expect hint(tab) == if tool == :lay and not has_tubulin { no_tubulin } else { tools.hint(tool) }
  }
}

fn right_click(tab: BrowserTab, at: Vec2) {
  point_at(tab, at)
  tab.right_click(css("#cell"))
  tab.hover("Look")
  wait(100ms)
}

test "a right-click with Loosen kinesin paints no patch, where a left click does" {
  set_time_limit(12m)
  tab = open_microscope()
  middle = vec2(100, 50)
  tab.click("Loosen kinesin")
  right_click(tab, middle)
  expect brightest_near(tab, middle).g < 30

  drag(tab, "Loosen kinesin", [middle])
  expect brightest_near(tab, middle).g > brightest_near(tab, middle).r + 40
}

// The place has a fiber for Cut to take, and a patch for Wash to remove or a brush to change.
test "a right-click changes nothing in the cell, whichever tool is chosen" {
  set_time_limit(48m)
  tab = open_microscope()
  tab.set_gpu_drawing(false)
  at = vec2(100, 78)
  drag(tab, "Lay", [vec2(100, 61), vec2(100, 85)])
  for tool in Tool.all {
    drag(tab, if tool == :loosen_dynein { "Loosen kinesin" } else { "Loosen dynein" }, [at])
    tab.click(tool.label)
    tab.set_gpu_drawing(true)
    wait(100ms)
    before = color_at(tab, at)
    tab.set_gpu_drawing(false)
    right_click(tab, at)
    tab.set_gpu_drawing(true)
    wait(100ms)
    expect color_at(tab, at) == before
    tab.set_gpu_drawing(false)
    drag(tab, "Wash", [at])
  }
}

test "the census accounts for every parcel and motor, before and after a cut" {
  set_time_limit(12m)
  tab = open_microscope()
  tab.set_gpu_drawing(false)
  moving = World(1).neuron.traffic
  (parcels, doing) = (moving.transport.parcels, List.filled_by(420, id => moving.activity(id)))
  var expected: List<Text> = [
    "{doing.count(it => it == :hauled(:kinesin))} to +",
    "{doing.count(it => it == :hauled(:dynein))} to −",
    "{doing.count(it => it is :deadlocked | :blocked)} stalled",
    "{parcels.count(parcel => not parcel.is_attached())} adrift",
  ]
  for team in Team.all {
    (holding, pooled) =
      (parcels.sum(parcel => Int(parcel.crews.of(team).gripping)), moving.transport.pool.of(team))
    expected.append(["{holding} hold", "{1300 - holding - pooled} dangle", "{pooled} in the pool"])
  }

  expect tab.texts(css(".account span")) == expected

  drag(tab, "Cut", [vec2(70, 58), vec2(120, 58)])
  tab.click("Play")
  wait(2s)
  expect tab.texts(css(".account span")) != expected
  expect tab.texts(css(".account strong")) == ["420 parcels", "1,300 kinesins", "1,300 dyneins"]
}

test "an experiment begins with a fresh cell, and says what to watch for" {
  set_time_limit(12m)
  tab = open_microscope()
  drag(tab, "Lay", [vec2(100, 61), vec2(100, 85)])
  begin_experiment(tab, "Coat them with tau")
  expect tab.has_text(css(".hint"), "Tau loosens kinesin")
  patch = brightest_near(tab, vec2(98, 66.5))
  expect patch.g > patch.r + 40
  expect brightest_near(tab, vec2(100, 78)).b < 40
}

test "the open Experiments menu says that a choice replaces the cell, and Escape leaves the cell" {
  set_time_limit(12m)
  tab = open_microscope()
  drag(tab, "Lay", [vec2(100, 61), vec2(100, 85)])
  census = tab.texts(css(".account span"))
  expect not tab.is_visible(fresh_cell_warning)

  tab.click("Experiments")
  expect tab.is_visible(fresh_cell_warning)
  tab.press("escape")
  wait(100ms)
  expect not tab.is_visible(fresh_cell_warning)
  expect color_at(tab, vec2(100, 72)).g > 65 and tab.texts(css(".account span")) == census
}

test "the guide explains the two teams" {
  tab = open_tab("/")
  tab.click("What am I seeing?")
  expect tab.has_text(
    css("dialog"),
    "Kinesin walks toward the plus end, pulling with 5 piconewtons",
  )
  tab.click("Back to the cell")
  expect tab.count(css("dialog")) == 0
}

test "the guide explains the drug, and how it differs from a patch" {
  tab = open_tab("/")
  tab.click("What am I seeing?")
  expect tab.has_text(css("dialog"), "drug puts 100 of one team's motors in the pool out of action")
  expect tab.has_text(css("dialog"), "grip in one place, but the drug loosens no grip")
}

test "the guide explains the measures, the control and what chance can do" {
  tab = open_tab("/")
  tab.click("What am I seeing?")
  explained = tab.texts(css("dialog li strong")).map(name => name.lower_ascii())
  expect explained == Measure.all.map(measure => measure.label.lower_ascii())
  expect tab.has_text(css("dialog"), "control, an unseen twin that begins identical")
  expect tab.has_text(css("dialog"), "a fifth either way can be chance")
}

test "on a phone the page fits, and a pinch zooms without using the tool" {
  set_time_limit(12m)
  tab = open_microscope(390, 800)
  expect not tab.overflows_horizontally(css("html"))
  expect tab.texts(css(".scale-bar")) == ["20 µm"]
  before = tab.texts(css(".account span"))

  tab.set_gpu_drawing(false)
  tab.click("Cut")
  tab.finger_down(css("#cell"), 180.0, 230.0, finger: 1)
  tab.finger_down(css("#cell"), 220.0, 230.0, finger: 2)
  tab.finger_move(css("#cell"), 280.0, 230.0, finger: 2)
  for finger in 1..=2 { tab.finger_up(finger) }
  wait(100ms)
  expect tab.texts(css(".scale-bar")) == ["10 µm"]
  expect tab.texts(css(".account span")) == before
}

test "a ring follows the parcel in the close-up, at the chosen speed, through the loss of the GPU" {
  set_time_limit(12m)
  tab = open_microscope()
  tab.set_gpu_drawing(false)
  play(tab, 3s)
  tab.lose_gpu(missing_for: 1s)
  wait(1900ms)
  tab.set_gpu_drawing(true)
  wait(300ms)

  var seen = World(1)
  for _ in 0..180 { seen.step() }
  at = seen.poses[seen.followed].at
  ring = brightest_near(tab, at + vec2(1.8, 0))
  expect min(ring.r, min(ring.g, ring.b)) > 190
  for pose in seen.poses[..10] { expect color_at(tab, pose.at).g > 140 }
}

test "keys choose the tool and pause" {
  tab = open_tab("/")
  tab.press("3")
  expect tab.attribute("Cut", "aria-pressed") == "true"
  expect tab.has_text(css(".hint"), "Drag across fibers to cut them.")
  tab.press("p")
  expect tab.is_visible("Play")
}

test "a browser with no GPU is told so" {
  expect open_tab("/").is_visible("This page needs WebGPU.")
}
