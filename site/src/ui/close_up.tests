import shading { Vec2 }
import test_tabs { BrowserTab, css, wait }
import ../cell/places
import ../cell/watching { run_world }
import ../picture/dyes
import ../picture/looking { close_up_color, is_green, is_like, is_magenta }
import ../picture/poses { Pose }
import ../student { begin_experiment, drag, open_microscope, play, point_at }

with test_tabs

test "a click puts a parcel in the close-up, with each team's motors on its own side, and the score" {
  set_time_limit(12m)
  tab = open_microscope()
  seen = World(1)
  id = contested_parcel(seen)
  (pose, parcel) = (seen.poses[id], seen.neuron.traffic.transport.parcels[id])
  point_at(tab, pose.at)
  tab.pointer_down()
  tab.pointer_up()
  wait(100ms)
  expect tab.texts(css(".score > *")) == [
    "1 of {parcel.crews.dynein.carried} hold · 4 pN",
    "Kinesin is winning",
    "3 of {parcel.crews.kinesin.carried} hold · 15 pN",
  ]

  next = seen.neuron.traffic.transport.tracks.sites.get(parcel.site + 2) else panic("no fiber")
  plusward = places.to_place(next) - places.to_place(parcel.foothold)
  sideways = plusward.perpendicular()
  hips =
    pose.foothold + (sideways * sideways.dot(pose.at - pose.foothold)).normalize_or_zero() * 0.1
  expect is_green(close_up_color(tab, pose, pose.at))
  expect is_green(close_up_color(tab, pose, hips + plusward))
  expect is_magenta(close_up_color(tab, pose, hips - plusward))
}

// A parcel with no close neighbors, on which three kinesins have been pulling against one dynein.
fn contested_parcel(seen: World) -> Size {
  seen.poses.find_where(
    pose => pose.gripping.kinesin == 3
      and pose.gripping.dynein == 1
      and is_like(pose.color, dyes.kinesin)
      and seen.poses.count(other => (other.at - pose.at).length() < 1.5) == 1
  ) else panic("no contest")
}

test "in a heap, the close-up rings the followed parcel and no other, and its motors show" {
  set_time_limit(12m)
  tab = open_microscope()
  begin_experiment(tab, "Sever the axon's fibers")
  tab.set_gpu_drawing(false)
  play(tab, 15s)
  var seen = World(2, :severed)
  run_world(edit seen, 15)

  (pose, neighbors) = heaped_parcel(seen)
  drag(tab, "Look", [pose.at])
  tab.set_gpu_drawing(true)
  wait(200ms)
  expect whites_in(tab, pose, pose.at) == 6
  for other in neighbors { expect whites_in(tab, pose, other.at) == 0 }

  // Its first kinesin stands this far along the fiber, and this far above it.
  parcel = seen.neuron.traffic.transport.parcels[seen.poses.find(pose) else panic("no parcel")]
  next = seen.neuron.traffic.transport.tracks.sites.get(parcel.site + 2) else panic("no fiber")
  plusward = places.to_place(next) - places.to_place(parcel.foothold)
  sideways = plusward.perpendicular()
  height = (sideways * sideways.dot(pose.at - pose.foothold)).normalize_or_zero() * 0.1
  expect is_green(close_up_color(tab, pose, pose.foothold + height + plusward))
}

// A parcel beside the cut whose kinesin grips, and the two or more others that crowd its close-up.
fn heaped_parcel(seen: World) -> (Pose, List<Pose>) {
  for pose in seen.poses {
    neighbors =
      seen.poses.filter(other => other != pose and (other.at - pose.middle()).length() < 0.8)
    if (pose.at.x - 98).abs() < 6 and pose.gripping.kinesin >= 1 and neighbors.size >= 2 {
      return (pose, neighbors)
    }
  }

  panic("no heap")
}

// How many of six places are white, about halfway from a parcel's middle to its edge.
fn whites_in(tab: BrowserTab, followed: Pose, middle: Vec2) -> Int {
  List
    .filled_by(6, k => close_up_color(tab, followed, middle + shading.direction(F32(k)) * 0.14))
    .count(color => min(color.r, min(color.g, color.b)) > 190)
}

test "the close-up says whether its parcel has a load, and which way it's going" {
  set_time_limit(12m)
  tab = open_microscope()
  tab.set_gpu_drawing(false)

  // It takes a while for parcels to be turned back.
  play(tab, 9s)
  var seen = World(1)
  run_world(edit seen, 9)

  expect close_up_words(tab, seen, true, :outward) == ["taking a load to a tip"]
  expect close_up_words(tab, seen, true, :homeward) == ["turned back with its load"]
  expect close_up_words(tab, seen, false, :homeward) == ["empty, on its way home"]
  expect close_up_words(tab, seen, false, :outward) == ["empty, and turned back"]
}

// Follows a parcel of this kind, and reads the close-up's heading.
fn close_up_words(tab: BrowserTab, seen: World, is_loaded: Bool, errand: Errand) -> List<Text> {
  id = seen.neuron.journeys.find_where(it => it.is_loaded == is_loaded and it.errand == errand)
  drag(tab, "Look", [seen.poses[id else panic("no such parcel")].at])
  tab.texts(css("#close-up small"))
}
