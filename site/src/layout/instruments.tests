// The close-up, the kymograph and the census fit their panels.
import test_tabs { BoundingBox, BrowserTab, css, wait }
import ../cell/traffic { Activity }
import ../picture/dyes
import ../picture/looking { is_like }
import ../rules/motors { Team, pull }
import ../student { drag, open_microscope }
import ../world { World }
import ./boxes { expect_whole_and_apart, window_sizes }

with test_tabs

// A caption's parts are apart if they're on different lines, or have this many pixels between them.
const three_spaces = 10.0

test "the score's three parts are apart and inside their panel, on a laptop and on a phone" {
  set_time_limit(12m)
  tab = open_microscope()
  tab.set_gpu_drawing(false)
  seen = World(1)
  id = seen.poses.find_where(
    pose => pose.gripping.kinesin == 4
      and pose.gripping.dynein == 1
      and is_like(pose.color, dyes.kinesin)
  )
  drag(tab, "Look", [seen.poses[id else panic("no such parcel")].at])
  expect tab.texts(css(".score > *"))
    == ["1 of 1 hold · 4 pN", "Kinesin is winning", "4 of 4 hold · 20 pN"]

  (width, height) = each((1000, 760), (340, 700))
  tab.resize(width, height)
  expect not tab.overflows_horizontally(css(".score > *"))
  expect_whole_and_apart(tab, css(".score > *"), tab.bounding_box(css("#close-up")), three_spaces)
}

// Digits are all as wide as each other, so the widest score has two for each team's force.
test "at any width and with any score, every caption is clear and the panels stay put" {
  set_time_limit(12m)
  tab = open_microscope()
  tab.set_gpu_drawing(false)
  seen = World(1)
  (moving, ids) = (seen.neuron.traffic, List.filled_by(420, id => id))
  var layouts = Map<(Int, Int), List<BoundingBox>>()
  for activity in [Activity.hauled(:kinesin), :hauled(:dynein), :deadlocked, :blocked, :free] {
    widest = ids
      .filter(id => moving.activity(id) == activity)
      .max_by(id => Team.all.count(team => pull(moving.transport.parcels[id].crews, team) >= 10))
    tab.resize(1000, 760)
    wait(100ms)
    drag(tab, "Look", [seen.poses[widest else panic("no such parcel")].at])
    if activity == :hauled(:kinesin) {
      expect tab.texts(css(".score > *"))
        == ["3 of 3 hold · 12 pN", "Kinesin is winning", "4 of 5 hold · 20 pN"]
    }

    for (width, height) in window_sizes {
      tab.resize(width, height)
      for panel in ["#close-up", "#kymograph", "#census"] {
        parts = css("{panel} .caption > *")
        expect not tab.overflows_horizontally(parts)
        expect_whole_and_apart(tab, parts, tab.bounding_box(css(panel)), three_spaces)
      }

      layout = tab.bounding_boxes(css(".stage, .instrument, .screen"))
      expect layout == layouts.get_or_insert((width, height), layout)
    }
  }
}

test "the census's bars keep clear of its caption on a tablet" {
  set_time_limit(12m)
  tab = open_microscope(1024, 768)
  expect gap_under_census(tab) >= 0.0
}

// The panels are at their lowest in a window of this height.
test "the census's bars keep clear of its caption in a window of any width" {
  set_time_limit(12m)
  tab = open_microscope()
  tab.set_gpu_drawing(false)
  for width in 321..1400 by 40 {
    tab.resize(width, 600)
    expect gap_under_census(tab) >= 0.0
  }
}

fn gap_under_census(tab: BrowserTab) -> F64 {
  bar = tab.bounding_box(css(".account:last-child .bar"))
  tab.bounding_box(css("#census .caption")).y - bar.y - bar.height
}
