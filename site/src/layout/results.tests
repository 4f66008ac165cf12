// The Results panel's labels and figures fit it, and it leaves the picture alone.
import shading { vec2 }
import test_tabs { BoundingBox, BrowserTab, css }
import ../student { drag, open_results, play, use_drug_menu }
import ../tools { Tool }
import ./boxes { expect_whole_and_apart, is_inside, shrunk, window_sizes }

with test_tabs

const words = ".graph strong, .graph span, .graph text, .coverage, #results th, #results td"

// With every tool marked, the whole panel still fits.
test "at any width, the labels and figures are whole and apart, and no reading moves the picture" {
  set_time_limit(12m)
  tab = open_results()
  for tool in Tool.all { drag(tab, tool.label, [vec2(110, 90)]) }
  tab.hover("Look")
  before = window_sizes.map(((width, height)) => expect_clear_panel(tab, width, height))
  play(tab, 10s)
  tab.click("Graph Far parcels")
  expect tab.count(css(".mark")) == 5
  expect window_sizes.map(((width, height)) => expect_clear_panel(tab, width, height)) == before
}

// The table may then be a scroll away, but the graph isn't.
test "with marks for every tool and all of the drug's items, the graph's labels are whole and apart" {
  set_time_limit(12m)
  tab = open_results()
  for tool in Tool.all { drag(tab, tool.label, [vec2(110, 90)]) }
  for item in ["Drug 100 kinesins", "Clear the drug", "Drug 100 kinesins", "Drug 100 dyneins"] {
    use_drug_menu(tab, item)
  }

  before = window_sizes.map(((width, height)) => expect_clear_panel(tab, width, height))
  play(tab, 10s)
  expect tab.count(css(".mark")) == 8
  for k, (width, height) in window_sizes {
    tab.resize(width, height)
    expect tab.bounding_box(css("#cell")) == before[k]
    (graph, panel) = (tab.bounding_box(css(".graph")), tab.bounding_box(css("#results")))
    expect is_inside(graph, panel) and graph.y + graph.height <= F64(height)
    expect tab.bounding_box(css(".plot")).height >= 48.0
    expect not tab.overflows_horizontally(css("html, #results, .graph span"))

    figures = tab.bounding_box(css(".last-minute"))
    scrolled = BoundingBox {
      ..panel,
      height: max(panel.height, figures.y + figures.height - panel.y),
    }

    expect_whole_and_apart(tab, css("{words}, #results header > *"), scrolled)
  }

  for (width, height) in [(1400, 860), (1000, 760)] { _ = expect_clear_panel(tab, width, height) }
}

// Returns where the picture is.
fn expect_clear_panel(tab: BrowserTab, width: Int, height: Int) -> BoundingBox {
  tab.resize(width, height)
  (panel, picture) = (tab.bounding_box(css("#results")), tab.bounding_box(css("#cell")))
  expect is_inside(panel, BoundingBox { x: 0.0, y: 0.0, width: F64(width), height: F64(height) })
  expect not shrunk(panel).overlaps(picture) and picture.height >= 190.0
  expect not tab.overflows_horizontally(
    css("html, #results, .graph span, .last-minute div, #results td")
  )
  expect not tab.bounding_box("Results").overlaps(tab.bounding_box("Experiments"))

  expect_whole_and_apart(tab, css("{words}, #results header > *"), panel)
  picture
}
