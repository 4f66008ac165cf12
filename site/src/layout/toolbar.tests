// The toolbar and its menus fit the window.
import test_tabs { BoundingBox, css, open_tab, role }
import ../cell/experiments { Experiment }
import ../student { fresh_cell_warning, open_healthy_cell, use_drug_menu }
import ./boxes { expect_whole_and_apart, window_sizes }

with test_tabs

test "at any width, the toolbar's controls, the menu and a drugged census are whole and apart" {
  set_time_limit(12m)
  tab = open_healthy_cell()
  for item in ["Drug 100 kinesins", "Drug 100 dyneins"] { use_drug_menu(tab, item) }
  for (width, height) in window_sizes {
    tab.resize(width, height)
    window = BoundingBox { x: 0.0, y: 0.0, width: F64(width), height: F64(height) }
    expect not tab.overflows_horizontally(css("html, .toolbar button, .account p"))
    expect_whole_and_apart(tab, css(".toolbar :is(button, label)"), window)
    expect tab.bounding_box("Drug").y == tab.bounding_box("Experiments").y
    expect_whole_and_apart(
      tab,
      css("#census :is(h2, p > *, .bar, .caption)"),
      tab.bounding_box(css("#census")),
    )

    tab.click("Drug")
    expect tab.count(role(:menuitem)) == 3
    expect_whole_and_apart(tab, role(:menuitem), window)
    tab.press("escape")
  }
}

test "the warning is in view above every experiment, at any width, by pointer or by key" {
  set_time_limit(2m)
  tab = open_tab("/")
  width = each(320, 560, 960, 1400)
  tab.resize(width, 600)
  if each(true, false) { tab.click("Experiments") } else { tab.press_in("Experiments", "enter") }
  warning = tab.bounding_box(css("p", text: fresh_cell_warning))
  expect warning.y >= 0.0 and warning.x >= 0.0 and warning.x + warning.width <= F64(width)
  expect not tab.overflows_horizontally(css("p", text: fresh_cell_warning))

  choices = tab.bounding_boxes(role(:menuitem))
  expect choices.size == Experiment.all.size
  for choice in choices { expect choice.y >= warning.y + warning.height }
}
