import test_tabs { css, open_tab }
import ../lab/measures { Measure }

with test_tabs

test "the guide explains the two teams" {
  tab = open_tab("/")
  tab.click("What am I seeing?")
  expect tab.has_text(
    css("dialog"),
    "Kinesin walks toward the plus end, pulling with 5 piconewtons",
  )
  tab.click("Back to the cell")
  expect tab.count(css("dialog")) == 0
}

test "the guide explains the drug, and how it differs from a patch" {
  tab = open_tab("/")
  tab.click("What am I seeing?")
  expect tab.has_text(css("dialog"), "drug puts 100 of one team's motors in the pool out of action")
  expect tab.has_text(css("dialog"), "grip in one place, but the drug loosens no grip")
}

test "the guide explains the measures, the control and what chance can do" {
  tab = open_tab("/")
  tab.click("What am I seeing?")
  explained = tab.texts(css("dialog li strong")).map(name => name.lower_ascii())
  expect explained == Measure.all.map(measure => measure.label.lower_ascii())
  expect tab.has_text(css("dialog"), "control, an unseen twin that begins identical")
  expect tab.has_text(css("dialog"), "a fifth either way can be chance")
}
