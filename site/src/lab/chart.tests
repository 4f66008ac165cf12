import ./report { first_readings }

test "at 400 seconds the graph spans 100 to 400, and leaves out what came before" {
  var taken = first_readings(40)
  taken[8].figures.out = 500
  for k in [8, 9, 39] { taken[k].notes = [:cut] }
  plot = Chart(taken, :out)
  expect plot.labeled_times() == [100, 200, 300, 400] and plot.labeled_counts() == [0, 25, 50]
  expect plot.across(100) == 0.0 and plot.across(400) == 100.0
  expect plot.shown == taken[9..] and plot.uses_of(:cut) == [100, 400] and plot.uses_of(:lay) == []
  expect plot.top == 50 and plot.down(0) == 100.0 and plot.down(45) == 10.0
}

test "until there are five minutes, the graph begins at 0" {
  plot = Chart(first_readings(each(0, 1, 30)), :far)
  expect plot.across(0) == 0.0 and plot.across(300) == 100.0 and plot.down(0) == 100.0
}
