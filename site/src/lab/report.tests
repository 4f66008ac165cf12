import ./measures { Figures }

// No two of its figures are the same, and each tells which reading it's from.
pub fn nth_reading(n: Int) -> Reading {
  Reading {
    cell: 1,
    experiment: :healthy,
    seconds: n * 10,
    notes: [],
    figures: Figures { out: n, home: n + 1, far: n + 2, axon_loads: n + 3, other_loads: n + 4 },
    control: Figures { out: n + 5, home: n + 6, far: n + 7, axon_loads: n + 8, other_loads: n + 9 },
  }
}

pub fn first_readings(count: Size) -> List<Reading> {
  List.filled_by(count, k => nth_reading(k + 1))
}

fn compare_all(taken: [Reading]) -> List<(Int, Int)> {
  Measure.all.filter_map(measure => compare(taken, measure)).map(it => (it.figure, it.control))
}

test "at 400 seconds, the last minute is the readings from 350 to 400, and the file has all 40" {
  taken = first_readings(40)
  expect last_minute(taken).map(it => it.seconds) == [350, 360, 370, 380, 390, 400]
  expect compare_all(taken) == [(225, 255), (231, 261), (42, 47), (243, 273), (249, 279)]
  expect csv.rows(to_csv(taken), ',')[1..].map(row => row[2])
    == List.filled_by(40, k => "{k * 10 + 10}")
}

test "before a minute is up, the figures cover what there is" {
  expect compare_all([]) == []
  expect compare_all(first_readings(2)) == [(3, 13), (5, 15), (4, 9), (9, 19), (11, 21)]
}

expect Comparison { figure: 1, control: 8 }.percentage() == 13
expect Comparison { figure: 0, control: 5 }.percentage() == 0
expect Comparison { figure: 3, control: 0 }.percentage() is none
expect Comparison { figure: 0, control: 0 }.percentage() is none
expect Comparison { figure: 199, control: 139 }.percentage() == 143

const header = "cell,experiment,seconds,tools,out,home,far,axon_loads,other_loads,"
  + "control_out,control_home,control_far,control_axon_loads,control_other_loads"

test "the file has a line for each reading, and quotes only a field that needs it" {
  later = Reading { ..nth_reading(2), cell: 3, experiment: :severed, notes: [:lay, :loosen_dynein] }

  expect to_csv([nth_reading(1), later]).lines() == [
    header,
    `1,"A fresh, healthy cell",10,,1,2,3,4,5,6,7,8,9,10`,
    "3,Sever the axon's fibers,20,Lay+Loosen dynein,2,3,4,5,6,7,8,9,10,11",
  ]
}
