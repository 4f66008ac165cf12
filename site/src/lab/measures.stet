// What's measured in a cell.

// `far` is the number of far parcels at the end of a stretch of time. The rest are counted over it.
pub data Figures {
  out: Int = 0,
  home: Int = 0,
  far: Int = 0,
  axon_loads: Int = 0,
  other_loads: Int = 0,
}

// These are in the order of the panel's rows and the file's columns.
pub table Measure | label: Str {
  out             | "Passes out"
  home            | "Passes home"
  far             | "Far parcels"
  axon_loads      | "Loads to axon tips"
  other_loads     | "Loads to other tips"
}

pub fn Figures.of(self, measure: Measure) -> Int {
  match measure {
    :out => @out
    :home => @home
    :far => @far
    :axon_loads => @axon_loads
    :other_loads => @other_loads
  }
}
