// What's measured in a cell.

// `far` is the number of far parcels at the end of a stretch of time. The rest are counted over it.
pub data Figures {
  out: Int = 0,
  home: Int = 0,
  far: Int = 0,
  axon_loads: Int = 0,
  other_loads: Int = 0,
}
