{
  "left": {"flange_diameter": 58, "flange_offset": 35},
  "right": {"flange_diameter": 45, "flange_offset": 19},
  "spoke_hole_diameter": 2.6
}
