{
  "left": {"flange_diameter": 38, "flange_offset": 34},
  "right": {"flange_diameter": 38, "flange_offset": 34}
}
