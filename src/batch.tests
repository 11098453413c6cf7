const header = "wheel,hub,rim,spokes,left_cross,right_cross,rim_offset\n"

const rear = Wheel {
  name: "Ann, rear",
  hub: "R-10",
  rim: "Open 700",
  spokes: 32,
  left_cross: 2,
  right_cross: 3,
}

test "each row is a wheel" {
  wheels = parse("{header}\"Ann, rear\",R-10,Open 700,32,2,3,-2.5\n,,,,,,\nb,F,R,28,0,0,0\n")
  expect wheels.size == 2
  expect wheels[0] == Wheel { ..rear, rim_offset: -2.5 }
  expect wheels[0].cross(:left) == 2 and wheels[0].cross(:right) == 3
}

test "an offset may be blank or left out, and columns may be in any order" {
  expect parse("{header}\"Ann, rear\",R-10,Open 700,32,2,3,\n") == [rear]
  expect parse(
    "Rim, Hub, Spokes, Right_Cross, Left_Cross,Wheel\r\nOpen 700, R-10, 32, 3, 2,\"Ann, rear\""
  ) == [rear]
}

test "a batch may have no wheels, but it needs a header" {
  expect parse(header).is_empty()
  expect parse("") fails Invalid.no_header
}

test "a misspelled column is refused" {
  expect parse(header.replace("offset", "ofset")) fails Invalid.unknown_column("rim_ofset")
}

test "two wheels can't share a name" {
  expect parse("{header}a,H,R,32,3,3,0\na,H,R,36,3,3,0\n") fails Invalid.repeated_name(3, "a")
}

test "a bad cell is refused with its line and column" {
  (row, column) = each(
    (" ,H,R,32,3,3,0", "wheel"),
    ("a,,R,32,3,3,0", "hub"),
    ("a,H,R,0,3,3,0", "spokes"),
    ("a,H,R,32,-1,3,0", "left_cross"),
    ("a,H,R,32,3,,0", "right_cross"),
    ("a,H,R,32,3,3,NaN", "rim_offset"),
  )
  _ = parse("{header}{row}\n") catch csv.RecordError(e) {
    expect e.line == 2 and e.column == column
    return
  }

  panic("the row was accepted")
}
