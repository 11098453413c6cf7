const even_lengths = Stock { lengths: [294, 290, 292, 290], tolerance: 1 }

test "the nearest length is chosen, whatever the order of the stock" {
  expect even_lengths.choose(290.99) == 290
  expect even_lengths.choose(291.01) == 292
  expect even_lengths.choose(294) == 294
}

test "the shorter length wins a tie" {
  expect even_lengths.choose(291) == 290
  expect even_lengths.choose(293) == 292
}

test "the edge of the tolerance is within it" {
  expect even_lengths.choose(289) == 290
  expect even_lengths.choose(288.99) is none
  expect even_lengths.choose(295) == 294
  expect even_lengths.choose(295.01) is none
}

test "an empty stock has nothing to choose" {
  expect Stock { lengths: [], tolerance: 1_000 }.choose(290) is none
}

test "a stock file may have comments, blank lines and fractions" {
  expect parse_lengths("\u{feff}# Black\r\n290\r\n\r\n 292.5  # few left\n") == [290, 292.5]
}

test "a comment ends with its line in a file whose lines end in CR" {
  expect parse_lengths("291 # few left\r292\r294\r") == [291, 292, 294]
}

test "every length in a stock file is read, whatever its comments and line endings" (
  lines: List<(Length, Bool)>,
) {
  ending = each("\n", "\r\n", "\r")
  var text = "", lengths = List<Length>()
  for (length, has_comment) in lines {
    if length > 0 {
      text.add("{length}")
      lengths.push(length)
    }

    text.add(if has_comment { "# 300{ending}" } else { ending })
  }

  expect parse_lengths(text) == lengths
  expect parse_lengths("{text}long") fails InvalidLine(line) and line.number == lines.size + 1
}

test "a line that isn't a length is refused" {
  line = each("long", "0", "-290", "290 292", "290,5", "290.125", "100001")
  expect parse_lengths("288\n\n{line}\n") fails InvalidLine { number: 3 }
}
