// The spoke lengths that the shop stocks, and which of them to use.
import ./geometry { Length, Millimeters }

// The lengths may be in any order, and may repeat.
pub data Stock { lengths: List<Length>, tolerance: Length }

pub data InvalidLine { number: Int }

// Reads a stock file, which has a length on each line. A # begins a comment.
pub fn parse_lengths(text: Str) -> List<Length> fails InvalidLine {
  // If a lone CR didn't end a line, a comment could hide the lengths after it.
  plain = text.trim_prefix("\u{feff}").replace("\r\n", "\n").replace("\r", "\n")
  var lengths = List<Length>()
  for index, line in plain.lines() {
    word = line.cut('#').0.trim()
    if word.is_empty() { continue }
    lengths.push(parse_length(word) else fail InvalidLine { number: index + 1 })
  }

  lengths
}

fn parse_length(word: Str) -> Length? {
  length = try Length.of(try Millimeters.read(word))
  if length > 0 { length } else { none }
}

pub spec fn gap(a: Length, b: Length) -> Int { max(a.units - b.units, b.units - a.units) }

// Returns the stocked length to use for a spoke, or none if none is close enough.
pub fn Stock.choose(self, needed: Length) -> Length? {
  // A length is chosen exactly when there's one within tolerance.
  claim (result is none) == every length in @lengths { gap(length, needed) > @tolerance.units }

  // Nobody is sent for a spoke that isn't stocked, or that won't fit.
  claim if result is some(chosen) {
    @lengths.has(chosen) and needed - @tolerance <= chosen <= needed + @tolerance
  }

  // It's the nearest, and the shorter on a tie.
  claim if result is some(chosen) {
    every other in @lengths {
      gap(chosen, needed) < gap(other, needed)
        or (gap(chosen, needed) == gap(other, needed) and chosen <= other)
    }
  }

  nearest = try @lengths.min_by(length => ((length - needed).abs(), length))
  if (nearest - needed).abs() <= @tolerance { nearest } else { none }
}
