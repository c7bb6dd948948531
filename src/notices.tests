import ./samples { clip, timeline_of }

test "a long list is written whole, in parts that stay small even within one run" {
  period = each(2, 7, 5_000)  // Each segment at a multiple of this was watched.
  shown = List.filled_by(5_000, index => index % period == 0)
  timeline = timeline_of(List.filled_by(5_000, index => clip(if index % 3 == 0 { 0 } else { 9 })))

  var expected = ""
  for first in 1..5_000 by period {
    end = min(first + period - 1, 5_000)
    expected.add("SKIPPED {first} {end - 1} {first * 10_000} {end * 10_000}\n")
    for index in first..end {
      if index % 3 != 0 { expected.add("MISSED {index}\n") }
    }
  }

  var skips = Skips { runs: runs.find(shown, 0, false) }, parts = List<Text>()
  while not skips.is_written() {
    var part = ""
    skips.write(edit part, timeline)
    expect part.size < part_size + 100 and part.ends_with("\n")
    parts.push(part)
  }

  expect parts.size > 1 and parts.join("") == expected
}
