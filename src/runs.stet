// Turns a selection into runs of neighboring segments, as a viewer is told them.

// A viewer may hold 25,000 of these while they're slow to read, so they're kept small.
pub data Run { first: u16, last: u16 }

pub spec fn covers(runs: [Run], index: Int) -> Bool {
  any run in runs { run.first <= index <= run.last }
}

// The runs are in order, with a gap between any two.
pub spec fn are_apart(runs: [Run]) -> Bool {
  every at in 1..runs.size { runs[at - 1].last + 1 < runs[at].first }
}

// Returns the runs, from `start` on, in which the selection's entries equal `wanted`.
pub fn find(selection: [Bool], start: Size, wanted: Bool) -> List<Run> {
  claim every run in result { start <= run.first <= run.last < selection.size }
  claim are_apart(result)
  claim every index in start..selection.size {
    covers(result, index) == (selection[index] == wanted)
  }

  var runs = List<Run>(), first = start
  for index in start..selection.size {
    invariant start <= first <= index

    if selection[index] != wanted {
      if first < index { runs.push(Run { first: u16(first), last: u16(index - 1) }) }
      first = index + 1
    }
  }

  if first < selection.size {
    runs.push(Run { first: u16(first), last: u16(selection.size - 1) })
  }

  runs
}

expect find([true, true, false, true], 0, true)
  == [Run { first: 0, last: 1 }, Run { first: 3, last: 3 }]

expect find([false, false, false, true], 1, false) == [Run { first: 1, last: 2 }]
expect find([true], each(0, 1, 2), false).is_empty()
