// Splits a list into runs of equal neighbors.

// The positions `first..end`.
pub data Run { first: Size, end: Size } where first < end

pub fn of<T: Equal>(items: [T]) -> List<Run> {
  claim tile(result, items.size)
  claim every run in result {
    run.end <= items.size and every i in run.first + 1..run.end { items[i] == items[run.first] }
  }

  claim every run in result {
    (run.first == 0 or items[run.first - 1] != items[run.first])
      and (run.end == items.size or items[run.end] != items[run.first])
  }

  var found = List<Run>(), first: Size = 0
  while first < items.size {
    var end = first + 1
    while end < items.size and items[end] == items[first] { end += 1 }
    found.push(Run { first, end })
    first = end
  }

  found
}

// The runs follow one another from 0 to `size`.
pub spec fn tile(runs: [Run], size: Int) -> Bool {
  if runs.size == 0 { return size == 0 }
  runs[0].first == 0
    and runs[runs.size - 1].end == size
    and every i in 1..runs.size { runs[i - 1].end == runs[i].first }
}

expect of([7, 7, 3, 7]).map(run => (run.first, run.end)) == [(0, 2), (2, 3), (3, 4)]
expect of(List<Int>()).is_empty()
