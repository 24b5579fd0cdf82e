// A compact way to hold many of a picture's pixels.

// Pixels whose numbers follow one another, up to but not including `end`.
pub data Run { first: Size, end: Size }

// Adds a run after the others. It joins the last of them if it carries on from there.
pub fn add(edit runs: List<Run>, run: Run) {
  if edit runs.last() is some(last) and last.end == run.first {
    last.end = run.end
  } else {
    runs.push(run)
  }
}

test "a run joins the last one only if there's no gap between them" {
  var found = List<Run>()
  for (first, end) in [(2, 4), (4, 5), (6, 7)] { add(edit found, Run { first, end }) }
  expect found == [Run { first: 2, end: 5 }, Run { first: 6, end: 7 }]
}
