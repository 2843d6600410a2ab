// Turns samples back into measure numbers, for messages.

// The sample at which each measure after the first begins, in order.
pub data Measures { bar_lines: List<Size> = [] }

// A ring that outlasts the score counts as part of its last measure.
pub fn Measures.number_at(self, sample: Int) -> Int {
  // The measure has begun by this sample, and the next one hasn't.
  claim 1 <= result <= @bar_lines.size + 1
  claim result == 1 or @bar_lines[result - 2] <= sample
  claim result == @bar_lines.size + 1 or sample < @bar_lines[result - 1]

  @bar_lines.partition_point(bar_line => bar_line <= sample) + 1
}

// Names the measures that any stretch touches, as in "measures 2-4, 7". A stretch is a first sample
// and the one after its last.
pub fn Measures.describe(self, stretches: [(Size, Size)]) -> Text {
  var runs = List<(Int, Int)>()
  for (start, end) in stretches.sorted() {
    (first, last) = (@number_at(start), @number_at(end - 1))
    if edit runs.last() is some(run) and first <= run.1 + 1 {
      run.1 = max(run.1, last)
    } else {
      runs.push((first, last))
    }
  }

  if runs.is_empty() { return "no measures" }
  if runs is [(only, same)] and only == same { return "measure {only}" }
  names = runs.map(((first, last)) => if first == last { "{first}" } else { "{first}-{last}" })
  "measures {names.join(", ")}"
}
