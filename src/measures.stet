// Turns samples into measure numbers, for messages, and measure numbers into a passage's samples.

// The sample at which each measure after the first begins.
pub type Measures { pub readonly bar_lines: List<Size> = [] }
  claim every bar_line in @bar_lines { bar_line > 0 }
  claim every later in 0..@bar_lines.size {
    every earlier in 0..later { @bar_lines[earlier] < @bar_lines[later] }
  }

// Measures that follow one another.
pub data Run { first: Int, last: Int }

// The samples of the full piece that go into the track.
pub data Passage { start: Size, end: Size } where start <= end

pub fn Passage.length(self) -> Size { @end - @start }

// Whether a sound has a sample in the passage. `end` is the sample after its last.
pub fn Passage.overlaps(self, start: Int, end: Int) -> Bool {
  claim result == any at in start..end { @start <= at < @end }

  max(start, @start) < min(end, @end)
}

pub fn Passage.part_of(self, start: Size, end: Size) -> (Size, Size)? {
  if @overlaps(start, end) { (max(start, @start), min(end, @end)) } else { none }
}

pub fn Measures.new() -> Measures { Measures {} }

pub fn Measures.count(self) -> Int { @bar_lines.size + 1 }

pub fn Measures.add_bar_line(edit self, sample: Size) {
  require sample > (@bar_lines.last() else 0)

  @bar_lines.push(sample)
}

// A ring that outlasts the score counts as part of its last measure.
pub fn Measures.number_at(self, sample: Int) -> Int {
  // The measure has begun by this sample, and the next one hasn't.
  claim 1 <= result <= @bar_lines.size + 1
  claim result == 1 or @bar_lines[result - 2] <= sample
  claim result == @bar_lines.size + 1 or sample < @bar_lines[result - 1]

  @bar_lines.partition_point(bar_line => bar_line <= sample) + 1
}

// The last measure runs to `length`, which is the end of the full track.
pub fn Measures.passage(self, run: Run, length: Size) -> Passage {
  proved require 1 <= run.first <= run.last <= @count()
  require every bar_line in @bar_lines { bar_line < length }

  // It has just the samples of the full track that are in those measures.
  claim every at: Size {
    (result.start <= at < result.end) == (at < length and run.first <= @number_at(at) <= run.last)
  }

  claim length == 0 or result.start < result.end

  Passage {
    start: if run.first == 1 { 0 } else { @bar_lines[run.first - 2] },
    end: if run.last == @count() { length } else { @bar_lines[run.last - 1] },
  }
}

// Whether there's such a measure, and it begins before `end` and ends after `start`.
pub spec fn Measures.overlaps(self, number: Int, start: Int, end: Int) -> Bool {
  1 <= number <= @bar_lines.size + 1
    and (number == 1 or @bar_lines[number - 2] < end)
    and (number == @bar_lines.size + 1 or start < @bar_lines[number - 1])
}

pub spec fn includes(runs: [Run], number: Int) -> Bool {
  any run in runs { run.first <= number <= run.last }
}

// Returns the measures that any stretch touches. A stretch is a first sample and the one after its
// last.
pub fn Measures.touched_by(self, stretches: [(Size, Size)]) -> List<Run> {
  claim every number: Int {
    includes(result, number) == any stretch in stretches { @overlaps(number, stretch.0, stretch.1) }
  }

  var runs = List<Run>()
  in_order = stretches.sorted()
  for next, (start, end) in in_order {
    invariant runs.is_empty()
      or (next > 0 and runs[runs.size - 1].first <= @number_at(in_order[next - 1].0))
    invariant every number: Int {
      includes(runs, number) == any i in 0..next { @overlaps(number, in_order[i].0, in_order[i].1) }
    }

    (first, last) = (@number_at(start), @number_at(end - 1))
    if edit runs.last() is some(run) and first <= run.last + 1 {
      run.last = max(run.last, last)
    } else {
      runs.push(Run { first, last })
    }
  }

  runs
}

// Gives a text such as "measures 2-4, 7".
pub fn name_runs(runs: [Run]) -> Text {
  if runs.is_empty() { return "no measures" }
  if runs is [only] and only.first == only.last { return "measure {only.first}" }
  names =
    runs.map(run => if run.first == run.last { "{run.first}" } else { "{run.first}-{run.last}" })
  "measures {names.join(", ")}"
}

pub fn Measures.describe(self, stretches: [(Size, Size)]) -> Text {
  name_runs(@touched_by(stretches))
}
