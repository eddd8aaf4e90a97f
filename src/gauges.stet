// Measures how far each entry of a log strays, in a few kilobytes however long the log is.
//
// An entry's distance is the weight of the entries above it in the log that have later times.
// That's exactly the capacity that a window needs to put it in its place.
import ./instant { Instant }

// Marks are joined while they weigh no more than this part of all that's later than them.
const precision = 8
const marks_between_joins = 128

// Stands for entries of this total weight, none of which is later than `time`.
type Mark { time: Instant, weight: Size }

// The marks are in order of time. Recent ones are single entries, and older ones are ever coarser.
pub type Gauge { marks: List<Mark> = [], join_at: Size = marks_between_joins }

pub fn Gauge.new() -> Gauge { Gauge {} }

// Takes in the next entry, and returns its distance. That's never too low, and is 0 just for an
// entry that's in order. It may be a little high, since joining marks rounds their times up.
pub fn Gauge.measure(edit self, time: Instant, weight: Size) -> Size {
  var place = @marks.size, distance = 0
  while place > 0 and time.is_before(@marks[place - 1].time) {
    place -= 1
    distance += @marks[place].weight
  }

  @marks.insert(place, Mark { time, weight })
  if @marks.size >= @join_at { @join_marks() }
  distance
}

// Works from the latest mark to the earliest, and gathers those that it keeps at the list's end.
fn Gauge.join_marks(edit self) {
  var kept = @marks.size - 1, later_weight = 0
  for index in reverse 0..@marks.size - 1 {
    mark = copy @marks[index]
    if @marks[kept].weight + mark.weight <= later_weight / precision {
      @marks[kept].weight += mark.weight
    } else {
      later_weight += @marks[kept].weight
      kept -= 1
      @marks[kept] = mark
    }
  }

  @marks.remove_range(0, kept)
  @join_at = @marks.size + marks_between_joins
}
