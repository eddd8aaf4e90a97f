// Finds the year of a timestamp that has none.
import time { Month, Year }

// The year and the month of a log's first timestamp. The month is none until that's been found.
pub data Start { year: Year, month: Month? = none }

// A log covers twelve months, from the one before its first timestamp's.
pub fn Start.year_of(self, month: Month) -> Int {
  claim if @month is none { result == @year }
  claim if @month is some(first) { -1 <= months_between(@year, first, result, month) <= 10 }

  // No timestamp from those months is put in a wrong year.
  claim every true_year: Int {
    if @month is some(first) and -1 <= months_between(@year, first, true_year, month) <= 10 {
      result == true_year
    }
  }

  first = @month else return @year
  if first == 1 { @year - Int(month == 12) } else { @year + Int(month < first - 1) }
}

spec fn months_between(year: Int, month: Int, later_year: Int, later_month: Int) -> Int {
  12 * (later_year - year) + later_month - month
}

fn years_from(month: Month) -> List<Int> {
  List.filled_by(12, index => Start { year: 26, month }.year_of(index + 1))
}

expect years_from(1) == List.filled(11, 26) + [25]
expect years_from(2) == List.filled(12, 26)
expect years_from(12) == List.filled(10, 27) + [26, 26]
