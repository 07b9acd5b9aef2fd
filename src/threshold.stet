// A share that a count has to reach, such as "at least 2/3". Nothing here is rounded.

pub table Bound | words: Str {
  at_least      | "at least"
  more_than     | "more than"
}

// The share is from 0 to 1, and is one that a full count would meet.
pub data Threshold { bound: Bound, numerator: u32, denominator: u32 }
  where denominator > 0
    and numerator <= denominator
    and (bound is :at_least or numerator < denominator)

pub Threshold is Shown {
  fn text(self) -> Text { "{@bound.words} {@numerator}/{@denominator}" }
}

pub Threshold is FromText {
  misfit = "must be a share that can be met, such as \"more than 1/2\" or \"at least 2/3\""

  fn read(text: Str) -> Threshold? {
    bound = try Bound.all.first_where(each => text.starts_with(each.words))
    (above, below) = (try text.strip_prefix("{bound.words} ")).cut('/')
    numerator = try u32.of(try above.to_u64())
    denominator = try u32.of(try (try below).to_u64())
    if denominator == 0 or numerator > denominator { return none }
    if bound is :more_than and numerator == denominator { return none }
    Threshold { bound, numerator, denominator }
  }
}

// Compares count/total with the share, by cross-multiplying.
pub spec fn Threshold.is_met(self, count: Int, total: Int) -> Bool {
  match @bound {
    :at_least => count * @denominator >= @numerator * total
    :more_than => count * @denominator > @numerator * total
  }
}

// Returns the smallest count that meets this share of the total.
pub fn Threshold.fewest(self, total: Size) -> Int {
  claim every count: Int { (count >= result) == @is_met(count, total) }

  product = i128(total) * i128(@numerator)
  whole = Int(product / i128(@denominator))
  if @bound is :at_least and product % i128(@denominator) == 0 { whole } else { whole + 1 }
}
