// How one variant did on one goal, and how that compares with the baseline. The arithmetic is
// exact, since a float can put a z of exactly 3 on either side of the bar.
import json { Json }

// Marketers look daily, so the usual 1.96 would give a false verdict to 30% of a month's tests.
const z_bar = 3

// The test means little until each side can be expected to have this many visitors who convert, and
// this many who don't.
const min_expected = 10

pub data Score { converted: Int, visitors: Int } where 0 <= converted <= visitors

pub type Ratio = Decimal(4)

pub type Verdict = too_early | better | worse | unclear
pub Verdict is Json

// It's the fraction to the nearest four places, or none if that would divide by zero.
pub spec fn is_ratio(shown: Ratio?, part: Int, whole: Int) -> Bool {
  near = shown else return whole == 0
  whole > 0 and -whole <= 2 * (near.units * whole - 10_000 * part) <= whole
}

pub fn Score.rate(self) -> Ratio? {
  claim is_ratio(result, @converted, @visitors)

  ratio(@converted, @visitors)
}

// Its rate divided by the baseline's, less 1.
pub fn Score.lift(self, baseline: Score) -> Ratio? {
  claim is_ratio(
    result,
    @converted * baseline.visitors - baseline.converted * @visitors,
    baseline.converted * @visitors,
  )

  ratio(@lead(baseline), baseline.converted * @visitors)
}

// Its rate less the baseline's, times both of their visitors.
fn Score.lead(self, baseline: Score) -> Int {
  @converted * baseline.visitors - baseline.converted * @visitors
}

fn ratio(part: Int, whole: Int) -> Ratio? {
  require whole >= 0
  claim is_ratio(result, part, whole)

  if whole == 0 { return none }
  Ratio.from_ratio(part, whole, :half_up)
    else panic("a site's counts are far too small to overflow")
}

// Whether np, mp, n(1−p) and m(1−p) are all at least 10, where p is the rate of the two together.
spec fn has_enough(a: Score, b: Score) -> Bool {
  (n, m, converted) = (a.visitors, b.visitors, a.converted + b.converted)
  n > 0
    and m > 0
    and n * converted >= 10 * (n + m)
    and m * converted >= 10 * (n + m)
    and n * (n + m - converted) >= 10 * (n + m)
    and m * (n + m - converted) >= 10 * (n + m)
}

// Whether a's rate is above b's, by a z of 3 or more.
spec fn is_well_ahead(a: Score, b: Score) -> Bool {
  (n, m, converted) = (a.visitors, b.visitors, a.converted + b.converted)
  gap = a.converted * m - b.converted * n
  gap > 0 and gap * gap * (n + m) >= 9 * converted * (n + m - converted) * n * m
}

// This is README.md's formula for z, squared and multiplied out. An i128 holds that for over three
// times the visitors that a site can have.
pub fn Score.verdict(self, baseline: Score) -> Verdict {
  claim (result is :too_early) == not has_enough(self, baseline)
  claim (result is :better) == (has_enough(self, baseline) and is_well_ahead(self, baseline))
  claim (result is :worse) == (has_enough(self, baseline) and is_well_ahead(baseline, self))

  // Two equal rates never have a winner, and nor does a handful of conversions.
  claim if result is :better | :worse {
    @converted * baseline.visitors != baseline.converted * @visitors
      and @converted + baseline.converted >= 20
  }

  (n, m) = (i128(@visitors), i128(baseline.visitors))
  converted = i128(@converted) + baseline.converted
  others = n + m - converted
  fewest = min(min(n * converted, m * converted), min(n * others, m * others))
  if n == 0 or m == 0 or fewest < min_expected * (n + m) { return :too_early }

  lead = i128(@lead(baseline))
  if lead * lead * (n + m) < z_bar * z_bar * converted * others * n * m { return :unclear }
  if lead > 0 { :better } else { :worse }
}
