// How one variant did on one goal, and how that compares with the baseline. The arithmetic is
// exact, since a float can put a z of exactly 3 on either side of the bar.
import json { Json }

// Marketers look daily, so the usual 1.96 would give a false verdict to 30% of a month's tests.
const z_bar = 3

// The test means little until each side can be expected to have this many visitors who convert, and
// this many who don't.
const min_expected = 10

pub data Score { converted: Int, visitors: Int } where 0 <= converted <= visitors

pub type Ratio = Decimal(4)

pub type Verdict = too_early | better | worse | unclear
pub Verdict is Json

pub fn Score.rate(self) -> Ratio? { ratio(@converted, @visitors) }

// Its rate divided by the baseline's, less 1.
pub fn Score.lift(self, baseline: Score) -> Ratio? {
  ratio(@lead(baseline), baseline.converted * @visitors)
}

// Its rate less the baseline's, times both of their visitors.
fn Score.lead(self, baseline: Score) -> Int {
  @converted * baseline.visitors - baseline.converted * @visitors
}

fn ratio(part: Int, whole: Int) -> Ratio? {
  if whole == 0 { return none }
  Ratio.from_ratio(part, whole, :half_up)
    else panic("a site's counts are far too small to overflow")
}

// This is README.md's formula for z, squared and multiplied out. An i128 holds that for over three
// times the visitors that a site can have.
pub fn Score.verdict(self, baseline: Score) -> Verdict {
  (n, m) = (i128(@visitors), i128(baseline.visitors))
  converted = i128(@converted) + baseline.converted
  others = n + m - converted
  if n == 0 or m == 0 or min(n, m) * min(converted, others) < min_expected * (n + m) {
    return :too_early
  }

  lead = i128(@lead(baseline))
  if lead * lead * (n + m) < z_bar * z_bar * converted * others * n * m { return :unclear }
  if lead > 0 { :better } else { :worse }
}
