import random

fn of(converted: Int, visitors: Int) -> Score { Score { converted, visitors } }

fn compare(baseline: Score, variant: Score) -> (Verdict, Ratio?) {
  (variant.verdict(baseline), variant.lift(baseline))
}

expect compare(of(50, 1_000), of(90, 1_000)) == (:better, 0.8)
expect compare(of(90, 1_000), of(50, 1_000)) == (:worse, -0.4444)
expect compare(of(50, 1_000), of(80, 1_000)) == (:unclear, 0.6)
expect compare(of(0, 1_000), of(19, 1_000)) == (:too_early, none)
expect compare(of(0, 1_000), of(20, 1_000)) == (:better, none)
expect compare(of(0, 10_000), of(1, 100)) == (:too_early, none)
expect compare(of(200, 200), of(200, 200)) == (:too_early, 0)
expect compare(of(250_000, 5_000_000), of(252_500, 5_000_000)) == (:better, 0.01)

test "a z of exactly 3 is a verdict" {
  expect of(115, 200).verdict(of(85, 200)) == :better
  expect of(85, 200).verdict(of(115, 200)) == :worse
  expect of(114, 200).verdict(of(85, 200)) == :unclear
}

test "a side with no visitors has no rate, lift or verdict" {
  other = each(of(0, 0), of(500, 1_000))
  expect of(0, 0).rate() is none
  expect compare(of(0, 0), other) == (:too_early, none)
  expect compare(other, of(0, 0)) == (:too_early, none)
}

test "a rate is rounded to four places, and a lift comes from the rates before that" {
  expect of(2, 3).rate() == 0.6667 and of(1, 32).rate() == 0.0313 and of(0, 1).rate() == 0
  expect of(3, 1_000_000).lift(of(2, 1_000_000)) == 0.5
}

// README.md's formula, in floats. It's none if they're too close to a bar to say which side.
fn plain_verdict(baseline: Score, variant: Score) -> Verdict? {
  if variant.visitors == 0 or baseline.visitors == 0 { return :too_early }

  (n, m) = (F64(variant.visitors), F64(baseline.visitors))
  p = F64(variant.converted + baseline.converted) / (n + m)
  expected = [n * p, m * p, n * (1.0 - p), m * (1.0 - p)]
  if expected.any(it => (it - 10.0).abs() < 1e-6) { return none }
  if expected.any(it => it < 10.0) { return :too_early }

  z = (F64(variant.converted) / n - F64(baseline.converted) / m)
    / (p * (1.0 - p) * (1.0 / n + 1.0 / m)).sqrt()
  if (z.abs() - 3.0).abs() < 1e-6 { return none }
  if z >= 3.0 { :better } else if z <= -3.0 { :worse } else { :unclear }
}

// Its rate is within a few standard errors of `rate`, so that z is often near the bar.
fn random_score(edit rng: random.Rng, rate: F64) -> Score {
  visitors = rng.below(10.pow(1 + rng.below(7)))
  mean = F64(visitors) * rate
  of((mean + (rng.float() - 0.5) * 6.0 * mean.sqrt()).to_int_clamped(0, visitors), visitors)
}

test "verdicts agree with the plain formula" {
  var rng = random.new(1), seen = Map<Text, Int>()
  for _ in 0..50_000 {
    rate = rng.float()
    (baseline, variant) = (random_score(edit rng, rate), random_score(edit rng, rate))
    expected = plain_verdict(baseline, variant) else continue
    expect (baseline, variant, variant.verdict(baseline)) == (baseline, variant, expected)
    seen.increment(expected.name)
  }

  expect seen.size == 4 and seen.all((_, count) => count > 1_000)
}
