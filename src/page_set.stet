// A set of a site's pages, by their positions. It has a bit for each, in two words and not in an
// i128, whose bits the prover can't follow.
pub type PageSet { low: u64 = 0, high: u64 = 0 }

pub fn PageSet.empty() -> PageSet { PageSet {} }

pub fn PageSet.only(position: Int) -> PageSet {
  require 0 <= position < 128

  if position < 64 {
    PageSet { low: u64(1) << position }
  } else {
    PageSet { high: u64(1) << (position - 64) }
  }
}

// Whether some page is in both.
pub fn PageSet.meets(self, other: PageSet) -> Bool {
  ((@low & other.low) | (@high & other.high)) != 0
}

pub spec fn PageSet.covers(self, part: PageSet) -> Bool {
  (part.low & ~@low) == 0 and (part.high & ~@high) == 0
}

pub fn PageSet.union(self, other: PageSet) -> PageSet {
  PageSet { low: @low | other.low, high: @high | other.high }
}

pub fn PageSet.intersection(self, other: PageSet) -> PageSet {
  PageSet { low: @low & other.low, high: @high & other.high }
}

pub fn PageSet.without(self, other: PageSet) -> PageSet {
  PageSet { low: @low & ~other.low, high: @high & ~other.high }
}

test "each position is a page of its own" {
  for a in 0..128 {
    for b in 0..128 {
      (first, second) = (PageSet.only(a), PageSet.only(b))
      both = first.union(second)
      expect first.meets(second) == (a == b)
      expect both.intersection(second) == second
      expect both.without(second) == if a == b { PageSet.empty() } else { first }
    }
  }
}
