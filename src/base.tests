import random
import ./plain_rules { fits }
import ./random_sites { random_edit, random_site }

fn Base.accepts(self, changes: [Edit]) -> Bool {
  _ = @try_edits(changes) catch _ { return false }
  true
}

test "edits are accepted exactly when the plain rules say that they fit" (seed: u64) {
  var rng = random.new(seed)
  base = Base(random_site(edit rng))
  for _ in 0..100 {
    var changes = List<Edit>()
    for _ in 0..=rng.below(3) { changes.push(random_edit(edit rng)) }
    expect base.accepts(changes) == fits(changes, base.pages)
  }
}
