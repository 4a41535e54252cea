// A site's pages and its open experiments, which are those that haven't ended.
import json { Json }
import ./audience
import ./collisions { Incompatibility, Survey, VariantClash }
import ./experiment { Experiment }
import ./pages { Pages }

pub data Board { pages: Pages, open: Map<Text, Experiment>, recorded: List<Incompatibility> }

// `must_exclude` is true if the audiences overlap, so that one visitor could match both.
pub data Collision is Json {
  experiment: Text,
  name: Text,
  status: Text,
  must_exclude: Bool,
  clashes: List<VariantClash>,
}

// The other open experiments that this one collides with.
pub fn Board.collisions(self, id: Str) -> List<Collision> {
  mine = @open.get(id) else return []
  survey = Survey(@pages, @open, @recorded)
  @open.filter_map((other_id, other) => {
    if other_id == id { return none }
    clashes = survey.clashes(id, other_id)
    if clashes.is_empty() { return none }

    Collision {
      experiment: other_id,
      name: other.plan.name,
      status: other.status.name,
      must_exclude: audience.overlap(mine.plan.audience, other.plan.audience),
      clashes,
    }
  })
}
