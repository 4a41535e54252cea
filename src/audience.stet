// Which visitors an experiment is for.
import json { Json }
import ./pages { Name }

pub type Value = Text where it.size <= 200, "must have at most 200 bytes"
pub type Values = List<Value> where 1 <= it.size <= 300, "must list 1 to 300 values"

// What the site knows about a visitor, such as their country.
pub type Attributes = Map<Name, Value>

// A site may pass on a failed lookup or a long referrer. The visitor lacks that attribute.
pub fn attributes_of(sent: Map<Name, Text?>) -> Attributes {
  var known = Attributes()
  for name, given in sent {
    if given is some(text) and Value.of(text) is some(value) { known[name] = value }
  }

  known
}

pub type Condition = one_of(Values) | none_of(Values)
pub Condition is Json

// A visitor has to meet the condition on every attribute, so an empty audience is everyone.
pub type Audience = Map<Name, Condition>

// `value` is none for a visitor who lacks the attribute.
fn Condition.accepts(self, value: Value?) -> Bool {
  match self {
    :one_of(values) => value is some(given) and values.has(given)
    :none_of(values) => not (value is some(given) and values.has(given))
  }
}

pub fn admits(audience: Audience, visitor: Attributes) -> Bool {
  claim result == every name, condition in audience {
    match condition {
      :one_of(values) => any value in values { visitor.get(name) == value }
      :none_of(values) => every value in values { visitor.get(name) != value }
    }
  }

  audience.all((name, condition) => condition.accepts(visitor.get(name)))
}

// Whether one visitor could be in both.
pub fn overlap(a: Audience, b: Audience) -> Bool {
  claim every visitor: Attributes {
    if admits(a, visitor) and admits(b, visitor) { result }
  }

  a.all((name, mine) => {
    theirs = b.get(name) else return true
    mine.overlaps(theirs)
  })
}

fn Condition.overlaps(self, other: Condition) -> Bool {
  claim every value: Value? {
    if @accepts(value) and other.accepts(value) { result }
  }

  match (self, other) {
    (:one_of(mine), :one_of(theirs)) => {
      wanted = Set.of(mine)
      theirs.any(value => wanted.has(value))
    }
    (:one_of(wanted), :none_of(values)) | (:none_of(values), :one_of(wanted)) => {
      refused = Set.of(values)
      wanted.any(value => not refused.has(value))
    }
    (:none_of(_), :none_of(_)) => true  // Both accept a visitor who lacks the attribute.
  }
}
