fn audience(text: Str) -> Audience { json.decode<Audience>(text) }
fn visitor(text: Str) -> Attributes { json.decode<Attributes>(text) }

test "a visitor has to meet every condition" {
  free_in_us = audience(`{"country":{"one_of":["US"]},"plan":{"none_of":["pro"]}}`)
  expect admits(free_in_us, visitor(`{"country":"US","plan":"free"}`))
  expect admits(free_in_us, visitor(`{"country":"US"}`))
  expect not admits(free_in_us, visitor(`{"country":"US","plan":"pro"}`))
  expect not admits(free_in_us, visitor(`{"country":"us"}`))
  expect not admits(free_in_us, visitor(`{}`))
  expect admits(audience(`{}`), visitor(`{}`))
}

// Every audience that has one condition or none on each of two attributes, over two values.
fn any_audience() -> Audience {
  var made = Audience()
  for name in ["country", "plan"] {
    values = json.decode<List<Value>>(each(`["a"]`, `["b"]`, `["a","b"]`))
    match each(0..3) {
      0 => made[name] = :one_of(values)
      1 => made[name] = :none_of(values)
      else => {}
    }
  }

  made
}

test "two audiences overlap exactly when some visitor is in both" {
  (a, b) = (any_audience(), any_audience())
  var is_shared = false
  for country in ["a", "b", "c"] {
    for plan in ["a", "b", "c"] {
      someone = visitor(json.object().put("country", country).put("plan", plan).finish())
      if admits(a, someone) and admits(b, someone) { is_shared = true }
    }
  }

  expect overlap(a, b) == is_shared
}
