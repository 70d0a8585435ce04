// A stretch of minutes in which nothing changes. It runs up to `end`, and doesn't include it.
pub data Spell<T> { key start: Size, end: Size, value: T }

// Groups a value for each minute into spells.
pub fn spells<T: Equal + Copy + Owned>(values: [T]) -> List<Spell<T>> {
  claim result.last()?.end == if values.is_empty() { none } else { values.size }

  var found = List<Spell<T>>()
  var start: Size = 0
  for end in 1..=values.size {
    if end == values.size or values[end] != values[start] {
      found.push(Spell { start, end, value: values[start] })
      start = end
    }
  }

  found
}

test "spells follow on from each other, differ from their neighbors and miss nothing" (
  values: List<Bool>,
) {
  var rebuilt = List<Bool>()
  for spell in spells(values) {
    expect rebuilt.size == spell.start < spell.end
    expect rebuilt.last() != spell.value
    rebuilt.grow_by(spell.end - spell.start, spell.value)
  }

  expect rebuilt == values
}
