// A stretch of minutes in which nothing changes. It runs up to `end`, and doesn't include it.
pub data Spell<T> { key start: Size, end: Size, value: T }

// Groups a value for each minute into spells.
pub fn spells<T: Equal + Copy + Owned>(values: [T]) -> List<Spell<T>> {
  claim result.last()?.end == if values.is_empty() { none } else { values.size }
  claim every i in 0..result.size {
    result[i].start == if i == 0 { 0 } else { result[i - 1].end }
  }

  claim every spell in result { spell.start < spell.end <= values.size }
  claim every spell in result { identical(spell.value, values[spell.start]) }
  claim every spell in result {
    every at in spell.start + 1..spell.end { values[at] == spell.value }
  }

  var found = List<Spell<T>>()
  var start: Size = 0
  for end in 1..=values.size {
    if end == values.size or values[end] != values[start] {
      found.push(Spell { start, end, value: values[start] })
      start = end
    }
  }

  found
}

test "spells follow on from each other, differ from their neighbors and miss nothing" (
  values: List<Bool>,
) {
  var rebuilt = List<Bool>()
  for spell in spells(values) {
    expect rebuilt.size == spell.start < spell.end
    expect rebuilt.last() != spell.value
    rebuilt.grow_by(spell.end - spell.start, spell.value)
  }

  expect rebuilt == values
}
