// Finds the rows that have the same source and trigger. It sorts them, because a Map would abort on
// a system that has no random bytes for its seed.

import ./routes { Trigger }

// A source and a trigger, as two numbers to sort by.
pub data RowKey { source_and_kind: Int, number: Int }

pub fn key_of(source: Size, trigger: Trigger) -> RowKey {
  match trigger {
    :event(number) => RowKey { source_and_kind: 2 * source, number }
    :after_ms(number) => RowKey { source_and_kind: 2 * source + 1, number }
  }
}

// Returns a leader for each key, which is the position of one that stands for all that equal it.
pub fn leaders_of(keys: [RowKey]) -> List<Size> {
  claim result.size == keys.size
  claim every at, leader in result { leader < keys.size and keys[leader] == keys[at] }
  claim every a, one in keys {
    every b, other in keys {
      if one == other { result[a] == result[b] }
    }
  }

  order = sorted_positions(keys)
  var leaders: List<Size> = List.filled(keys.size, 0)
  for rank, at in order {
    invariant every done in order[..rank] {
      leaders[done] < keys.size and keys[leaders[done]] == keys[done]
    }

    invariant every a in order[..rank] {
      every b in order[..rank] {
        if keys[a] == keys[b] { leaders[a] == leaders[b] }
      }
    }

    is_repeat = rank > 0 and keys[order[rank - 1]] == keys[at]
    leaders[at] = if is_repeat { leaders[order[rank - 1]] } else { at }
  }

  leaders
}

fn sorted_positions(keys: [RowKey]) -> List<Size> {
  claim every at in result { at < keys.size }
  claim every at in 0..keys.size { result.has(at) }
  claim every later, b in result {
    every a in result[..later] { is_at_most(keys[a], keys[b]) }
  }

  // The second sort is stable, so its ties stay in the order of their numbers.
  var order: List<Size> = List.filled_by(keys.size, at => at)
  order.sort_by_int(at => keys[at].number)
  order.sort_by_int(at => keys[at].source_and_kind)
  order
}

spec fn is_at_most(a: RowKey, b: RowKey) -> Bool {
  (a.source_and_kind, a.number) <= (b.source_and_kind, b.number)
}
