// With few keys, ties are common.
type SmallKey = Int where -2 <= it <= 2
type Step = add_slots | remove_slot | set(u8, SmallKey) | clear(u8) | clear_first

fn first_by_search(keys: [i128?]) -> Entry? {
  var first: Entry? = none
  for slot, each in keys {
    key = each else continue
    if first is some(best) and best.key <= key { continue }
    first = Entry { key, slot }
  }

  first
}

test "a Ranking agrees with a search of a plain list" (steps: List<Step>) {
  var ranking = Ranking.new(), keys: List<i128?> = [none]
  ranking.add_slot()
  for step in steps {
    change: (Int, i128?) = match step {
      :add_slots => {
        for _ in 0..5 {
          ranking.add_slot()
          keys.push(none)
        }

        continue
      }
      :remove_slot => {
        if keys.size > 1 {
          ranking.remove_last_slot()
          _ = keys.pop()
        }

        expect ranking.first() == first_by_search(keys)
        continue
      }
      :set(pick, small) => (Int(pick) % keys.size, some(i128(small)))
      :clear(pick) => (Int(pick) % keys.size, none)
      :clear_first => (ranking.first()?.slot else 0, none)
    }

    (slot, key) = change
    ranking.set(slot, key)
    keys[slot] = key
    expect ranking.first() == first_by_search(keys)
  }
}

test "a thousand slots come out in the order of their keys" {
  var ranking = Ranking.new()
  expect ranking.first() is none
  for slot in 0..1000 {
    ranking.add_slot()
    ranking.set(slot, i128(slot * 387 % 1000))
  }

  for key in 0..1000 {
    first = ranking.first() else panic("a key is left")
    expect first.key == key
    ranking.set(first.slot, none)
  }

  expect ranking.first() is none
}
