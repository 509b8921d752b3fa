// The number in `remove` picks one of the keys that have been issued, even if it was removed.
type Step = insert(u8) | remove(u8)

test "it behaves like a Map whose keys are never reused" (kind: Kind, steps: List<Step>) {
  var slots = Slots<u8>.new(kind), model = Map<u64, u8>(), keys: List<u64> = [0]
  for step in steps {
    match step {
      :insert(value) => {
        key = slots.insert(value)
        expect not keys.has(key) and slots.at(index_of(key)) == value
        keys.push(key)
        model[key] = value
      }
      :remove(pick) => {
        key = keys[Int(pick) % keys.size]
        expect slots.remove(key) == model.swap_remove(key)
      }
    }

    expect keys.all(key => slots.get(key) == model.get(key))
  }
}

test "a guess at a vacant slot's next key finds nothing" {
  var slots = Slots<u8>.new(each(Kind.all))
  key = slots.insert(1)
  _ = slots.remove(key)
  next = key + (1 << 32)
  expect slots.get(next) is none and slots.remove(next) is none
  expect slots.insert(2) == next
}

test "a slot is retired before its generation wraps around" {
  kind = each(Kind.all)
  var slots = Slots<u8> {
    kind,
    slots: [Slot { generation: kind.last_generation - 1 }],
    vacant: [0],
  }

  _ = slots.remove(slots.insert(1))
  expect index_of(slots.insert(2)) == 1
}

test "a key finds nothing in a table of the other kind, however old either slot is" {
  var tables = Kind.all.map(kind => {
    generation = each(kind.first_generation, kind.last_generation - 1)
    Slots<u8> { kind, slots: [Slot { generation, value: 7 }], vacant: [] }
  })

  (own, other) = each((0, 1), (1, 0))
  key = tables[own].key_at(0)
  expect tables[own].get(key) == 7
  expect tables[other].get(key) is none and tables[other].remove(key) is none
  expect tables[other].kind.describe(key) == "0x{key.hex(16)}"
}

test Kind.describe {
  :handle, 0x0000_0001_0000_0003 => "#3"
  :handle, 0x0000_0002_0000_0003 => "#3.2"
  :handle, 3                     => "0x0000000000000003"
  :task, 0x4000_0001_0000_0003   => "task 3"
  :task, 0x4000_0002_0000_0003   => "task 3.2"
  :task, 0xc000_0001_0000_0003   => "0xc000000100000003"
}
