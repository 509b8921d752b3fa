// The number in `remove` picks one of the keys that have been issued, even if it was removed.
type Step = insert(u8) | remove(u8)

test "it behaves like a Map whose keys are never reused" (steps: List<Step>) {
  var slots = Slots<u8>.new(), model = Map<u64, u8>(), keys: List<u64> = [0]
  for step in steps {
    match step {
      :insert(value) => {
        key = slots.insert(value)
        expect not keys.has(key) and slots.at(index_of(key)) == value
        keys.push(key)
        model[key] = value
      }
      :remove(pick) => {
        key = keys[Int(pick) % keys.size]
        expect slots.remove(key) == model.swap_remove(key)
      }
    }

    expect keys.all(key => slots.get(key) == model.get(key))
  }
}

test "a guess at a vacant slot's next key finds nothing" {
  var slots = Slots<u8>.new()
  key = slots.insert(1)
  _ = slots.remove(key)
  next = key + (1 << 32)
  expect slots.get(next) is none and slots.remove(next) is none
  expect slots.insert(2) == next
}

test "a slot is retired before its generation wraps around" {
  var slots = Slots<u8> { slots: [Slot { generation: last_generation - 1 }], vacant: [0] }
  _ = slots.remove(slots.insert(1))
  expect index_of(slots.insert(2)) == 1
}
