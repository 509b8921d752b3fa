// A table of values that come and go. A removed value's key never finds anything again.

// What a table's keys stand for. A guest can pass any number as either, so each kind has
// generations of its own. A slot that reaches the last is retired, since starting over would revive
// its old keys.
pub table Kind | first_generation: u32 | last_generation: u32 | prefix: Str {
  handle       | 0x0000_0001           | 0x3fff_ffff          | "#"
  task         | 0x4000_0001           | 0x7fff_ffff          | "task "
}

type Slot<T: Owned> { generation: u32, value: T? = none }

// A key has its slot's generation in the high half, and the slot's index in the low half.
// No generation is 0, so no key is a small number.
pub type Slots<T: Owned> { pub readonly kind: Kind, slots: List<Slot<T>>, vacant: List<u32> }

pub fn Slots.new(kind: Kind) -> Slots<T> {
  claim result.is_valid()

  Slots { kind, slots: [], vacant: [] }
}

pub fn index_of(key: u64) -> u32 { u32.wrap(key) }

// Writes a key for people to read: "#3" for the first handle in slot 3, and "#3.2" for the second.
// A number that can't be a key of this kind is written in hex, so that it isn't taken for one.
pub fn Kind.describe(self, key: u64) -> Text {
  generation = key >> 32
  if generation < @first_generation or generation > @last_generation { return "0x{key.hex(16)}" }
  name = "{@prefix}{index_of(key)}"
  if generation == @first_generation { name } else { "{name}.{generation - @first_generation + 1}" }
}

pub fn Slots.insert(edit self, take value: T) -> u64 {
  spec before = old self

  // A value is never overwritten.
  claim if before.is_valid() { @is_valid() and before.value_at(index_of(result)) is none }
  claim identical(@value_at(index_of(result)), some(old value))
  claim @differs_only_at(before, index_of(result))

  // The new key finds the value, and every other key finds what it did.
  claim identical(@get(result), some(old value))
  claim if before.is_valid() {
    before.get(result) is none and @finds_the_same(before, result)
  }

  index = @vacant.pop() else {
    @slots.push(Slot { generation: @kind.first_generation })
    u32(@slots.size - 1)
  }

  @slots[index].value = value
  @key_at(index)
}

pub fn Slots.get(self, key: u64) -> edit T? {
  edit slot = try @slots.get(index_of(key))
  if slot.generation == key >> 32 { try slot.value } else { none }
}

pub fn Slots.remove(edit self, key: u64) -> T? {
  spec before = old self

  claim if before.is_valid() { @is_valid() }
  claim identical(result, before.get(key))
  claim if result is none { identical(self, before) } else { @value_at(index_of(key)) is none }
  claim @differs_only_at(before, index_of(key))
  claim @get(key) is none and @finds_the_same(before, key)

  edit slot = try @slots.get(index_of(key))
  if slot.generation != key >> 32 { return none }
  value = try slot.value.take()
  slot.generation += 1
  if slot.generation < @kind.last_generation { @vacant.push(index_of(key)) }
  value
}

// Returns the value in a slot that the caller knows to be in use.
pub fn Slots.at(self, index: u32) -> edit T { @slots[index].value else panic("the slot is vacant") }

pub fn Slots.key_at(self, index: u32) -> u64 {
  claim index_of(result) == index and result >> 32 == @slots[index].generation

  (u64(@slots[index].generation) << 32) | u64(index)
}

// The claims above are written in these terms.

pub spec fn Slots.value_at(self, index: u32) -> T? {
  if index < @slots.size { @slots[index].value } else { none }
}

pub spec fn Slots.count(self, matches: fn(T) -> Bool) -> Int {
  @slots.count(slot => slot.value is some(value) and matches(value))
}

pub spec fn Slots.differs_only_at(self, before: Slots<T>, index: u32) -> Bool {
  every other: u32 {
    other == index or identical(@value_at(other), before.value_at(other))
  }
}

pub spec fn Slots.finds_the_same(self, before: Slots<T>, except_key: u64) -> Bool {
  every key: u64 { key == except_key or identical(@get(key), before.get(key)) }
}

// Each key that's in use, or that a vacant slot will get, is of the table's own kind. The vacant
// list has only empty slots, and none of them twice.
pub spec fn Slots.is_valid(self) -> Bool {
  (every slot in @slots { slot.value is none or @kind.issues(slot.generation) })
    and (every index in @vacant {
      index < @slots.size and @slots[index].value is none and @kind.issues(@slots[index].generation)
    })
    and every later in 0..@vacant.size {
      every earlier in 0..later { @vacant[earlier] != @vacant[later] }
    }
}

spec fn Kind.issues(self, generation: u32) -> Bool {
  @first_generation <= generation < @last_generation
}
