// A table of values that come and go. A removed value's key never finds anything again.

// A slot that reaches this generation is retired, since starting over would revive its old keys.
const last_generation: u32 = 0xffff_ffff

type Slot<T: Owned> { generation: u32 = 1, value: T? = none }

// A key has its slot's generation in the high half, and the slot's index in the low half.
// Generations start at 1, so no key is a small number.
pub type Slots<T: Owned> { slots: List<Slot<T>>, vacant: List<u32> }

pub fn Slots.new() -> Slots<T> { Slots { slots: [], vacant: [] } }

pub fn index_of(key: u64) -> u32 { u32.wrap(key) }

// Writes a key for people to read: "3" for the first use of slot 3, and "3.2" for the second.
pub fn short_name(key: u64) -> Text {
  if key >> 32 == 1 { "{index_of(key)}" } else { "{index_of(key)}.{key >> 32}" }
}

pub fn Slots.insert(edit self, take value: T) -> u64 {
  index = @vacant.pop() else {
    @slots.push(Slot {})
    u32(@slots.size - 1)
  }

  @slots[index].value = value
  @key_at(index)
}

pub fn Slots.get(self, key: u64) -> edit T? {
  edit slot = try @slots.get(index_of(key))
  if slot.generation == key >> 32 { try slot.value } else { none }
}

pub fn Slots.remove(edit self, key: u64) -> T? {
  edit slot = try @slots.get(index_of(key))
  if slot.generation != key >> 32 { return none }
  value = try slot.value.take()
  slot.generation += 1
  if slot.generation < last_generation { @vacant.push(index_of(key)) }
  value
}

// Returns the value in a slot that the caller knows to be in use.
pub fn Slots.at(self, index: u32) -> edit T { @slots[index].value else panic("the slot is vacant") }

pub fn Slots.key_at(self, index: u32) -> u64 { (u64(@slots[index].generation) << 32) | u64(index) }
