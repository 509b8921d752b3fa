// Queues that are doubly linked through one pool of nodes, so that an item can leave from the
// middle in constant time, and an empty queue owns no memory.

// An item's place in a queue. It's valid until that item is removed.
pub type Place = distinct u32

pub type Queue { pub readonly first: Place?, pub readonly last: Place? }

// What proofs know about an item. `queue` is a number that the caller gives each queue of a pool.
// In one queue, an item with a lower rank is nearer the front.
pub spec data Entry<T: Plain> { item: T, queue: u32, rank: Int }

// A vacant node has no entry.
type Node<T: Plain> { item: T, previous: Place?, next: Place?, entry: ProofOnly<Entry<T>?> }

// The vacant nodes are linked by `next`, from the end of `spare` to its start.
pub type Pool<T: Plain> { nodes: List<Node<T>>, vacant: Place?, spare: ProofOnly<List<Place>> }

pub fn Queue.new() -> Queue { Queue { first: none, last: none } }

pub fn Queue.is_empty(self) -> Bool { @first is none }

pub fn Pool.new() -> Pool<T> {
  claim result.is_valid()
  claim every place: Place { result.entry(place) is none }

  Pool { nodes: [], vacant: none, spare: proof_only([]) }
}

pub fn Pool.item(self, place: Place) -> T {
  claim if @is_valid() and @entry(place) is some(entry) { identical(result, entry.item) }

  @node(place).item
}

pub fn Pool.next(self, place: Place) -> Place? {
  // It stays in the queue, and skips nothing.
  claim if @is_valid() and @entry(place) is some(entry) {
    (if result is some(next) {
      @entry(next) is some(behind) and behind.queue == entry.queue and behind.rank > entry.rank
    })
      and every other: Place {
        if @is_passed(other, entry.queue, result) {
          other == place or @is_passed(other, entry.queue, place)
        }
      }
  }

  @node(place).next
}

pub fn Pool.push(edit self, edit queue: Queue, item: T, number: ProofOnly<u32>) -> Place {
  spec before = old self
  spec was_valid = before.is_valid() and before.has_ends(old queue, number)

  claim if was_valid { @is_valid() }
  claim if was_valid { @has_ends(queue, number) and queue.last == result }
  claim if was_valid {
    before.entry(result) is none
      and @entry(result) is some(entry)
      and identical(entry.item, item)
      and entry.queue == number
  }

  claim if was_valid { @differs_only_at(before, result) }
  claim if was_valid {
    every other: u32 {
      @size_of(other) == before.size_of(other) + Int(other == number)
    }
  }

  spec rank = if queue.last is some(last) and @entry(last) is some(ahead) {
    ahead.rank + 1
  } else {
    0
  }

  entry: ProofOnly<Entry<T>?> = proof_only(Entry { item, queue: number, rank })
  node = Node { item, previous: queue.last, next: none, entry }
  place = if @vacant is some(reused) {
    @vacant = @next(reused)
    @spare = proof_only(@spare[..max(@spare.size - 1, 0)])
    @node(reused) = node
    reused
  } else {
    @nodes.push(node)
    Place(u32(@nodes.size - 1))
  }

  if queue.last is some(last) { @node(last).next = place } else { queue.first = place }
  queue.last = place
  place
}

pub fn Pool.remove(edit self, edit queue: Queue, place: Place, number: ProofOnly<u32>) {
  spec before = old self
  spec was_valid =
    before.is_valid() and before.has_ends(old queue, number) and before.is_in(place, number)

  claim if was_valid { @is_valid() }
  claim if was_valid { @has_ends(queue, number) }
  claim if was_valid { @entry(place) is none and @differs_only_at(before, place) }
  claim if was_valid {
    every other: u32 {
      @size_of(other) == before.size_of(other) - Int(other == number)
    }
  }

  Node { previous, next, .. } = @node(place)
  if previous is some(ahead) { @node(ahead).next = next } else { queue.first = next }
  if next is some(behind) { @node(behind).previous = previous } else { queue.last = previous }
  @node(place).next = @vacant
  @node(place).entry = proof_only(none)
  @vacant = place
  @spare = proof_only(@spare + [place])
}

fn Pool.node(self, place: Place) -> edit Node<T> { @nodes[u32(place)] }

// The claims above are written in these terms.

pub spec fn Pool.entry(self, place: Place) -> Entry<T>? {
  if u32(place) < @nodes.size { @nodes[u32(place)].entry } else { none }
}

pub spec fn Pool.is_in(self, place: Place, number: Int) -> Bool {
  @entry(place) is some(entry) and entry.queue == number
}

pub spec fn Pool.size_of(self, number: Int) -> Int {
  @nodes.count(node => node.entry is some(entry) and entry.queue == number)
}

// Whether a walk through a queue has been to a place, now that it's at `cursor` or has finished.
pub spec fn Pool.is_passed(self, place: Place, number: Int, cursor: Place?) -> Bool {
  @is_in(place, number) and if cursor is some(next) { @rank(place) < @rank(next) }
}

pub spec fn Pool.differs_only_at(self, before: Pool<T>, place: Place) -> Bool {
  every other: Place {
    other == place or identical(@entry(other), before.entry(other))
  }
}

// Whether `queue` points to the front and the back of the queue with that number.
pub spec fn Pool.has_ends(self, queue: Queue, number: Int) -> Bool {
  (if queue.first is some(first) { @is_in(first, number) })
    and (if queue.last is some(last) { @is_in(last, number) })
    and every place: Place {
      if @is_in(place, number) {
        queue.first is some(first)
          and queue.last is some(last)
          and @rank(first) <= @rank(place) <= @rank(last)
      }
    }
}

pub spec fn Pool.is_valid(self) -> Bool {
  opaque

  @has_spare_nodes_linked() and @has_neighbors_linked() and @has_links_in_order()
}

spec fn Pool.rank(self, place: Place) -> Int {
  if @entry(place) is some(entry) { entry.rank } else { 0 }
}

spec fn Pool.has_spare_nodes_linked(self) -> Bool {
  @vacant == @spare.last()
    and (every at, place in @spare {
      u32(place) < @nodes.size
        and @entry(place) is none
        and @nodes[u32(place)].next == if at == 0 { none } else { some(@spare[at - 1]) }
    })
    and every later in 0..@spare.size {
      every earlier in 0..later { @spare[earlier] != @spare[later] }
    }
}

spec fn Pool.has_neighbors_linked(self) -> Bool {
  every place: Place {
    if @entry(place) is some(entry) {
      node = @nodes[u32(place)]
      identical(node.item, entry.item)
        and (if node.next is some(next) {
          @is_in(next, entry.queue)
            and @rank(next) > entry.rank
            and @nodes[u32(next)].previous == place
        })
        and if node.previous is some(previous) {
          @is_in(previous, entry.queue) and @nodes[u32(previous)].next == place
        }
    }
  }
}

spec fn Pool.has_links_in_order(self) -> Bool {
  every ahead: Place {
    every behind: Place {
      if ahead != behind
          and @entry(ahead) is some(entry)
          and @is_in(behind, entry.queue)
          and entry.rank <= @rank(behind) {
        @nodes[u32(ahead)].next is some(next)
          and @rank(next) <= @rank(behind)
          and @nodes[u32(behind)].previous is not none
      }
    }
  }
}
