// Queues that are doubly linked through one pool of nodes, so that an item can leave from the
// middle in constant time, and an empty queue owns no memory.

// An item's place in a queue. It's valid until that item is removed.
pub type Place = distinct u32

pub type Queue { pub readonly first: Place?, pub readonly last: Place? }

type Node<T: Plain> { item: T, previous: Place?, next: Place? }

// The vacant nodes are linked by `next`.
pub type Pool<T: Plain> { nodes: List<Node<T>>, vacant: Place? }

pub fn Queue.new() -> Queue { Queue { first: none, last: none } }

pub fn Queue.is_empty(self) -> Bool { @first is none }

pub fn Pool.new() -> Pool<T> { Pool { nodes: [], vacant: none } }

pub fn Pool.item(self, place: Place) -> T { @node(place).item }

pub fn Pool.next(self, place: Place) -> Place? { @node(place).next }

pub fn Pool.push(edit self, edit queue: Queue, item: T) -> Place {
  node = Node { item, previous: queue.last, next: none }
  place = if @vacant is some(reused) {
    @vacant = @next(reused)
    @node(reused) = node
    reused
  } else {
    @nodes.push(node)
    Place(u32(@nodes.size - 1))
  }

  if queue.last is some(last) { @node(last).next = place } else { queue.first = place }
  queue.last = place
  place
}

pub fn Pool.remove(edit self, edit queue: Queue, place: Place) {
  Node { previous, next, .. } = @node(place)
  if previous is some(ahead) { @node(ahead).next = next } else { queue.first = next }
  if next is some(behind) { @node(behind).previous = previous } else { queue.last = previous }
  @node(place).next = @vacant
  @vacant = place
}

fn Pool.node(self, place: Place) -> edit Node<T> { @nodes[u32(place)] }
