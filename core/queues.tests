type Which = Int where 0 <= it < 3
type Step = push(Which) | remove(Which, u8)

fn Pool.items(self, queue: Queue) -> List<T> {
  var items = List<T>(), cursor = queue.first
  while cursor is some(place) {
    items.push(@item(place))
    cursor = @next(place)
  }

  items
}

test "queues that share a pool behave like lists, and reuse its nodes" (steps: List<Step>) {
  var pool = Pool<Int>.new(), queues = [Queue.new(); 3], most_items = 0
  var models = List.filled(3, List<(Int, Place)>())
  for number, step in steps {
    match step {
      :push(which) =>
        models[which].push((number, pool.push(edit queues[which], number, proof_only(u32(which)))))
      :remove(which, pick) => if not models[which].is_empty() {
        (_, place) = models[which].remove(Int(pick) % models[which].size)
        pool.remove(edit queues[which], place, proof_only(u32(which)))
      }
    }

    for which, model in models {
      expect pool.items(queues[which]) == model.map(entry => entry.0)
      expect queues[which].last == model.last().map(entry => entry.1)
    }

    most_items = max(most_items, models.sum(model => model.size))
    expect pool.nodes.size == most_items
  }
}
