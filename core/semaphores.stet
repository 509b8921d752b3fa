// Posting to semaphores. A task takes a unit by waiting, and core/semaphore_counts.stet has the
// limits on a count.

part of kernel

// Returns the count before. If that wasn't 0, the waiters are held up by something else.
fn Kernel.post_semaphore(edit self, id: ObjectId, amount: u32) -> u32 fails Status {
  proved require @is_sound()
  claim @is_sound() and @releases_properly(old self)
  claim @uses_host_for_the_released(old self)
  claim if succeeds {
    (old self).refusal_to_post(id, amount) is none and @has_posted(old self, id, amount, result)
  }

  claim if fails status {
    (old self).refusal_to_post(id, amount) == status and identical(self, old self)
  }

  count = @states[id].post(amount)
  if count == 0 { @release_waiters_while_ready(id) }
  count
}
