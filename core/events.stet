// Setting and pulsing events. A reset releases nobody, so it only needs `State.change_event`.

part of kernel

// Returns whether the event was set already. If it was, its waiters are held up by something else.
// With two callers it wouldn't be inlined unasked, and each set would take longer.
inline fn Kernel.set_event(edit self, id: ObjectId) -> Bool fails Status {
  proved require @is_sound()
  claim @is_sound() and @releases_properly(old self)
  claim @uses_host_for_the_released(old self)
  claim succeeds == (old self).is_event(id)
  claim if succeeds { @has_set_event(old self, id, Int(result)) }
  claim @only_releases_waiters_for(old self, id)
  claim if fails status { @has_refused(old self, :done(Reply { status })) }

  claim if (old @states).get(id) is some(:event(:automatic, _)) { Host.wake.calls.size <= 1 }

  if @states[id].change_event(true) { return true }
  proof one_state_changed(old self, self, id)
  if @states[id] is :event(:manual, _) {
    @release_waiters_while_ready(id)
  } else {
    @release_first_waiter(id)
  }

  false
}

// Returns whether the event was set before. Those whom the setting releases have their replies by
// the time of the reset, so it can't undo them.
fn Kernel.pulse_event(edit self, id: ObjectId) -> Bool fails Status {
  proved require @is_sound()
  claim @is_sound() and @releases_properly(old self)
  claim @uses_host_for_the_released(old self)
  claim succeeds == (old self).is_event(id)
  claim if succeeds { @has_pulsed_event(old self, id, Int(result)) }
  claim if succeeds { @has_delivered_pulse(old self, id) }
  claim if fails status { status is :wrong_type and identical(self, old self) }

  claim if (old @states).get(id) is some(:event(:automatic, _)) { Host.wake.calls.size <= 1 }

  was_set = @set_event(id)
  _ = @states[id].change_event(false)
  was_set
}
