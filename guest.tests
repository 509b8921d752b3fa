test "each status has a code of its own" {
  expect Set.of(Status.all.map(status => status.code)).size == Status.all.size
}

test "a timeout, an abandoned lock and the end of a stream aren't errors" {
  others = Status.all.filter(status => not status.is_error())
  expect others == [:ok, :abandoned, :timed_out, :end_of_stream]
}

expect Reply { value: 7 }.handle() == Handle(7)
expect Reply { status: :no_resources }.handle() is none
