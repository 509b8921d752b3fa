// The whole reply that the guest gets, for each error number at each place where the host can fail.

import ../guest { Status }
import ../host { Errno }
import ../packets { create_event, open_stream, read_stream, wait_any, write_stream }
import ../simulator { Simulator }
import ./helpers { make, open_channel, replies, reply }

// This is the table in README.md. A sleep or an open that fails with 11 is "any other".
table status_for(number: u16) -> Status {
  1        => :access_denied
  2        => :not_found
  5        => :device_error
  12 or 24 => :no_resources
  32       => :broken_stream
  else     => :general_failure
}

// Every small number, since hosts use those, and a few that are far from them.
const numbers: List<u16> = List.filled_by(150, number => u16(number)) + [255, 256, 257, 65535]

test "a call that the host refuses gets the translated status, and the value 0" {
  var sim = Simulator { memory: List.filled(10, 0) }
  sim.layer.set_tracing(each(false, true))
  (ann, stream) = open_channel(edit sim, capacity: 4)
  event = make(edit sim, ann, create_event(:automatic))
  for number in numbers {
    var calls: List<List<u8>> = [open_stream(7, :read_only), wait_any([event])]
    if number != 11 {
      calls.append([read_stream(stream, 0, 10), write_stream(stream, 0, 10)])
    }

    for packet in calls {
      sim.host.fail_next(Errno(number))
      expect sim.call(ann, packet) == reply(status_for(number), 0)
    }
  }
}

test "a blocked call that the host refuses gets that status, and the count of what it wrote" {
  var sim = Simulator { memory: List.filled(10, 0) }
  sim.layer.set_tracing(each(false, true))
  (ann, stream) = open_channel(edit sim, capacity: 4)
  event = make(edit sim, ann, create_event(:automatic))
  for number in numbers.filter(number => number != 11) {
    blockers = [
      (wait_any([event]), 0),
      (read_stream(stream, 0, 1), 0),
      (write_stream(stream, 0, 9), 4),
    ]
    for (packet, written) in blockers {
      expect sim.call(ann, packet) == :blocked
      sim.host.fail_next(Errno(number))
      sim.host.interrupt(ann)
      expect replies(edit sim) == [(ann, reply(status_for(number), u64(written)))]
    }

    expect sim.call(ann, read_stream(stream, 0, 10)) == reply(:ok, 4)
  }
}
