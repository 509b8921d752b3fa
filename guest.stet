// What a guest task sees: handles, status codes and replies.

pub module

// Names an event, a lock, a semaphore, a task or a stream. No handle is 0 or a task's id, and none
// is ever issued twice.
pub type Handle = distinct u64

// How a call ended. The top bit of `code` marks an error. Apart from `ok`, every code is far from
// the host's small error numbers, so that one can't be taken for the other.
pub table Status  | code: u32 {
  ok              | 0x0000_0000
  abandoned       | 0x4000_0001
  timed_out       | 0x4000_0002
  end_of_stream   | 0x4000_0003
  still_running   | 0x4000_0004
  stopped         | 0x4000_0005
  unknown_call    | 0x8001_0001
  bad_packet      | 0x8001_0002
  bad_argument    | 0x8001_0003
  bad_address     | 0x8001_0004
  bad_handle      | 0x8002_0001
  wrong_type      | 0x8002_0002
  not_owner       | 0x8002_0003
  limit_exceeded  | 0x8002_0004
  not_found       | 0x8003_0001
  access_denied   | 0x8003_0002
  no_resources    | 0x8003_0003
  broken_stream   | 0x8003_0004
  device_error    | 0x8003_0005
  general_failure | 0x8003_0006
}

claim every status: Status { status is :ok or 0xffff < status.code < (1 << 32) - 0xffff }

pub fn Status.is_error(self) -> Bool { @code >= 0x8000_0000 }

// What a call leaves in the guest's two result registers, which get `status.code` and `value`. The
// value is 0 unless the call says otherwise.
pub data Reply { status: Status = :ok, value: u64 = 0 }

// Returns the new handle in the reply to a call that makes one, or none if that call failed.
pub fn Reply.handle(self) -> Handle? {
  if @status is :ok { Handle(@value) } else { none }
}

// What became of a task's call.
pub type Outcome =
  | done(Reply)
  | blocked  // The task is asleep on the host, and gets its reply when it's resumed.
  | ended    // The task is gone, and gets no reply.
