fn status_of(number: u16) -> Status { Errno(number).status() }

test status_of {
  0     => :general_failure
  1     => :access_denied
  2     => :not_found
  5     => :device_error
  12    => :no_resources
  24    => :no_resources
  32    => :broken_stream
  65535 => :general_failure
}
