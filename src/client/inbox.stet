import net
import tasks

pub type Failure = denied | no_answer | report_kept_changing | socket_failed | unknown_station

pub Failure is Shown {
  fn text(self) -> LogLine {
    match self {
      :denied => "the relay doesn't accept this token"
      :no_answer => "the relay didn't answer"
      :report_kept_changing => "the report kept changing while it was being read"
      :socket_failed => "the socket failed"
      :unknown_station => "unknown name: the relay has no such station"
    }
  }
}

// Returns the relay's next message, or none once `end` has passed.
pub fn receive(socket: net.Socket, end: MonotonicTime) -> Text? fails Failure {
  while Clock.monotonic() < end {
    var bytes = List<u8>()
    match tasks.limit_waits(end - Clock.monotonic(), () => Udp.receive(socket, edit bytes, 1200)) {
      :ok(_, _) => return if bytes == "denied\n" { fail :denied } else { bytes.utf8_lossy() }
      :refused => {}  // The relay may be restarting.
      :timed_out | :canceled => break
      :closed | :malformed => fail :socket_failed
    }
  }

  none
}

// How many times a request is sent, and how long each one waits for the reply.
pub data Patience { sends: Int = 5, wait: Duration = 1s }

// Sends a request until a message comes that `as_reply` accepts.
pub fn ask<T: Owned>(
  socket: net.Socket,
  request: Str,
  patience: Patience = Patience {},
  as_reply: fn(Str) -> T?,
) -> T fails Failure {
  for _ in 0..patience.sends {
    _ = Udp.write(socket, request)
    end = Clock.monotonic() + patience.wait
    while receive(socket, end) is some(message) {
      if as_reply(message) is some(reply) { return reply }
    }
  }

  fail :no_answer
}
