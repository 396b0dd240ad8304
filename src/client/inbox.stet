import net
import tasks

pub type Failure = denied | no_answer | report_kept_changing | socket_failed

pub Failure is Shown {
  fn text(self) -> LogLine {
    match self {
      :denied => "the relay doesn't accept this token"
      :no_answer => "the relay didn't answer"
      :report_kept_changing => "the report kept changing while it was being read"
      :socket_failed => "the socket failed"
    }
  }
}

// Returns the relay's next message, or none once `end` has passed.
pub fn receive(socket: net.Socket, end: MonotonicTime) -> Text? fails Failure {
  while Clock.monotonic() < end {
    var bytes = List<u8>()
    match tasks.limit_waits(end - Clock.monotonic(), () => Udp.receive(socket, edit bytes, 1200)) {
      :ok(_, _) => return if bytes == "denied\n" { fail :denied } else { bytes.utf8_lossy() }
      :refused => {}  // The relay may be restarting.
      :timed_out | :canceled => break
      :closed | :malformed => fail :socket_failed
    }
  }

  none
}
