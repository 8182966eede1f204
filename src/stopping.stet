// Lets work clean up after itself when the run is told to stop.
//
// Signals are only caught around such work. Anywhere else one ends the run at once, even in a long
// search or a blocked print, which would never notice a caught one.
import io
import sockets { Signals }
import system { FsError }
import tasks
import unix { Process, ProcessControl, SignalKind }

// Cancels `work` at a signal, and once it has returned or failed, quietly ends the run by that
// signal. The work has to call `check` often, and mustn't wait for anything but the disk.
pub fn cancel_at_signal(work: fn() fails io.Error) fails io.Error {
  // With a time limit, a slow disk would get the run killed before it had cleaned up.
  (failure, received) = sockets.until_signal([:int, :term, :hup, :quit, :xcpu], forever, () => {
    work() catch e { return some(e) }

    none
  })

  if received is some(signal) { end_by(signal) }
  if failure is some(e) { fail e }
}

fn end_by(signal: SignalKind) -> never {
  // With SIGXCPU, `exit_with_signal` sometimes just exits with 152. Now that the signal isn't
  // caught, sending it again ends the run during this wait.
  if signal is :xcpu and ProcessControl.signal(Process.pid(), signal) is :done {
    _ = tasks.sleep(1s)
  }

  Signals.exit_with_signal(signal)
  tasks.quit(signal.exit_code())
}

// Fails if the work has been canceled.
pub fn check() fails FsError {
  if not tasks.yield_now() { fail FsError.canceled }
}
