// Lets work clean up after itself when the run is told to stop.
//
// Signals are only caught around such work. Anywhere else one ends the run at once, even in a long
// search or a blocked print, which would never notice a caught one.
import io
import sockets { Signals }
import system { FsError }
import tasks

// Cancels `work` at a signal, and once it has returned or failed, quietly ends the run by that
// signal. The work has to call `check` often, and mustn't wait for anything but the disk.
pub fn cancel_at_signal(work: fn() fails io.Error) fails io.Error {
  // With a time limit, a slow disk would get the run killed before it had cleaned up.
  (failure, received) = sockets.until_signal([:int, :term, :hup], forever, () => {
    work() catch e { return some(e) }

    none
  })

  if received is some(signal) {
    Signals.exit_with_signal(signal)
    tasks.quit(signal.exit_code())
  }

  if failure is some(e) { fail e }
}

// Fails if the work has been canceled.
pub fn check() fails FsError {
  if not tasks.yield_now() { fail FsError.canceled }
}
