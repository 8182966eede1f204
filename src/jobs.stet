// Shares out a file's bytes among the threads that write it, and adds up what they report.
import ./contents { Contents }

pub type Job = write(start: Int, end: Int) | stop

// `given` is how many bytes have been given out.
pub type JobQueue {
  given: Int = 0,
  written: Int = 0,
  sum: u32 = 0,
  stretches: ProofOnly<List<(Int, Int)>> = proof_only([]),  // those that have been given out
}
  // Each byte before `given` is in exactly one job, and no other byte is in any.
  claim @given >= 0 and every at: Int {
    @stretches.count(((start, end)) => start <= at < end) == Int(0 <= at < @given)
  }
  claim every method except [next] { @stretches == old @stretches }

pub locked port Jobs = JobQueue { next, end_write, written_size, checksum }

pub fn JobQueue.new() -> JobQueue { JobQueue {} }

pub fn JobQueue.next(edit self, file: Contents, piece_size: Size) -> Job {
  claim @stretches
    == if result is :write(start, end) { old @stretches + [(start, end)] } else { old @stretches }

  // It says to stop exactly when the whole body has been given out, and no job is empty or goes
  // past it.
  claim (result is :stop) == (old @given >= file.body_size())
  claim if result is :write(start, end) { start < end <= file.body_size() }

  if @given >= file.body_size() { return :stop }

  start = @given
  @given = file.next_break((start + 1).round_up(piece_size))
  @stretches = proof_only(@stretches + [(start, @given)])
  :write(start, @given)
}

pub fn JobQueue.end_write(edit self, size: Int, share: u32) {
  @written += size
  @sum ^= share
}

pub fn JobQueue.written_size(self) -> Int { @written }
pub fn JobQueue.checksum(self) -> u32 { @sum }
