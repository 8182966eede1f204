// Keeps the threads that write a large file in step with the disk.
//
// One of them syncs while the others write. But a signal can't interrupt a sync, so the writers
// mustn't get far ahead of a slow disk, or a run that's stopped would have to wait for it.

const min_pieces_per_sync = 8

// That's 50 MB, which an ordinary disk takes in half a second. Fewer would slow a fast disk down.
const max_pieces_per_sync = 96

// What a thread does next.
pub type Step = write | sync | wait

pub type Backlog {
  pieces: Int = 0,  // how many have been written since a sync last began
  is_syncing: Bool = false,
}

pub locked port Unsynced = Backlog { add_piece, next, end_sync }

pub fn Backlog.new() -> Backlog { Backlog {} }

pub fn Backlog.add_piece(edit self) { @pieces += 1 }

pub fn Backlog.next(edit self) -> Step {
  claim if result is :write { @pieces < max_pieces_per_sync }

  if @is_syncing {
    return if @pieces < max_pieces_per_sync { :write } else { :wait }
  }

  if @pieces < min_pieces_per_sync { return :write }

  @pieces = 0
  @is_syncing = true
  :sync
}

pub fn Backlog.end_sync(edit self) { @is_syncing = false }
