// Shares out the memory for long lines on their way through the gate. Once three quarters of all
// memory is in use, the runtime stops whichever task next needs much, which is usually a worker's.
import runtime
import tasks
import server/config
import ./protocol
import ./relay

// A pool may hold one part in `parts` of the memory. It also has to leave enough to copy the
// longest reply, and `spare` bytes more for the pools below it, or replies could wait for each
// other forever.
pub table Pool     | parts: Int | spare: Size {
  unadmitted_lines | 32         | 2 << 20
  requests         | 8          | 1 << 20
  replies          | 4          | 0
}

const per_shopper = 12 << 10  // about what a quiet connection takes
const kept_for_replies = 3 << 20
const min_kept_from_line = 8 << 20

// Nobody is woken when memory outside the pools is freed.
const recheck_interval = 100ms

const reply_room_freed = tasks.Notify.new()

pub shared port Memory = Ledger { held_by, add }

pub type Ledger { held: List<Int> = Pool.all.map(_ => 0) }

pub fn new() -> Ledger { Ledger {} }

pub fn Ledger.held_by(self, pool: Pool) -> Int { @held[Int(pool)] }

pub fn Ledger.add(edit self, pool: Pool, bytes: Int) { @held[Int(pool)] += bytes }

// These bytes count against their pool until this is dropped.
pub unique type Room { pool: Pool, bytes: Size } cleanup release(pool, bytes)

// Counts bytes that are already in memory, whether or not they fit.
pub fn occupy(pool: Pool, bytes: Size) -> Room {
  hold(pool, bytes)
  Room { pool, bytes }
}

pub fn reserve(pool: Pool, bytes: Size) -> Room? {
  total = Memory.held_by(pool) + bytes

  // What's in use may not show any of the pool yet, and allocating adds up to a quarter.
  needed = total + total / 4 + pool.spare + headroom_to_copy(protocol.max_reply_size)
  if total > pool.capacity() or needed > headroom() { return none }
  occupy(pool, bytes)
}

// These two are for bytes in shared state, which can't own a Room.
pub fn hold(pool: Pool, bytes: Size) { Memory.add(pool, bytes) }

pub fn release(pool: Pool, bytes: Size) {
  had_room = has_room_for_replies()
  Memory.add(pool, -bytes)
  if pool is :replies { reply_room_freed.wake_all() }
  if not had_room and has_room_for_replies() { relay.request_queued.wake_all() }
}

fn Pool.capacity(self) -> Int { limit() / @parts }

// A simulated gate has no limit.
fn limit() -> Int { runtime.read(:memory_limit) else Size.largest() }

fn headroom() -> Int {
  // A simulated shortage only shows in the second.
  in_use = max(runtime.read(:memory) else 0, runtime.read(:memory_long_lived) else 0)
  limit() / 4 * 3 - in_use
}

// The runtime counts both what a task holds and what it asks for twice. And a rush of connections
// can take megabytes before the next sample shows it.
fn headroom_to_copy(size: Size) -> Int { attainable(size * 5 + min(limit() / 16, 16 << 20)) }

// A very small gate would wait forever for more than this.
fn attainable(margin: Int) -> Int { min(margin, limit() / 8) }

// The line stops growing short of the library's limit, to leave enough for every connection, for
// replies and for the store's own buffers.
pub fn has_enough_for_newcomer(unused_connections: Int) -> Bool {
  kept = unused_connections * per_shopper + kept_for_replies
  config.has_memory_for_growth(max(kept, min_kept_from_line))
}

// Whether the longest reply would have to wait to be copied.
pub fn is_short() -> Bool { headroom() < headroom_to_copy(protocol.max_reply_size) }

// Whether a worker should be given another request. A quarter of the pool is kept for the replies
// that are already on their way.
pub fn has_room_for_replies() -> Bool { Memory.held_by(:replies) < Pool.replies.capacity() / 4 * 3 }

// Waits until it's safe to go on with a long reply, of which `size` bytes have been read, and fills
// `room` with enough for the longest. Returns false if the task is canceled first.
pub fn wait_to_read_reply(edit room: Room?, size: Size) -> Bool {
  longest = protocol.max_reply_size
  loop {
    if room is none {
      // One may always start, since it may fit where the longest never would.
      is_first = Memory.held_by(:replies) < longest
      room = if is_first { occupy(:replies, longest) } else { reserve(:replies, longest) }
    }

    if room is not none and headroom() >= headroom_to_copy(size) { return true }
    if reply_room_freed.wait(recheck_interval) is :canceled { return false }
  }
}
