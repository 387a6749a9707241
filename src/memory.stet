// The gate's whole budget for memory. Once three quarters of it is in use, the runtime stops
// whichever task next needs much, which is usually a worker's. So the line stops growing before
// then, and long lines of text on their way through the gate need a reservation in a pool.
import runtime
import tasks
import server/config
import ./protocol

// ## Pools

// A pool may hold one part in `parts` of the memory. It also has to leave enough to copy the
// longest reply, and `spare` bytes more for the pools below it, or replies could wait for each
// other forever.
pub table Pool     | parts: Int | spare: Size {
  unadmitted_lines | 32         | 2 << 20
  requests         | 8          | 1 << 20
  replies          | 4          | 0
}

pub shared port Memory = Ledger { held_by, add, workers_news }

pub type Ledger { held: List<Int> = Pool.all.map(_ => 0), news: tasks.Notify }

// `workers_news` is woken when `has_enough_for_reply` becomes true.
pub fn new(workers_news: tasks.Notify) -> Ledger { Ledger { news: workers_news } }

pub fn Ledger.held_by(self, pool: Pool) -> Int { @held[Int(pool)] }

pub fn Ledger.add(edit self, pool: Pool, bytes: Int) { @held[Int(pool)] += bytes }

pub fn Ledger.workers_news(self) -> tasks.Notify { @news }

// These bytes count against their pool until this is dropped.
pub unique type Reservation { pool: Pool, bytes: Size } cleanup release(pool, bytes)

// Counts the bytes, whether or not they fit.
fn reserve(pool: Pool, bytes: Size) -> Reservation {
  Memory.add(pool, bytes)
  Reservation { pool, bytes }
}

fn release(pool: Pool, bytes: Size) {
  had_enough = has_enough_for_reply()
  Memory.add(pool, -bytes)
  if pool is :replies { reply_released.wake_all() }
  if not had_enough and has_enough_for_reply() { Memory.workers_news().wake_all() }
}

fn Pool.fits(self, bytes: Size) -> Bool {
  total = Memory.held_by(self) + bytes

  // What's in use may not show any of the pool yet, and allocating adds up to a quarter.
  needed = total + total / 4 + @spare + headroom_to_copy(protocol.max_reply_size)
  total <= @capacity() and needed <= headroom()
}

fn Pool.capacity(self) -> Int { limit() / @parts }

// A simulated gate has no limit.
fn limit() -> Int { runtime.read(:memory_limit) else Size.largest() }

fn headroom() -> Int {
  // A simulated shortage only shows in the second.
  in_use = max(runtime.read(:memory) else 0, runtime.read(:memory_long_lived) else 0)
  limit() / 4 * 3 - in_use
}

// The runtime counts both what a task holds and what it asks for twice. And a rush of connections
// can take megabytes before the next sample shows it.
fn headroom_to_copy(size: Size) -> Int { attainable(size * 5 + min(limit() / 16, 16 << 20)) }

// A very small gate would wait forever for more than this.
fn attainable(margin: Int) -> Int { min(margin, limit() / 8) }

// ## Connections and places in line

pub const per_worker = protocol.max_reply_size
const per_shopper = 12 << 10  // about what a quiet connection takes
const kept_for_replies = 3 << 20
const min_kept_from_line = 8 << 20

// The line stops growing short of the library's limit, to leave enough for every connection, for
// replies and for the store's own buffers.
pub fn has_enough_for_newcomer(unused_connections: Int) -> Bool {
  kept = unused_connections * per_shopper + kept_for_replies
  config.has_memory_for_growth(max(kept, min_kept_from_line))
}

// ## Shoppers' commands

// A command of up to this size needs no reservation.
pub const max_small_command_size = 1 << 10

pub fn reserve_for_command(pool: Pool, size: Size) -> Reservation? {
  bytes = size * 2  // A request is copied into the queue.
  if pool.fits(bytes) { reserve(pool, bytes) } else { none }
}

// ## Replies
//
// A reply is counted by one reservation, which goes wherever the reply does:
// 1. The worker's task gets it from `begin_reply`, and grows it by `wait_to_read` if need be.
// 2. That task leaves the reply in the relay, and the reservation beside it, by `hand_over`.
// 3. The shopper's task collects both, by `accept`, and drops the reservation once it has written
//    the reply.

// A reply of up to this size never waits for memory.
pub const max_small_reply_size = 16 << 10

const reply_released = tasks.Notify.new()

// Nobody is woken when memory outside the pools is freed.
const recheck_interval = 100ms

// Whether the longest reply would have to wait to be copied.
pub fn is_short() -> Bool { headroom() < headroom_to_copy(protocol.max_reply_size) }

// Whether a worker should be given another request. A quarter of the pool is kept for the replies
// that are already on their way.
pub fn has_enough_for_reply() -> Bool { Memory.held_by(:replies) < Pool.replies.capacity() / 4 * 3 }

pub fn begin_reply() -> Reservation { Reservation { pool: :replies, bytes: 0 } }

// Waits until it's safe to go on with a long reply, of which `size` bytes have been read, and grows
// to hold the longest. Returns false if the task is canceled first.
pub fn Reservation.wait_to_read(edit self, size: Size) -> Bool {
  longest = protocol.max_reply_size
  loop {
    if @bytes < longest {
      // One may always start, since it may fit where the longest never would.
      is_first = Memory.held_by(:replies) < longest
      if is_first or Pool.replies.fits(longest) { self = reserve(:replies, longest) }
    }

    if @bytes == longest and headroom() >= headroom_to_copy(size) { return true }
    if reply_released.wait(recheck_interval) is :canceled { return false }
  }
}

// A reply's reservation while it's between tasks, in shared state that can't own a value with a
// cleanup. Its bytes still count, so it has to be accepted exactly once.
pub type Handover { bytes: Size }

// Changes the reservation to the `size` of the whole reply, and offers it to `keep`. If that
// returns false, it's released.
pub fn Reservation.hand_over(take self, size: Size, keep: fn(Handover) -> Bool) {
  self = reserve(:replies, size)
  if keep(Handover { bytes: size }) { @cancel_cleanup() }
}

pub fn Handover.accept(self) -> Reservation { Reservation { pool: :replies, bytes: @bytes } }
