// Makes the pieces of an output on several cores, and sends them on in order.
//
// Each worker takes the next piece that nobody has begun. When it finishes one, it sends all that
// are ready, unless another worker is doing so. Unlike `cores.fold`, this reuses its buffers.

import cores
import io
import tasks

// The workers may get this many pieces ahead of one that's slow to be made or sent.
const spare_pieces = 8

const progress = tasks.Notify.new()

type Job = make(number: Size, buffer: List<u8>) | stop

port type Schedule {
  piece_count: Size,
  max_unsent: Size,
  begun: Size = 0,
  sent: Size = 0,
  ready: Map<Int, List<u8>> = Map(),
  free_buffers: List<List<u8>> = [],
  failure: io.Error? = none,
}

locked port Pieces = Schedule

// Returns none if the worker has to wait for a piece to be sent.
pub fn Schedule.next_job(edit self) -> Job? {
  if @begun == @piece_count or @failure is not none { return :stop }
  if @begun - @sent == @max_unsent { return none }

  @begun += 1
  :make(@begun - 1, @free_buffers.pop() else [])
}

pub fn Schedule.finish(edit self, number: Size, take piece: List<u8>) { @ready.put(number, piece) }

// Once a worker has a piece to send, the others get none until it calls `mark_sent`.
pub fn Schedule.next_to_send(edit self) -> List<u8>? { @ready.swap_remove(@sent) }

pub fn Schedule.mark_sent(edit self, take piece: List<u8>) {
  @sent += 1
  @free_buffers.push(piece)
  progress.wake_all()
}

pub fn Schedule.give_up(edit self, take failure: io.Error) {
  if @failure is none { @failure = failure }
  progress.wake_all()
}

pub fn Schedule.first_failure(self) -> io.Error? { @failure }

// Calls `make(number, edit piece, edit scratch)` for each number below `piece_count`, and passes
// the pieces to `send` one at a time, in order. Both buffers arrive with whatever an earlier call
// left in them. After a failure no more pieces are begun, and this fails in the same way.
pub fn make_and_send(
  piece_count: Size,
  max_workers: Size,
  make: concurrent fn(Size, edit List<u8>, edit List<u8>) fails io.Error,
  send: concurrent fn([u8]) fails io.Error,
) {
  require 1 <= max_workers < 256

  workers = if piece_count <= 1 { 1 } else { min(min(piece_count, max_workers), cores.count()) }
  with Pieces = Schedule { piece_count, max_unsent: workers + spare_pieces } {
    if workers == 1 { return work(make, send) }

    // The runtime starts writing a saved file to the disk early only from a core that has no other
    // task. The first core has main's, and every core has one if this closure can fail. Either
    // would leave the whole index for the final sync, which then takes a third as long as the scan.
    cores.each(workers + 1, core => if core > 0 {
      work(make, send) catch failure { Pieces.give_up(failure) }
    })

    if Pieces.first_failure() is some(failure) { fail failure }
  }
}

fn work(
  make: fn(Size, edit List<u8>, edit List<u8>) fails io.Error,
  send: fn([u8]) fails io.Error,
) {
  var scratch = List<u8>()
  loop {
    :ok(job) =
      take progress.wait_for_item(() => Pieces.next_job()) else panic("nothing cancels a worker")
    :make(number, buffer) = take job else return
    var piece = buffer
    make(number, edit piece, edit scratch)
    Pieces.finish(number, piece)
    while take Pieces.next_to_send() is some(next) {
      send(next)
      Pieces.mark_sent(next)
    }
  }
}
