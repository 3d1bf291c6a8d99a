// Makes the pieces of an output on several cores, and sends them on in order.
//
// Each worker takes the next piece that nobody has begun. When it finishes one, it sends all that
// are ready, unless another worker is doing so. Unlike `cores.fold`, this reuses its buffers.

import cores
import io
import tasks

// The workers may get this many pieces ahead of one that's slow to be made or sent.
const spare_pieces = 8

const progress = tasks.Notify.new()

type Job = make(number: Size, buffer: List<u8>) | stop

port type Schedule {
  piece_count: Size,
  max_unsent: Size,
  begun: Size = 0,
  sent: Size = 0,
  is_sending: Bool = false,
  ready: Map<Int, List<u8>> = Map(),
  free_buffers: List<List<u8>> = [],
  failure: io.Error? = none,

  // Every piece that was ever finished, by its number, and those that were handed out to be sent.
  finished: ProofOnly<SpecMap<Int, List<u8>>> = proof_only(SpecMap<Int, List<u8>>()),
  handed_out: ProofOnly<List<List<u8>>> = proof_only([]),
}
  // However the workers' calls fall, the pieces are handed out as they were made, each once and in
  // order, and not until the one before has been sent.
  claim every number, piece in @handed_out { @finished.get(number) == piece }
  claim @handed_out.size == @sent + Int(@is_sending)
  // No other piece is lost, and none is left waiting when its turn has come.
  claim every number: Int {
    @ready.get(number) == if 0 <= number < @handed_out.size { none } else { @finished.get(number) }
  }
  claim @is_sending or not @ready.has(@sent)
  claim @handed_out.size <= @begun <= @piece_count and @begun - @sent <= @max_unsent
  claim every number, _ in @finished { 0 <= number < @begun }
  claim every method { @piece_count == old @piece_count }
  claim every method except [next_job] { @begun == old @begun }
  claim every method except [finish] { @finished == old @finished }
  claim every method except [finish, mark_sent] { @handed_out == old @handed_out }
  claim every method except [mark_sent] { @sent == old @sent }

locked port Pieces = Schedule

// Returns none if the worker has to wait for a piece to be sent.
pub fn Schedule.next_job(edit self) -> Job? {
  // Each number is given once, and no worker stops while there are more, unless one has failed.
  claim if result is some(:make(number, _)) {
    number == old @begun and @begun == number + 1
  } else {
    @begun == old @begun
  }

  claim (result is some(:stop)) == (old @begun == @piece_count or @failure is not none)

  if @begun == @piece_count or @failure is not none { return :stop }
  if @begun - @sent == @max_unsent { return none }

  @begun += 1
  :make(@begun - 1, @free_buffers.pop() else [])
}

// Returns a piece if it's the caller's turn to send one. The others then get none until it calls
// `mark_sent`.
pub fn Schedule.finish(edit self, number: Size, take piece: List<u8>) -> List<u8>? {
  require @sent + Int(@is_sending) <= number < @begun and not @ready.has(number)
  claim not (old @finished).has(number) and @finished == (old @finished).with_entry(number, piece)
  claim is_handed_out(result, old @handed_out, @handed_out)

  @finished = proof_only(@finished.with_entry(number, piece))
  if @is_sending or number != @sent {
    @ready.put(number, piece)
    return none
  }

  @is_sending = true
  @handed_out = proof_only(@handed_out + [piece])
  piece
}

// Takes back a piece that has been sent, and returns the next if it's ready, for the caller to send
// too.
pub fn Schedule.mark_sent(edit self, take piece: List<u8>) -> List<u8>? {
  require @is_sending
  claim @sent == old @sent + 1 and is_handed_out(result, old @handed_out, @handed_out)

  @sent += 1
  @free_buffers.push(piece)
  next = @ready.swap_remove(@sent)
  @is_sending = next is not none
  @handed_out = proof_only(if next is some(bytes) { @handed_out + [bytes] } else { @handed_out })
  progress.wake_all()
  next
}

spec fn is_handed_out(piece: List<u8>?, was: List<List<u8>>, now: List<List<u8>>) -> Bool {
  now == if piece is some(bytes) { was + [bytes] } else { was }
}

pub fn Schedule.give_up(edit self, take failure: io.Error) {
  if @failure is none { @failure = failure }
  progress.wake_all()
}

// Returns how many pieces were sent, or else fails as the first worker to give up did.
pub fn Schedule.conclude(self) -> Size fails io.Error {
  claim if @failure is none { succeeds and result == @sent } else { fails }

  if @failure is some(failure) { fail copy failure }
  @sent
}

// Calls `make(number, edit piece, edit scratch)` for each number below `piece_count`, and passes
// the pieces to `send` one at a time, in order. Both buffers arrive with whatever an earlier call
// left in them. After a failure no more pieces are begun, and this fails in the same way.
pub fn make_and_send(
  piece_count: Size,
  max_workers: Size,
  make: concurrent fn(Size, edit List<u8>, edit List<u8>) fails io.Error,
  send: concurrent fn([u8]) fails io.Error,
) {
  require 1 <= max_workers < 256
  claim if succeeds { last Schedule.conclude returned sent and sent == piece_count }

  workers = if piece_count <= 1 { 1 } else { min(min(piece_count, max_workers), cores.count()) }
  with Pieces = Schedule { piece_count, max_unsent: workers + spare_pieces } {
    if workers == 1 {
      work(make, send)
    } else {
      // The runtime starts writing a saved file to the disk early only from a core that has no
      // other task. The first core has main's, and every core has one if this closure can fail.
      // Either would leave the whole index for the final sync, which then takes a third as long as
      // the scan.
      cores.each(workers + 1, core => if core > 0 {
        work(make, send) catch failure { Pieces.give_up(failure) }
      })
    }

    if Pieces.conclude() != piece_count { panic("the workers stop early only after a failure") }
  }
}

fn work(
  make: fn(Size, edit List<u8>, edit List<u8>) fails io.Error,
  send: fn([u8]) fails io.Error,
) {
  // A worker hands in what it has just made, under the number that it was given.
  claim before Pieces.finish(number, piece) {
    last wait_for_job returned :make(given, _)
      and given == number
      and last make_piece(made_number, made, _, _) returned _
      and made_number == number
      and made == piece
  }

  claim before send_ready(first, _) { last Pieces.finish returned next and next == first }
  claim if succeeds { Pieces.finish.calls.size == send_ready.calls.size }
  claim if succeeds { last wait_for_job returned :stop }

  var scratch = List<u8>()
  loop {
    :make(number, buffer) = take wait_for_job() else return
    var piece = buffer
    make_piece(number, edit piece, edit scratch, make)
    send_ready(Pieces.finish(number, piece), send)
  }
}

fn wait_for_job() -> Job {
  claim any Pieces.next_job returned job { job == result }

  :ok(job) =
    take progress.wait_for_item(() => Pieces.next_job()) else panic("nothing cancels a worker")
  job
}

fn send_ready(take first: List<u8>?, send: fn([u8]) fails io.Error) {
  // It sends just what the schedule last handed it, once, and only then says that it has.
  claim before send_piece(piece, _) {
    send_piece.calls.size == Pieces.mark_sent.calls.size
      and if Pieces.mark_sent called {
        last Pieces.mark_sent returned next and next == piece
      } else {
        first == piece
      }
  }

  claim before Pieces.mark_sent(_) {
    send_piece.calls.size == Pieces.mark_sent.calls.size + 1 and send_piece never failed
  }

  claim if succeeds { first is none or last Pieces.mark_sent returned none }

  var next = first
  while take next is some(piece) {
    send_piece(piece, send)
    next = Pieces.mark_sent(piece)
  }
}

// A claim can't name the calls of a parameter, so `make` and `send` are only called through these.
fn make_piece(
  number: Size,
  edit piece: List<u8>,
  edit scratch: List<u8>,
  make: fn(Size, edit List<u8>, edit List<u8>) fails io.Error,
) {
  make(number, edit piece, edit scratch)
}

fn send_piece(piece: [u8], send: fn([u8]) fails io.Error) { send(piece) }
