import sim

port type Received { bytes: List<u8> = [], is_receiving: Bool = false }

locked port Receiver = Received

pub fn Received.begin(edit self) {
  expect not @is_receiving
  @is_receiving = true
}

pub fn Received.end(edit self, piece: [u8]) {
  @bytes.extend(piece)
  @is_receiving = false
}

pub fn Received.all(self) -> List<u8> { @bytes }

const piece_count = 30

fn numbers_below(count: Size) -> List<u8> { List.filled_by(count, number => u8(number)) }

// Sends each piece's number. Some pieces take so long that the other workers have to wait.
fn send_numbers(max_workers: Size, unmakeable: Int? = none, unsendable: Int? = none) {
  make_and_send(
    piece_count,
    max_workers,
    (number, edit piece, edit _scratch) => {
      _ = tasks.sleep(if number % 13 == 2 { 1s } else { 1ms * (number % 3) })
      if unmakeable == number { fail io.error("input", :changed) }
      piece = [u8(number)]
    },
    piece => {
      Receiver.begin()
      _ = tasks.sleep(1ms)
      if unsendable == Int(piece[0]) { fail io.error("output", :full) }
      Receiver.end(piece)
    },
  )
}

test "workers that act at the same time send each piece once, in order" {
  max_workers = each(1, 2, 4)
  with Receiver = Received {} {
    simulate(() => send_numbers(max_workers))
    expect Receiver.all() == numbers_below(piece_count)
  }
}

test "nothing is sent after a piece that can't be made" {
  (max_workers, unmakeable) = (each(1, 4), each(0, 2, 9, piece_count - 1))
  with Receiver = Received {} {
    simulate(() => {
      expect send_numbers(max_workers, unmakeable) fails io.Error { reason: :changed, .. }
    })

    expect Receiver.all() == numbers_below(unmakeable)
  }
}

test "nothing is sent after a piece that can't be sent" {
  (max_workers, unsendable) = (each(1, 4), each(0, 2, 9, piece_count - 1))
  with Receiver = Received {} {
    simulate(() => {
      expect send_numbers(max_workers, none, unsendable) fails io.Error { reason: :full, .. }
    })

    expect Receiver.all() == numbers_below(unsendable)
  }
}
