import crc
import ../simulator { Fault, Flaws, Simulator }

fn drain<B: Board>(edit reader: Reader, edit board: B) -> List<Entry> {
  var entries = List<Entry>()
  while reader.next(edit board) is some(entry) { entries.push(entry) }
  entries
}

fn causes(entries: [Entry]) -> List<Cause> {
  entries.filter_map(entry => if entry is :gap(gap) { gap.cause } else { none })
}

// A chip on an instant bus, so that the tests can count ticks.
fn started() -> (Reader, Simulator) {
  var board = Simulator()
  board.micros_per_byte = 0
  reader = Reader.start(edit board, Rates { acceleration: :hz200, rotation: :hz400 })
  (reader, board)
}

test "the two kinds of sample come at their own rates, over several bursts" {
  var (reader, board) = started()
  board.advance(500_000)
  entries = drain(edit reader, edit board)
  expect entries.size == 300
  expect entries.count(entry => entry is :reading(Reading { kind: :rotation, .. })) == 200
  expect entries[0] == :reading(Reading { kind: :acceleration, time: 625, counts: [0, 0, 4096] })
  expect entries[1] == :reading(Reading { kind: :rotation, time: 2500, counts: [0, 0, 0] })
  expect drain(edit reader, edit board).is_empty()
}

test "a queue that's exactly full has no gap" {
  var (reader, board) = started()
  board.advance(1364 * 625)
  entries = drain(edit reader, edit board)
  expect entries.size == 512 and causes(entries).is_empty()
}

test "an overflow is a gap that counts what was lost" {
  var (reader, board) = started()
  board.advance(1369 * 625)
  entries = drain(edit reader, edit board)
  cause = Cause.overflow(Lost { accelerations: 1, rotations: 1 })
  expect entries.size == 513
  expect entries[0] == :gap(Gap { since: 0, time: 7 * 625, cause })
}

test "a failed or damaged burst is a failure, and then a gap" {
  var (reader, board) = started()
  board.advance(80 * 4 * 625)
  for _ in 0..30 { _ = reader.next(edit board) }
  (fault, error) = each((Fault.unacknowledged, ReadError.no_answer), (:flipped_bit(99), :damaged))
  board.next_fault = fault
  _ = reader.next(edit board) catch e {
    expect e == error
    entries = drain(edit reader, edit board)
    expect causes(entries) == [:bus_error(Lost { accelerations: 10, rotations: 20 })]
    expect entries.size == 61
    return
  }

  panic("the read should have failed")
}

test "a bus error that comes after an overflow isn't called one" {
  var (reader, board) = started()
  board.advance(1369 * 625)
  expect causes(drain(edit reader, edit board)) is [:overflow(_)]
  board.advance(80 * 4 * 625)
  for _ in 0..30 { _ = reader.next(edit board) }
  board.next_fault = :unacknowledged
  expect reader.next(edit board) fails :no_answer
  expect causes(drain(edit reader, edit board))
    == [:bus_error(Lost { accelerations: 10, rotations: 20 })]
}

test "a chip that loses power is started again, after a gap" {
  var (reader, board) = started()
  board.advance(2500)
  _ = drain(edit reader, edit board)
  board.brown_out()
  board.advance(50_000)
  expect drain(edit reader, edit board)
    == [:gap(Gap { since: 2500, time: 52_500, cause: :restart })]
  board.advance(625)
  expect drain(edit reader, edit board)
    == [:reading(Reading { kind: :acceleration, time: 53_125, counts: [0, 0, 4096] })]
}

test "a restart that isn't acknowledged is made again" {
  var (reader, board) = started()
  board.brown_out()
  _ = reader.fetch(edit board, 0)
  board.next_fault = :unacknowledged
  expect reader.next(edit board) fails :no_answer
  board.advance(10_000)
  expect causes(drain(edit reader, edit board)) == [:restart]
}

test "a restart ends the pass that it interrupts" {
  var (reader, board) = started()
  board.advance(500_000)
  for _ in 0..30 { _ = reader.next(edit board) }
  board.brown_out()
  expect reader.next(edit board) is some(:gap(Gap { cause: :restart, .. }))
  board.advance(10_000)
  expect reader.next(edit board) is none
  expect drain(edit reader, edit board).size == 6
}

fn backlog_size(entries: [Entry]) -> Int {
  entries.count(entry => entry is :reading(Reading { is_backlog: true, .. }))
}

test "the backlog is what was taken before the first burst after its mark" {
  var (reader, board) = started()
  board.advance(80 * 625)
  already_read = each(0, 10, 30)
  for _ in 0..already_read { _ = reader.next(edit board) }
  board.advance(8 * 625)
  reader.mark_backlog()
  board.advance(8 * 625)
  expect backlog_size(drain(edit reader, edit board) + drain(edit reader, edit board))
    == 36 - already_read
  board.advance(625)
  expect drain(edit reader, edit board) is [:reading(Reading { is_backlog: false, .. })]
}

test "a restart leaves no backlog" {
  var (reader, board) = started()
  board.advance(500_000)
  reader.mark_backlog()
  if each(false, true) { _ = drain(edit reader, edit board) }
  board.brown_out()
  expect causes(drain(edit reader, edit board)) == [:restart]
  board.advance(625)
  expect drain(edit reader, edit board) is [:reading(Reading { is_backlog: false, .. })]
}

test "a sample isn't stamped late because its transfer was slow" {
  var (reader, board) = started()
  board.advance(100_000)
  _ = reader.fetch(edit board, 0)
  board.micros_per_byte = 1000
  _ = reader.fetch(edit board, 30)
  expect reader.next(edit board) is some(entry) and entry.time() == 625
}

test "a pass ends even if the bus is slower than the chip" {
  var (reader, board) = started()
  board.micros_per_byte = 1000
  board.advance(2_000_000)
  entries = drain(edit reader, edit board)
  expect entries.count(entry => entry is :reading(_)) == 512
}

// A board that sends the same burst each time, with a valid checksum.
type Canned {
  identity: u8 = 0x6d,
  records: List<u8> = [],
  has_overflowed: Bool = false,
  ignores_writes: Bool = false,
}

Canned is Board {
  fn read(edit self, register: u8, edit bytes: [u8]) -> Bool {
    bytes.fill(@identity)
    if register == 0 { return true }
    flag: u8 = if @has_overflowed { 0x80 } else { 0 }
    body = concat([[100, 0, 0, 0, 0, 0x92, u8(@records.size / 8), flag], @records])
    end = bytes.size - 4
    bytes[..end].copy_from(body[..end])
    bytes.store_le32(end, crc.crc32(0, bytes[..end]))
    true
  }

  fn write(edit self, _register: u8, _value: u8) -> Bool { not @ignores_writes }
  fn now(edit self) -> Micros { 1000 }
}

test "a missing chip and another chip are refused" {
  var unplugged = Simulator(), other = Canned { identity: 0x68 }
  unplugged.next_fault = :unplugged
  expect Reader.start(edit unplugged, Rates {}) fails :no_answer
  expect Reader.start(edit other, Rates {}) fails :wrong_chip(0x68)
}

test "a record that's repeated, off the schedule or untagged is refused, and the next is read" {
  bad: [u8; 2] = each([1, 0x40], [3, 0x80], [4, 0x40], [4, 0xc0])
  values = [u8(0); 6]
  var board = Canned { records: concat([[1, 0x40], values, bad, values, [4, 0x80], values]) }
  var reader = Reader.start(edit board, Rates {})
  expect reader.next(edit board) is some(:reading(Reading { kind: :acceleration, .. }))
  expect reader.next(edit board) fails :damaged
  expect reader.next(edit board) is some(:reading(Reading { kind: :rotation, .. }))
}

test "an overflow only explains the gap before a burst, and not a bad record in it" {
  values = [u8(0); 6]
  records = concat([[4, 0x80], values, [8, 0xc0], values, [9, 0x40], values])
  var board = Canned { records, has_overflowed: true }
  var reader = Reader.start(edit board, Rates {})
  expect reader.next(edit board) is some(:gap(Gap { cause: :overflow(_), .. }))
  expect reader.next(edit board) is some(:reading(_))
  expect reader.next(edit board) fails :damaged
  expect causes(drain(edit reader, edit board))
    == [:bus_error(Lost { accelerations: 0, rotations: 1 })]
}

test "a chip that ignores its settings gives one gap in each pass" {
  var board = Canned {}
  var reader = Reader.start(edit board, Rates { rotation: :hz50 })
  for _ in 0..3 { expect causes(drain(edit reader, edit board)) == [:restart] }
}

test "a start is refused if the chip doesn't take its settings" {
  var deaf = Canned { ignores_writes: true }
  expect Reader.start(edit deaf, Rates {}) fails :no_answer
}
