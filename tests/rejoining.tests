// Gives a receiver pieces that were cut by the plain version.

import changedbytes { Receiver, Stream }
import crc
import leb128
import sim
import ./plain { disturbed, noise, plain_acknowledgment, plain_changes, plain_pieces, plain_update }

const stream = Stream { id: 7 }

fn state_number(n: Int) -> List<u8> { disturbed(noise(200, 0), 30, n) }

// An age of 0 makes a full snapshot.
fn update_to(n: Int, age: Int = 0) -> List<u8> {
  state = state_number(n)
  body = if age == 0 { copy state } else { plain_changes(state_number(n - age), state) }
  plain_update(7, n, age, state, body)
}

// Every piece but the last has to be incomplete, and this returns that one.
fn all_but_last(edit receiver: Receiver, pieces: [List<u8>]) -> List<u8> {
  for piece in pieces[..pieces.size - 1] { expect receiver.receive(piece) == :incomplete }
  pieces[pieces.size - 1]
}

test "pieces are joined in any order, and repeats change nothing" (order: List<u8>) {
  var receiver = Receiver.with_limit(stream, 64), seen = Set<Int>()
  pieces = plain_pieces(update_to(1), 64)
  for index in order.map(n => Int(n) % pieces.size) + List.filled_by(pieces.size, i => i) {
    was_whole = seen.size == pieces.size
    seen.add(index)
    is_whole = seen.size == pieces.size
    expect receiver.receive(pieces[index])
      == if was_whole { :stale } else if is_whole { :applied } else { :incomplete }
    expect (receiver.sequence is not none) == is_whole
    expect if is_whole { receiver.state() == state_number(1)[..] } else { receiver.state() is none }
  }
}

test "the last piece gets the answer that the whole update would" {
  var receiver = Receiver.with_limit(stream, 64)
  receiver.receive(update_to(1))

  changes = plain_changes(state_number(1), state_number(2))
  wrong = plain_pieces(plain_update(7, 2, 1, state_number(3), changes), 64)
  expect receiver.receive(all_but_last(edit receiver, wrong)) fails :bad_checksum

  baseless = plain_pieces(update_to(3, age: 1), 64)
  expect receiver.receive(all_but_last(edit receiver, baseless)) == :missing_base
  expect receiver.sequence == 1 and receiver.state() == state_number(1)[..]

  // The refused pieces had the same name as these.
  sound = plain_pieces(update_to(2, age: 1), 64)
  expect receiver.receive(all_but_last(edit receiver, sound)) == :applied
  expect receiver.state() == state_number(2)[..]
}

test "one update that's cut in two ways is gathered twice" {
  var receiver = Receiver.with_limit(stream, 64)
  last = all_but_last(edit receiver, plain_pieces(update_to(1), 64))
  for piece in plain_pieces(update_to(1), 65)[1..] { expect receiver.receive(piece) == :incomplete }
  expect receiver.receive(last) == :applied and receiver.state() == state_number(1)[..]
}

test "a stale piece of a snapshot ends a request for one" {
  var receiver = Receiver.with_limit(stream, 64)
  receiver.receive(update_to(3))
  expect receiver.receive(update_to(9, age: 1)) == :missing_base
  expect receiver.receive(plain_pieces(update_to(3, age: 1), 64)[0]) == :stale
  expect receiver.acknowledgment() == plain_acknowledgment(7, 0)
  expect receiver.receive(plain_pieces(update_to(each(2, 3)), 64)[1]) == :stale
  expect receiver.acknowledgment() == plain_acknowledgment(7, 3)
}

test "a receiver with no limit refuses a piece" {
  var receiver = Receiver(stream)
  expect receiver.receive(plain_pieces(update_to(1), 64)[0]) fails :malformed
}

test "eight updates are gathered, and the one that's being repaired is never pushed out" {
  var receiver = Receiver.with_limit(stream, 64)
  repaired = each(1, 5)
  last_pieces = List.filled_by(20, i => {
    all_but_last(edit receiver, plain_pieces(update_to(i + 1), 64, is_repair: i + 1 == repaired))
  })

  for i, piece in last_pieces {
    var trial = copy receiver
    expect trial.receive(piece)
      == if i + 1 == repaired or i + 1 > 13 { :applied } else { :incomplete }
  }
}

test "a piece's memory doesn't depend on the size that it announces" {
  var fields: List<u8> = [4, 7, 0, 0, 0]
  for n in [1, 0, 1 << 56, 16, each(0, 1 << 20, (1 << 52) - 1)] { leb128.put(edit fields, u64(n)) }
  fields.extend(List.filled(17, u8(1)))
  piece = concat([crc.crc32c(0, fields).le_bytes(), fields])

  var receiver = Receiver.with_limit(stream, 64)
  asked = sim.bytes_allocated(() => {
    expect receiver.receive(piece) == :incomplete
    expect receiver.acknowledgment().size <= 64
  })

  expect asked < 2000
}
