// Packets, a byte at a time, and a receiver that keeps whole snapshots. They share nothing with the
// code that they check.

import changedbytes { Outcome, PacketLimit, Refusal, Stream }
import crc
import leb128
import random

pub fn plain_changes(base: [u8], state: [u8]) -> List<u8> {
  require base.size == state.size

  var out = List<u8>()
  for page in 0..state.size by 1024 {
    var group_bits = List<Bool>(), byte_bits = List<Bool>(), values = List<u8>()
    for group in page..min(page + 1024, state.size) by 16 {
      changed = List.filled_by(16, k => base.get(group + k) != state.get(group + k))
      group_bits.push(changed.has(true))
      if changed.has(true) { byte_bits.extend(changed) }
      for k in 0..16 {
        if changed[k] { values.push(state[group + k]) }
      }
    }

    out.append(bits_as_bytes(group_bits) + bits_as_bytes(byte_bits) + values)
  }

  out
}

fn bits_as_bytes(bits: [Bool]) -> List<u8> {
  var bytes = List.filled((bits.size + 7) / 8, u8(0))
  for i, is_set in bits {
    if is_set { bytes[i / 8] |= u8(1) << (i % 8) }
  }

  bytes
}

// Returns none if the changes are malformed.
pub fn plain_applied(base: [u8], changes: [u8]) -> List<u8>? {
  var state = copy base, at = 0
  for page in 0..state.size by 1024 {
    group_mask_size = min(state.size - page, 1024).ceil_div(128)
    groups = set_bits(try changes.slice(at, at + group_mask_size))
    at += group_mask_size
    lanes = set_bits(try changes.slice(at, at + 2 * groups.size))
    at += 2 * groups.size
    if groups.any(group => page + 16 * group > state.size) { return none }

    for lane in lanes {
      position = page + 16 * groups[lane / 16] + lane % 16
      if position >= state.size { return none }
      state[position] = try changes.get(at)
      at += 1
    }
  }

  if at == changes.size { state } else { none }
}

fn set_bits(bytes: [u8]) -> List<Int> {
  List.filled_by(8 * bytes.size, i => i).filter(i => (bytes[i / 8] >> (i % 8)) & 1 == 1)
}

fn plain_checksum(state: [u8], fields: [u8]) -> u32 {
  crc.crc32c(0, concat([state, u64(state.size).le_bytes(), fields]))
}

// An age of 0 makes a full snapshot.
pub fn plain_update(id: u32, sequence: Int, age: Int, state: [u8], body: [u8]) -> List<u8> {
  var fields: List<u8> = [if age == 0 { 1 } else { 2 }]
  fields.put_le32(id)
  leb128.put(edit fields, u64(sequence))
  if age > 0 { leb128.put(edit fields, u64(age)) }
  concat([plain_checksum(state, fields).le_bytes(), fields, body])
}

pub fn plain_acknowledgment(id: u32, sequence: Int) -> List<u8> {
  var fields: List<u8> = [3]
  fields.put_le32(id)
  leb128.put(edit fields, u64(sequence))
  concat([crc.crc32c(0, fields).le_bytes(), fields])
}

fn sequence_and_age(update: [u8]) -> (u64, u64)? {
  var at = 9
  sequence = try leb128.read(update, edit at)
  (sequence, if update[4] == 1 { 0 } else { try leb128.read(update, edit at) })
}

// Cuts up an update whose state's number is under four billion.
pub fn plain_pieces(update: [u8], limit: PacketLimit, is_repair: Bool = true) -> List<List<u8>> {
  require sequence_and_age(update) is not none

  (sequence, age) = sequence_and_age(update) else never
  var pieces = List<List<u8>>()
  for body in update.chunks(limit - 32) {
    var fields = concat([[4], update[5..9]])
    for n in [sequence, age, u64(update.size), u64(limit - 32), u64(pieces.size)] {
      leb128.put(edit fields, n)
    }

    fields.extend(concat([[u8(is_repair)], body]))
    pieces.push(concat([crc.crc32c(0, fields).le_bytes(), fields]))
  }

  pieces
}

fn positive_number(packet: [u8], edit at: Int) -> Int? {
  number = try Int.of(try leb128.read(packet, edit at))
  if number > 0 { number } else { none }
}

data Snapshot { sequence: Int, state: List<u8> }

// A sequence number of 0 stands for no state.
pub type PlainReceiver {
  stream: Stream,
  pub readonly sequence: Int,
  pub readonly needs_snapshot: Bool,
  slots: List<Snapshot>,
}

pub fn PlainReceiver.new(stream: Stream) -> PlainReceiver {
  slots = List.filled(stream.history, Snapshot { sequence: 0, state: [] })
  PlainReceiver { stream, sequence: 0, needs_snapshot: false, slots }
}

pub fn PlainReceiver.snapshot(self, sequence: Int) -> [u8]? {
  slot = @slots[sequence % @slots.size]
  if sequence > 0 and slot.sequence == sequence { slot.state[..] } else { none }
}

pub fn PlainReceiver.kept(self) -> List<Int> { @slots.map(s => s.sequence).filter(n => n > 0) }

pub fn PlainReceiver.receive(edit self, packet: [u8]) -> Outcome fails Refusal {
  if packet.size < 9 or packet[4] is not 1 | 2 { fail :malformed }
  var at = 9
  sequence = positive_number(packet, edit at) else fail :malformed
  age = (if packet[4] == 1 { 0 } else { positive_number(packet, edit at) }) else fail :malformed
  if age >= sequence { fail :malformed }
  if packet.load_le32(5) != @stream.id { fail :other_stream }
  if sequence == @sequence and age == 0 { @needs_snapshot = false }
  if sequence <= @sequence { return :stale }

  var state = copy packet[at..]
  if age > 0 {
    base = @snapshot(sequence - age) else {
      @needs_snapshot = true
      return :missing_base
    }

    state = plain_applied(base, packet[at..]) else fail :malformed
  }

  if plain_checksum(state, packet[4..at]) != packet.load_le32(0) { fail :bad_checksum }
  @slots[sequence % @slots.size] = Snapshot { sequence, state }
  (@sequence, @needs_snapshot) = (sequence, false)
  :applied
}

pub fn noise(size: Int, seed: Int) -> List<u8> {
  var rng = random.new(seed)
  List.filled_by(size, _ => u8(rng.below(256)))
}

// Returns a copy in which about `percent` of the bytes differ.
pub fn disturbed(state: [u8], percent: Int, seed: Int) -> List<u8> {
  var rng = random.new(seed)
  state.map(byte => if rng.below(100) < percent { byte ^ u8(1 + rng.below(255)) } else { byte })
}
