// The names of a plan's trays, numbered in the order that they were declared.

pub type Id = u32

const name_bytes: NameBytes = allowed_bytes()

fn allowed_bytes() -> [Bool; 256] {
  var allowed = [false; 256]
  for byte, edit is_allowed in allowed {
    is_allowed = u8(byte).is_letter() or u8(byte).is_digit() or u8(byte) is '-' | '_' | '.'
  }

  allowed
}

// The build checks the table against this type, and proofs rely on that.
type NameBytes = [Bool; 256] where every byte in 0..256 { not it[byte] or ',' < byte < 128 }

// Returns the size of the name that text starts with, or 0. A name needs no quoting in a CSV file,
// and a spreadsheet won't run it as a formula.
pub inline fn size_at_start(text: [u8]) -> Size {
  claim result <= text.size and every at in 0..result { ',' < text[at] < 128 }

  if text.first() is some('-' | '_' | '.') { return 0 }
  var size: Size = 0
  while size < text.size and name_bytes[Int(text[size])] { size += 1 }
  size
}

pub fn is_name(text: [u8]) -> Bool { not text.is_empty() and size_at_start(text) == text.size }

// A name of up to eight characters is its own key. A longer one is kept in a list of bytes, with a
// zero after it, and its key is `long_flag` plus where it starts there.
pub data Name { key: u64, hash: u64 }

const long_flag: u64 = 1 << 63

pub inline fn Name.new(name: [u8], edit long: List<u8>) -> Name {
  if name.size <= 8 { return short_name(name) }
  Name { key: add_long(name, edit long), hash: long_hash(name) }
}

inline fn short_name(name: [u8]) -> Name {
  key = name.load_le64_padded()
  Name { key, hash: mix(key) }
}

fn add_long(name: [u8], edit long: List<u8>) -> u64 {
  start = long.size
  long.extend(name)
  long.push(0)
  long_flag + u64(start)
}

fn long_text(key: u64, long: [u8]) -> [u8] { long[Int(key - long_flag)..].cut(0).0 }

fn long_hash(name: [u8]) -> u64 {
  var hash = u64(name.size)
  for at in 0..name.size - 8 by 8 { hash = mix(hash ^ name.load_le64(at)) }
  mix(hash ^ name.load_le64(name.size - 8))
}

fn hash_of(name: [u8]) -> u64 {
  if name.size <= 8 { short_name(name).hash } else { long_hash(name) }
}

fn mix(word: u64) -> u64 {
  (word *% 0x9e37_79b9_7f4a_7c15) ^ word.mul_high(0x9e37_79b9_7f4a_7c15)
}

pub type Names {
  // Eight bytes for each tray's key, so that a short name can be borrowed from here.
  keys: List<u8> = [],
  long: List<u8> = [],
  // A hash table, whose size is a power of two. A used slot has an id plus one in the bits that an
  // index has, and part of the hash in the others.
  slots: List<u32> = List.filled(32, 0),
}

pub fn Names.new() -> Names { Names {} }

pub fn Names.reserve(edit self, count: Size) { @keys.reserve_exact(count * 8) }

pub fn Names.size(self) -> Size { @keys.size / 8 }

// A tray's name, for claims.
pub spec fn Names.name(self, id: Id) -> [u8] {
  opaque
  if id * 8 + 8 > @keys.size { return [] }
  key = @keys.load_le64(id * 8)
  if key < long_flag { return @keys[id * 8..id * 8 + (key.bit_width() + 7) / 8] }
  if key - long_flag > @long.size { [] } else { @long[key - long_flag..].cut(0).0 }
}

pub inline fn Names.text(self, id: Id) -> [u8] {
  claim result == @name(id)

  key = @key(id)
  if key >= long_flag { return long_text(key, @long) }
  @keys[Int(id) * 8..][..key.bit_width().ceil_div(8)]
}

pub fn Names.shown(self, id: Id) -> Text {
  claim result.bytes == @name(id)

  @text(id).utf8() else panic("a name is ASCII")
}

inline fn Names.key(self, id: Id) -> u64 { @keys.load_le64(Int(id) * 8) }

inline fn Names.mask(self) -> u32 { u32(@slots.size - 1) }

pub inline fn Names.prefetch(self, hash: u64) { @slots.prefetch(Int(u32.wrap(hash) & @mask())) }

pub fn Names.prefetch_id(self, id: Id) { @keys.prefetch(Int(id) * 8) }

pub fn Names.prefetch_text(self, text: [u8]) { @prefetch(hash_of(text)) }

// Returns the slot of the id with this hash that `is_it` accepts, or else the free slot for one.
inline fn Names.probe(self, hash: u64, is_it: fn(Id) -> Bool) -> Size {
  (mask, bits) = (@mask(), u32.wrap(hash))
  var at = bits & mask
  for _ in 0..@slots.size {
    slot = @slots[Int(at)]
    if slot == 0 or (slot ^ bits <= mask and is_it((slot & mask) - 1)) { return Int(at) }
    at = (at +% 1) & mask
  }

  panic("the table grows before it's full")
}

inline fn Names.slot_of(self, name: Name, long: [u8]) -> Size {
  if name.key < long_flag { return @probe(name.hash, id => @key(id) == name.key) }
  @slot_of_long(long_text(name.key, long), name.hash)
}

fn Names.slot_of_long(self, name: [u8], hash: u64) -> Size { @probe(hash, id => @text(id) == name) }

inline fn Names.id_in(self, at: Size) -> Id? { (@slots[at] & @mask()).checked_sub(1) }

// `long` is the list that the name was made with.
pub inline fn Names.find(self, name: Name, long: [u8]) -> Id? { @id_in(@slot_of(name, long)) }

pub fn Names.find_text(self, text: [u8]) -> Id? {
  claim if result is some(id) { @name(id) == text }

  if not is_name(text) { return none }
  if text.size > 8 { return @id_in(@slot_of_long(text, long_hash(text))) }
  name = short_name(text)
  id = try @id_in(@probe(name.hash, other => @key(other) == name.key))
  proof keys_are_names(self, id, text)
  id
}

proof fn keys_are_names(known: Names, id: Id, text: [u8]) {
  require 1 <= text.size <= 8, every byte in text { 0 < byte < 128 }
  require id * 8 + 8 <= known.keys.size, known.keys.load_le64(id * 8) == text.load_le64_padded()
  claim known.name(id) == text

  key = text.load_le64_padded()
  prove key < long_flag and (key.bit_width() + 7) / 8 == text.size
}

// Returns the new name's id, or none if it already has one.
pub inline fn Names.add(edit self, name: Name, long: [u8]) -> Id? {
  at = @slot_of(name, long)
  if @slots[at] != 0 { return none }
  id = u32(@size())
  @fill_slot(at, name.hash, id)
  key = if name.key < long_flag {
    name.key
  } else {
    add_long(long_text(name.key, long), edit @long)
  }

  @keys.put_le64(key)
  if @size() * 8 > @slots.size * 5 { @grow() }
  id
}

inline fn Names.fill_slot(edit self, at: Size, hash: u64, id: Id) {
  @slots[at] = (u32.wrap(hash) & ~@mask()) | (id + 1)
}

fn Names.grow(edit self) {
  @slots = List.filled(@slots.size * 4, 0)
  for index in 0..@size() {
    id = u32(index)
    hash = if @key(id) < long_flag { mix(@key(id)) } else { long_hash(@text(id)) }
    @fill_slot(@probe(hash, _ => false), hash, id)
  }
}
