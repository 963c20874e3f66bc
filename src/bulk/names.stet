// Names and their positions, in a hash table that's quickest for a name that's spelled just as it
// was first written.
import unicode

// A slot is 0, or has the high half of a hash above a position plus 1. At most half are used.
pub type Names { pub readonly list: List<Text> = [], slots: List<u64> }

pub fn Names.new() -> Names { Names { slots: List.filled(16, u64(0)) } }
pub fn Names.into_list(take self) -> List<Text> { take @list }

// Returns a cell's name without the spaces around it, or none if it's blank or can't be printed.
pub fn name_in(cell: Str) -> Str? {
  name = unicode.trim(cell)
  is_printable = name.bytes.all(byte => byte is ' '..='~')
    or not name.chars.any(char => char.is_unsafe_to_print())
  if is_printable and not name.is_empty() { name } else { none }
}

pub inline fn Names.find(self, cell: Str) -> u32? {
  @probe(hash_of(cell.bytes), name => name == cell) else @find_respelled(cell)
}

fn Names.find_respelled(self, cell: Str) -> u32? {
  name = try name_in(cell)
  @probe(hash_of_key(name), other => is_same(other, name))
}

// Returns the position of a name from `name_in`, which is at the end if it's new.
pub fn Names.add(edit self, take name: Text) -> u32 {
  hash = hash_of_key(name)
  if @probe(hash, other => is_same(other, name)) is some(position) { return position }

  @list.push(name)
  if 2 * @list.size > @slots.size {
    for slot in replace(edit @slots, List.filled(4 * @slots.size, u64(0))) {
      if slot != 0 { @place(slot) }
    }
  }

  @place((hash << 32) | u64(u32(@list.size)))
  u32(@list.size - 1)
}

fn Names.place(edit self, slot: u64) {
  var at = Int(slot >> 32) & (@slots.size - 1)
  while @slots[at] != 0 { at = (at + 1) & (@slots.size - 1) }
  @slots[at] = slot
}

inline fn Names.probe(self, hash: u64, is_wanted: fn(Str) -> Bool) -> u32? {
  var at = Int(hash) & (@slots.size - 1)
  while @slots[at] != 0 {
    position = u32.wrap(@slots[at]) - 1
    if @slots[at] >> 32 == hash and is_wanted(@list[position]) { return position }
    at = (at + 1) & (@slots.size - 1)
  }

  none
}

fn is_same(a: Str, b: Str) -> Bool { a == b or unicode.name_key(a) == unicode.name_key(b) }

// An ASCII name differs from its key only in case, so it has the same hash.
fn hash_of_key(name: Str) -> u64 {
  if name.is_ascii() { hash_of(name.bytes) } else { hash_of(unicode.name_key(name).bytes) }
}

// Returns 32 bits that don't depend on the case of ASCII letters.
inline fn hash_of(bytes: [u8]) -> u64 {
  if bytes.size < 8 { return mixed(0, bytes.load_le64_padded()) >> 32 }
  var hash = u64(bytes.size), at: Size = 0
  while at + 8 < bytes.size {
    hash = mixed(hash, bytes.load_le64(at))
    at += 8
  }

  mixed(hash, bytes.load_le64(bytes.size - 8)) >> 32
}

inline fn mixed(hash: u64, word: u64) -> u64 {
  both = hash ^ (word | 0x2020_2020_2020_2020)
  (both *% 0x9e37_79b9_7f4a_7c15) ^ both.mul_high(0x9e37_79b9_7f4a_7c15)
}
