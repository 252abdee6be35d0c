// The bytes of a save or an update. FORMAT.md describes them, and later releases have to read them.
part proofs/encoding

import crc
import ./changes { Changes, Listed }
import ./pair { Pair }
import ./point { Point }

pub table Kind | signature: Str | wrong_kind: Fault | wrong_start: Fault {
  save         | "RDIRSAVE"     | :not_a_save       | :damaged
  update       | "RDIRUPDT"     | :not_an_update    | :out_of_sequence
}

// Every layout that has been written. Each gives the fingerprint of the point where it starts, and
// some give that point's count of changes too.
pub table Layout | kind: Kind | version: u32 | has_start_count: Bool {
  save_v1        | :save      | 1            | false
  update_v1      | :update    | 1            | false
  update_v2      | :update    | 2            | true
}

// What's wrong with a save or an update.
pub type Fault = not_a_save | not_an_update | later_version | damaged | out_of_sequence

// Where each part of the header is. The signature is at 0.
const version_at = 8
const fingerprint_at = 12
const counts_at = 20
const header_size = 52

// If a layout has the start's count, that goes between the lists and the checksum.
const start_count_size = 8
const checksum_size = 8

fn Layout.size_for(self, added: Size, merges: Size, undone: Size, declared: Size) -> Int {
  lists = 8 * added + 16 * merges + 4 * undone + 16 * declared
  header_size + lists + (if @has_start_count { start_count_size } else { 0 }) + checksum_size
}

pub fn encode(layout: Layout, start: Point, changes: Changes) -> List<u8> {
  claim listed_in(result) == changes.listed()
  claim start_count_in(result)
    == if layout.has_start_count { some(start.change_count) } else { none }

  Changes { added, merges, undone, declared } = changes
  var out = List<u8>()
  out.reserve_exact(layout.size_for(added.size, merges.size, undone.size, declared.size))
  out.extend(layout.kind.signature)
  out.put_le32(layout.version)
  out.put_le64(start.fingerprint)
  put_words(edit out, [u64(added.size), u64(merges.size), u64(undone.size), u64(declared.size)])
  put_words(edit out, added)
  put_pairs(edit out, merges)
  put_numbers(edit out, undone)
  put_pairs(edit out, declared)
  if layout.has_start_count { put_word(edit out, start.change_count) }
  put_word(edit out, crc.crc64(0, out))
  out
}

inline fn put_word(edit out: List<u8>, word: u64) {
  claim out.size == old out.size + 8 and extends(out, old out)
  claim word_in(out, old out.size) == word

  out.put_le64(word)
}

fn put_words(edit out: List<u8>, words: [u64]) {
  claim out.size == old out.size + 8 * words.size and extends(out, old out)
  claim every i, word in words { word_in(out, old out.size + 8 * i) == word }

  for done, word in words {
    invariant out.size == old out.size + 8 * done and extends(out, old out)

    put_word(edit out, word)
  }
}

fn put_pairs(edit out: List<u8>, pairs: [Pair]) {
  claim out.size == old out.size + 16 * pairs.size and extends(out, old out)
  claim every i, pair in pairs { pair_in(out, old out.size + 16 * i) == pair }

  for (first, second) in pairs {
    put_word(edit out, first)
    put_word(edit out, second)
  }
}

fn put_numbers(edit out: List<u8>, numbers: [u32]) {
  claim out.size == old out.size + 4 * numbers.size and extends(out, old out)
  claim every i, number in numbers { number_in(out, old out.size + 4 * i) == number }

  for number in numbers { out.put_le32(number) }
}

// Reads a piece that has to start at this point. Only an intact one is refused for starting
// elsewhere.
pub fn decode(kind: Kind, start: Point, bytes: [u8]) -> Changes fails Fault {
  claim if succeeds {
    result.listed() == listed_in(bytes) and result.name_lower_first()
  }

  claim if succeeds and start_count_in(bytes) is some(count) { count == start.change_count }

  layout = check_envelope(kind, bytes)
  if bytes.size < header_size { fail :damaged }
  (added, merges) = (count_at(bytes, counts_at), count_at(bytes, counts_at + 8))
  (undone, declared) = (count_at(bytes, counts_at + 16), count_at(bytes, counts_at + 24))

  // Nothing is allocated until the counts are known to match the bytes.
  if bytes.size != layout.size_for(added, merges, undone, declared) { fail :damaged }
  merges_at = header_size + 8 * added
  undone_at = merges_at + 16 * merges
  declared_at = undone_at + 4 * undone
  changes = Changes {
    added: List.filled_by(added, i => bytes.load_le64(header_size + 8 * i)),
    merges: List.filled_by(merges, i => pair_at(bytes, merges_at + 16 * i)),
    undone: List.filled_by(undone, i => bytes.load_le32(undone_at + 4 * i)),
    declared: List.filled_by(declared, i => pair_at(bytes, declared_at + 16 * i)),
  }

  prove word_in(bytes, counts_at) == added and word_in(bytes, counts_at + 8) == merges
  prove word_in(bytes, counts_at + 16) == undone and word_in(bytes, counts_at + 24) == declared
  prove every i in 0..added { changes.added[i] == word_in(bytes, header_size + 8 * i) }
  prove every i in 0..merges { changes.merges[i] == pair_in(bytes, merges_at + 16 * i) }
  prove every i in 0..undone { changes.undone[i] == number_in(bytes, undone_at + 4 * i) }
  prove every i in 0..declared { changes.declared[i] == pair_in(bytes, declared_at + 16 * i) }
  prove changes.listed() == listed_in(bytes) by { unfold listed_in(bytes) }
  if not changes.are_in_order() { fail :damaged }
  if not layout.starts_at(start, bytes) { fail kind.wrong_start }
  changes
}

// Whether all that a piece in this layout says about its start is true of this point.
fn Layout.starts_at(self, start: Point, bytes: [u8]) -> Bool {
  require bytes.size >= header_size
  proved require @version == number_in(bytes, version_at)
  claim if result and start_count_in(bytes) is some(count) { count == start.change_count }

  start_count_at = bytes.size - checksum_size - start_count_size
  bytes.load_le64(fingerprint_at) == start.fingerprint
    and (not @has_start_count or bytes.load_le64(start_count_at) == start.change_count)
}

// Returns the layout. Every one keeps the signature, the version and the checksum where they are,
// so damage to one of those isn't mistaken for another kind of file, or for a later version.
fn check_envelope(kind: Kind, bytes: [u8]) -> Layout fails Fault {
  claim if succeeds { result.version == number_in(bytes, version_at) }

  is_signed = kind.signature.bytes.starts_with(bytes.first_items(version_at))
  is_intact = has_checksum(kind, bytes)
  if not is_signed and not is_intact { fail kind.wrong_kind }
  if not is_signed or not is_intact { fail :damaged }
  version = bytes.load_le32(version_at)
  if version == 0 { fail :damaged }
  Layout.all.first_where(layout => layout.kind == kind and layout.version == version)
    else fail :later_version
}

// Whether the checksum would be right if the bytes had this kind's signature.
fn has_checksum(kind: Kind, bytes: [u8]) -> Bool {
  end = bytes.size - checksum_size
  end >= fingerprint_at
    and bytes.load_le64(end) == crc.crc64(crc.crc64(0, kind.signature), bytes[version_at..end])
}

fn count_at(bytes: [u8], at: Size) -> Size fails Fault {
  Size.of(bytes.load_le64(at)) else fail :damaged
}

inline fn pair_at(bytes: [u8], at: Int) -> Pair { (bytes.load_le64(at), bytes.load_le64(at + 8)) }
