// One value in a record or in the header: where it is, and how its bytes become text.
import codec
import json { Json }
import ./encoding { Encoding }

pub type Kind = text | pascal_text | unsigned | signed | float | hex
pub type ByteOrder = little | big
pub type Width = Size where it >= 1

pub data Field { offset: Size, size: Width, kind: Kind, byte_order: ByteOrder = :little }
  where kind is not :unsigned | :signed or size <= 8, "an integer has 1 to 8 bytes",
    kind is not :float or size is 4 | 8, "a float has 4 or 8 bytes"

pub Field is Json { kind as "type" }

pub fn Field.fits_in(self, size: Size) -> Bool { @offset + @size <= size }

// Returns the field's value, or none if its bytes can't be one. Padding is left out, and so is
// whatever follows the end of a text, since a repack may not keep those bytes as they were.
pub fn Field.read(self, record: [u8], encoding: Encoding) -> Text? {
  require @fits_in(record.size)
  spec own = record[@offset..@offset + @size]
  claim (result is none) == (@kind == :pascal_text and own[0] >= @size)
  claim if @kind == :unsigned {
    result is some(text) and text == signed_decimal(unsigned_value(own, @byte_order))
  }

  claim if @kind == :signed {
    result is some(text) and text == signed_decimal(signed_value(own, @byte_order))
  }

  claim if @kind == :hex {
    result is some(text) and codec.hex_decoded(text) == some(own)
  }

  bytes = record[@offset..@offset + @size]
  match @kind {
    :text => encoding.decode(bytes.cut(0).0.trim_chars(" "))
    :pascal_text => encoding.decode((try bytes.slice(1, 1 + Int(bytes[0]))).trim_chars(" "))
    :unsigned => "{bits_of(bytes, @byte_order)}"
    :signed => "{sign_extended(bits_of(bytes, @byte_order), @size)}"
    :float if @size == 4 => "{F32.from_bits(u32(bits_of(bytes, @byte_order)))}"
    :float => "{F64.from_bits(bits_of(bytes, @byte_order))}"
    :hex => codec.hex(bytes)
  }
}

// A field's value depends on its own bytes alone, wherever its record is and whatever is beside it.
pub proof fn other_bytes_are_ignored(field: Field, one: [u8], other: [u8], encoding: Encoding) {
  require field.fits_in(one.size), field.fits_in(other.size)
  require one[field.offset..field.offset + field.size]
    == other[field.offset..field.offset + field.size]
  claim field.read(one, encoding) == field.read(other, encoding)
}

spec fn unsigned_value(bytes: [u8], order: ByteOrder) -> Int {
  if order is :little { little_endian(bytes) } else { big_endian(bytes) }
}

spec fn signed_value(bytes: [u8], order: ByteOrder) -> Int {
  value = unsigned_value(bytes, order)
  range = 1 << (8 * bytes.size)
  if 2 * value < range { value } else { value - range }
}

fn bits_of(bytes: [u8], order: ByteOrder) -> u64 {
  require bytes.size <= 8
  claim result == unsigned_value(bytes, order)
  claim result < 1 << (8 * bytes.size)

  var bits: u64 = 0
  for at in 0..bytes.size {
    invariant bits == unsigned_value(
      if order is :little { bytes[bytes.size - at..] } else { bytes[..at] },
      order,
    )

    next = if order is :little { bytes.size - 1 - at } else { at }
    bits = bits * 256 + bytes[next]
  }

  bits
}

// Reads the low `size` bytes as a two's complement number.
fn sign_extended(bits: u64, size: Width) -> Int {
  require size <= 8
  claim if bits < 1 << (8 * size) {
    result == if 2 * bits < 1 << (8 * size) { bits } else { bits - (1 << (8 * size)) }
  }

  unused = 64 - 8 * size
  Int.wrap(bits << unused) >> unused
}
