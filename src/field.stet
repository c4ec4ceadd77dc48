// One value in a record or in the header: where it is, and how its bytes become text.
import codec
import json { Json }
import ./encoding { Encoding }

pub type Kind = text | pascal_text | unsigned | signed | float | hex
pub type ByteOrder = little | big
pub type Width = Size where it >= 1

pub data Field { offset: Size, size: Width, kind: Kind, byte_order: ByteOrder = :little }
  where kind is not :unsigned | :signed or size <= 8, "an integer has 1 to 8 bytes",
    kind is not :float or size is 4 | 8, "a float has 4 or 8 bytes"

pub Field is Json { kind as "type" }

pub fn Field.fits_in(self, size: Size) -> Bool { @offset + @size <= size }

// Returns the field's value, or none if its bytes can't be one. Padding is left out, and so is
// whatever follows the end of a text, since a repack may not keep those bytes as they were.
pub fn Field.read(self, record: [u8], encoding: Encoding) -> Text? {
  require @fits_in(record.size)

  bytes = record[@offset..@offset + @size]
  match @kind {
    :text => encoding.decode(bytes.cut(0).0.trim_chars(" "))
    :pascal_text => encoding.decode((try bytes.slice(1, 1 + Int(bytes[0]))).trim_chars(" "))
    :unsigned => "{bits_of(bytes, @byte_order)}"
    :signed => "{sign_extended(bits_of(bytes, @byte_order), @size)}"
    :float if @size == 4 => "{F32.from_bits(u32(bits_of(bytes, @byte_order)))}"
    :float => "{F64.from_bits(bits_of(bytes, @byte_order))}"
    :hex => codec.hex(bytes)
  }
}

fn bits_of(bytes: [u8], order: ByteOrder) -> u64 {
  require bytes.size <= 8

  var bits: u64 = 0
  for at, byte in bytes {
    place = if order is :little { at } else { bytes.size - 1 - at }
    bits |= u64(byte) << (8 * place)
  }

  bits
}

// Reads the low `size` bytes as a two's complement number.
fn sign_extended(bits: u64, size: Width) -> Int {
  require size <= 8

  unused = 64 - 8 * size
  Int.wrap(bits << unused) >> unused
}
