// The user's description of the herd file. A layout that contradicts itself is refused as it's
// read.
import codec
import json { Json }
import ./encoding { Encoding }
import ./field { Field, Width }

// Bytes that the layout spells in hex.
pub data Hex { bytes: List<u8> }

pub Hex is Shown {
  fn text(self) -> Text { codec.hex(@bytes) }
}

pub Hex is FromText {
  misfit = "must be one or more pairs of hex digits"

  fn read(text: Str) -> Hex? {
    if text.is_empty() { none } else { Hex { bytes: try codec.from_hex(text) } }
  }
}

// Certain bytes at a certain place.
pub data Mark { offset: Size, hex: Hex }

pub fn Mark.fits_in(self, size: Size) -> Bool { @offset + @hex.bytes.size <= size }

pub fn Mark.is_in(self, bytes: [u8]) -> Bool {
  require @fits_in(bytes.size)
  claim result == appears_at(bytes, @hex.bytes, @offset)

  bytes[@offset..].starts_with(@hex.bytes)
}

pub data Header {
  size: Size,
  constants: List<Mark> = [],  // such as a signature, the record size or a "not saving" flag
  slot_count: Field?,
  live_count: Field?,
  deleted_count: Field?,
}
  where slot_count is not none or live_count is not none, "needs a slot_count or a live_count",
    constants.all(constant => constant.fits_in(size)), "a constant runs past the header's end",
    slot_count?.fits_in(size) != false, "slot_count runs past the header's end",
    live_count?.fits_in(size) != false, "live_count runs past the header's end",
    deleted_count?.fits_in(size) != false, "deleted_count runs past the header's end"

// If only one of `live` and `deleted` is given, a slot without that mark is of the other kind.
pub data Record { size: Width, live: Mark?, deleted: Mark?, tag: Field, fields: Map<Text, Field> }
  where live is not none or deleted is not none, "needs a live or a deleted mark",
    live?.fits_in(size) != false, "the live mark runs past the record's end",
    deleted?.fits_in(size) != false, "the deleted mark runs past the record's end",
    tag.fits_in(size), "the tag runs past the record's end",
    fields.all((_, field) => field.fits_in(size)), "a field runs past the record's end"

pub data Layout {
  encoding: Encoding = :windows1252,
  header: Header,
  record: Record,
  end_mark: Hex?,               // what follows the last slot
  ignore_excess: Bool = false,  // for a program that never shortens the file
} where not ignore_excess or header.slot_count is not none, "ignore_excess needs a slot_count"

pub Layout is Json

// An unknown name is refused, since a misspelled count would otherwise go unchecked.
pub fn parse(source: [u8]) -> Layout { json.decode_strict<Layout>(source) }
