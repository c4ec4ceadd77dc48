// Decodes the bytes of a herd file, and refuses them unless they agree with their own header.
part herd_file/lemmas

import ./bad_tags { Aside }
import ./field { Field }
import ./file_rules {
  agrees_with_header, are_slots_of, can_be_followed, can_be_followed_in_part, has_fields_of,
  has_whole_slots, is_clearly_marked, is_live, is_next_animal, is_next_table, is_own_tag,
  is_readable, is_shared, is_table_of_file, is_table_of_own_tags, live_total, record_at, records_in,
  slot_total, tag_of, value_of,
}
import ./herd { Fields, Herd }
import ./layout { Layout }
import ./slots { Animal, Slot }

// The animals that have a tag of their own, where the other live records are, and how many there
// are in all.
pub data Contents { animals: Herd, aside: Aside, live: Size }

pub spec fn Contents.is_of(self, layout: Layout, file: [u8]) -> Bool {
  is_table_of_own_tags(layout, file, @animals)
    and (every tag: Text { @aside.shared.has(tag) == is_shared(layout, file, tag) })
    and (every tag, numbers in @aside.shared { are_slots_of(layout, file, tag, numbers) })
    and are_slots_of(layout, file, "", @aside.untagged)
}

pub spec fn Contents.leads_to(self, accepted: Herd, table: Herd) -> Bool {
  every tag: Text {
    is_kept = not @animals.has(tag) and not @aside.shared.is_empty()
    identical(table.get(tag), if is_kept { accepted.get(tag) } else { @animals.get(tag) })
  }
}

// The table that a reading leads to. A shared tag may be a missing cow's, mistyped, so while there
// is one, each accepted animal that has no record of her own keeps her values.
pub fn Contents.table_after(take self, accepted: Herd) -> Herd {
  claim (old self).leads_to(accepted, result)
  claim if (old @aside).shared.is_empty() { identical(result, old @animals) }

  var table = take @animals
  if @aside.shared.is_empty() { return table }
  for tag, fields in accepted {
    if not table.has(tag) { table[tag] = fields }
  }

  table
}

pub type Counted = slots | live | deleted

// Slots are numbered from 1 here, as the people who read the messages would number them.
pub type Refusal =
  | too_short(size: Int)
  | wrong_constant(offset: Int)
  | unreadable_count(Counted)
  | wrong_count(Counted, stated: Int, found: Int)
  | partial_slot
  | no_end_mark
  | unknown_status(slot: Int)
  | no_tag(slot: Int)
  | unreadable_tag(slot: Int)
  | unreadable_field(slot: Int, name: Text)
  | shared_tag(Text)
  | no_own_tag

table noun(counted: Counted) -> LogLine {
  :slots   => "slots"
  :live    => "live records"
  :deleted => "deleted records"
}

pub Refusal is Shown {
  fn text(self) -> LogLine {
    match self {
      :too_short(size) => "{size} bytes are too few for even an empty herd"
      :wrong_constant(offset) => "the header doesn't have the layout's constant at offset {offset}"
      :unreadable_count(counted) => "the header's count of {noun(counted)} isn't a count"
      :wrong_count(counted, stated, found) =>
        "the header's count of {noun(counted)} is {stated}, but the file has {found}"
      :partial_slot => "the file ends partway through a slot"
      :no_end_mark => "the end mark doesn't follow the last slot"
      :unknown_status(slot) => "slot {slot} isn't clearly marked as live or as deleted"
      :no_tag(slot) => "slot {slot} has no tag"
      :unreadable_tag(slot) => "slot {slot} has an unreadable tag"
      :unreadable_field(slot, name) => "slot {slot} has an unreadable {name}"
      :shared_tag(tag) => "tag {tag} is in more than one slot"
      :no_own_tag => "no live record has a tag of its own, so the layout may be wrong"
    }
  }
}

// A blank or shared tag refuses the file, unless it `sets_aside` such records.
pub fn decode(layout: Layout, file: [u8], sets_aside: Bool = false) -> Contents {
  // A file is refused just when the rules say so, and otherwise the table is the file's own.
  claim succeeds
    == (agrees_with_header(layout, file)
      and if sets_aside {
        can_be_followed_in_part(layout, file)
      } else {
        can_be_followed(layout, file)
      })

  claim if succeeds { result.is_of(layout, file) }
  claim if succeeds { result.live == live_total(layout, file) }
  claim if succeeds and not sets_aside {
    is_table_of_file(layout, file, result.animals) and result.aside.is_empty()
  }

  claim if succeeds and not sets_aside { result.animals.size == result.live }

  var found = checked_slots(layout, file, sets_aside)
  live = found.count(slot => slot is not none)
  spec all = found
  aside = if sets_aside { bad_tags.set_aside(edit found) } else { Aside {} }
  proof if sets_aside { bad_tags.the_rest_share_no_tag(all, found, aside) }
  animals = slots.by_tag(found) catch e { fail Refusal.shared_tag(e.tag) }
  proof if not sets_aside {
    the_slots_give_the_table(layout, file, all, animals)
    nothing_is_set_aside(layout, file, all)
  }

  proof the_rest_give_the_contents(layout, file, all, found, Contents { animals, aside, live })
  proof followed_unless_all_are_set_aside(layout, file, Contents { animals, aside, live })
  if animals.is_empty() and not aside.is_empty() { fail Refusal.no_own_tag }
  Contents { animals, aside, live }
}

// Returns all the slots, if they can be read and agree with the header.
fn checked_slots(layout: Layout, file: [u8], sets_aside: Bool) -> List<Slot> {
  claim succeeds
    == (agrees_with_header(layout, file)
      and every record in records_in(layout, file) { is_readable(layout, record, sets_aside) })

  claim if succeeds { are_slots_in(layout, file, result) }
  claim if succeeds {
    result.count(slot => slot is not none) == live_total(layout, file)
  }

  header = layout.header
  if file.size < header.size + end_mark(layout).size { fail Refusal.too_short(file.size) }
  for constant in header.constants {
    if not constant.is_in(file) { fail Refusal.wrong_constant(constant.offset) }
  }

  total = count_slots(layout, file)
  if not file[header.size + total * layout.record.size..].starts_with(end_mark(layout)) {
    fail Refusal.no_end_mark
  }

  found = decode_slots(layout, file, total, sets_aside)
  prove found.count(slot => slot is not none)
    == records_in(layout, file).count(record => is_live(layout, record))
  prove found.count(slot => slot is none) == total - found.count(slot => slot is not none)
  check_count(layout, file, :live, found.count(slot => slot is not none))
  check_count(layout, file, :deleted, found.count(slot => slot is none))
  found
}

fn end_mark(layout: Layout) -> [u8] {
  if layout.end_mark is some(mark) { mark.bytes[..] } else { [] }
}

fn count_slots(layout: Layout, file: [u8]) -> Size {
  require file.size >= layout.header.size + end_mark(layout).size
  claim succeeds == has_whole_slots(layout, file, slot_total(layout, file))
  claim if succeeds { result == slot_total(layout, file) }

  room = file.size - layout.header.size - end_mark(layout).size
  whole = room / layout.record.size
  if layout.ignore_excess
      and stated_count(layout, file, :slots) is some(stated)
      and stated <= whole {
    return stated
  }

  check_count(layout, file, :slots, whole)
  if room % layout.record.size != 0 { fail Refusal.partial_slot }
  whole
}

// Returns none if the header has no such count.
fn stated_count(layout: Layout, file: [u8], counted: Counted) -> Size? {
  place: Field = try match counted {
    :slots => layout.header.slot_count
    :live => layout.header.live_count
    :deleted => layout.header.deleted_count
  }

  number = place.read(file, layout.encoding)?.to_int() else fail Refusal.unreadable_count(counted)
  Size.of(number) else fail Refusal.unreadable_count(counted)
}

fn check_count(layout: Layout, file: [u8], counted: Counted, found: Int) {
  if stated_count(layout, file, counted) is some(stated) and stated != found {
    fail Refusal.wrong_count(counted, stated, found)
  }
}

spec fn is_slot_of(layout: Layout, record: [u8], slot: Slot) -> Bool {
  is_live(layout, record) == (slot is not none)
    and if slot is some(animal) {
      tag_of(layout, record) == animal.tag and has_fields_of(layout, record, animal.fields)
    }
}

spec fn are_slots_in(layout: Layout, file: [u8], found: [Slot]) -> Bool {
  records = records_in(layout, file)
  found.size == records.size
    and every at in 0..found.size { is_slot_of(layout, records[at], found[at]) }
}

fn decode_slots(layout: Layout, file: [u8], total: Size, sets_aside: Bool) -> List<Slot> {
  require layout.header.size + total * layout.record.size <= file.size
  claim succeeds
    == every at in 0..total { is_readable(layout, record_at(layout, file, at), sets_aside) }
  claim if succeeds {
    result.size == total
      and every at in 0..total { is_slot_of(layout, record_at(layout, file, at), result[at]) }
  }

  var found = List<Slot>()
  for at in 0..total {
    start = layout.header.size + at * layout.record.size
    found.push(decode_slot(layout, file[start..start + layout.record.size], at + 1, sets_aside))
  }

  found
}

// Only the mark of a deleted slot is read, since the rest of it may be anything.
fn decode_slot(layout: Layout, record: [u8], number: Int, sets_aside: Bool) -> Slot {
  require record.size == layout.record.size
  claim succeeds == is_readable(layout, record, sets_aside)
  claim if succeeds { is_slot_of(layout, record, result) }

  // What it says is wrong is true of this slot.
  claim if fails Refusal(refusal) {
    match refusal {
      :unknown_status(slot) => slot == number and not is_clearly_marked(layout, record)
      :no_tag(slot) => slot == number and tag_of(layout, record) == "" and not sets_aside
      :unreadable_tag(slot) => slot == number and tag_of(layout, record) is none
      :unreadable_field(slot, name) => slot == number
        and layout.record.fields.get(name) is some(place)
        and value_of(layout, record, place) is none
      else => false
    }
  }

  marked_live = layout.record.live?.is_in(record)
  marked_deleted = layout.record.deleted?.is_in(record)
  if marked_live == marked_deleted { fail Refusal.unknown_status(number) }
  if marked_deleted == true or marked_live == false { return none }

  tag = layout.record.tag.read(record, layout.encoding) else fail Refusal.unreadable_tag(number)
  if tag.is_empty() and not sets_aside { fail Refusal.no_tag(number) }
  var fields = Fields()
  for name, place in layout.record.fields {
    invariant every done: Text {
      fields.get(done)
        == if layout.record.fields.get(done) is some(known) and not _rest.has(done) {
          value_of(layout, record, known)
        } else {
          none
        }
    }

    fields[name] =
      place.read(record, layout.encoding) else fail Refusal.unreadable_field(number, name)
  }

  Animal { tag, fields }
}
