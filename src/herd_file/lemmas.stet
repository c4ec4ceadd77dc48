// The lemmas behind the claims of herd_file.stet and of its callers.
part of herd_file

pub proof fn leads_to_the_next_table(
  layout: Layout,
  file: [u8],
  contents: Contents,
  accepted: Herd,
  table: Herd,
) {
  require contents.is_of(layout, file), contents.leads_to(accepted, table)
  claim is_next_table(layout, file, accepted, table)

  prove every tag: Text { is_next_animal(layout, file, accepted, table, tag) } by {
    leads_to_the_next_animal(layout, file, contents, accepted, table, tag)
  }
}

proof fn leads_to_the_next_animal(
  layout: Layout,
  file: [u8],
  contents: Contents,
  accepted: Herd,
  table: Herd,
  tag: Text,
) {
  require contents.is_of(layout, file), contents.leads_to(accepted, table)
  claim is_next_animal(layout, file, accepted, table, tag)
}

// With these lemmas, the proof of `decode` doesn't need a long search.
proof fn the_slots_give_the_table(layout: Layout, file: [u8], found: [Slot], table: Herd) {
  require are_slots_in(layout, file, found), slots.is_table_of(found, table)
  claim is_table_of_file(layout, file, table)
}

proof fn nothing_is_set_aside(layout: Layout, file: [u8], found: [Slot]) {
  require are_slots_in(layout, file, found)
  require every record in records_in(layout, file) { is_readable(layout, record, false) }
  require every i in 0..found.size {
    if found[i] is some(animal) { not slots.has_tag(found[..i], animal.tag) }
  }

  claim can_be_followed(layout, file)
  claim Aside {}.describes(found) and Aside {}.leaves(found, found)
}

proof fn the_rest_give_the_contents(
  layout: Layout,
  file: [u8],
  found: [Slot],
  rest: [Slot],
  contents: Contents,
) {
  require are_slots_in(layout, file, found)
  require contents.aside.describes(found), contents.aside.leaves(found, rest)
  require slots.is_table_of(rest, contents.animals)
  claim contents.is_of(layout, file)
}

proof fn followed_unless_all_are_set_aside(layout: Layout, file: [u8], contents: Contents) {
  require contents.is_of(layout, file)
  require every record in records_in(layout, file) { is_readable(layout, record, true) }
  claim can_be_followed_in_part(layout, file)
    == (not contents.animals.is_empty() or contents.aside.is_empty())

  if contents.animals.size > 0 { prove is_own_tag(layout, file, contents.animals.key_at(0)) }
  if contents.aside.shared.size > 0 {
    prove is_shared(layout, file, contents.aside.shared.key_at(0))
  }

  if records_in(layout, file).first_where(record => is_live(layout, record)) is some(record)
      and tag_of(layout, record) is some(tag) {
    prove tag == "" or is_shared(layout, file, tag) or is_own_tag(layout, file, tag)
    prove not contents.animals.is_empty() or not contents.aside.is_empty()
  }
}
