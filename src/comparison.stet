// Tells a tool what the feed lacks, by comparing its table with one reading of the herd file.
import json { Json }
import ./feed
import ./file_rules { is_table_of_tagged, shares_a_tag }
import ./herd
import ./herd_file { Contents }
import ./layout { Layout }

pub data Comparison {
  number: Size,                  // the feed's last entry
  behind: List<Text>,            // the tags that differ, other than the shared ones
  shared: Map<Text, List<Int>>,  // each shared tag's slots
  untagged: List<Int>,           // the live slots with a blank tag
}

pub Comparison is Json

pub fn compare(table: feed.Table, contents: Contents) -> Comparison {
  claim result.number == table.number and result.untagged == contents.aside.untagged
  claim result.shared == contents.aside.shared
  claim every tag: Text {
    result.behind.has(tag)
      == (not contents.aside.shared.has(tag)
        and table.animals.get(tag) != contents.animals.get(tag))
  }

  aside = contents.aside
  differing = herd.changes_between(table.animals, contents.animals).map(change => change.tag)
  Comparison {
    number: table.number,
    behind: differing.filter(tag => not aside.shared.has(tag)).sorted(),
    shared: herd.sorted_by_tag(aside.shared),
    untagged: aside.untagged,
  }
}

// An untagged record is no animal, so the feed can be up to date without it.
pub fn Comparison.is_up_to_date(self) -> Bool { @behind.is_empty() and @shared.is_empty() }

pub proof fn nothing_is_lacking(layout: Layout, file: [u8], contents: Contents, table: herd.Herd) {
  require contents.is_of(layout, file), contents.aside.shared.is_empty()
  require every tag: Text { table.get(tag) == contents.animals.get(tag) }
  claim not shares_a_tag(layout, file) and is_table_of_tagged(layout, file, table)
}
