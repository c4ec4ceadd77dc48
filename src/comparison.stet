// Tells a tool what the feed lacks, by comparing its table with one reading of the herd file.
import json { Json }
import ./feed
import ./herd
import ./herd_file { Contents }

pub data Comparison {
  number: Size,                  // the feed's last entry
  behind: List<Text>,            // the tags that differ, other than the shared ones
  shared: Map<Text, List<Int>>,  // each shared tag's slots
  untagged: List<Int>,           // the live slots with a blank tag
}

pub Comparison is Json

pub fn compare(table: feed.Table, contents: Contents) -> Comparison {
  aside = contents.aside
  differing = herd.changes_between(table.animals, contents.animals).map(change => change.tag)
  Comparison {
    number: table.number,
    behind: differing.filter(tag => not aside.shared.has(tag)).sorted(),
    shared: herd.sorted_by_tag(aside.shared),
    untagged: aside.untagged,
  }
}

// An untagged record is no animal, so the feed can be up to date without it.
pub fn Comparison.is_up_to_date(self) -> Bool { @behind.is_empty() and @shared.is_empty() }
