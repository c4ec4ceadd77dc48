// The feed on disk is a folder with a file for each batch, named after its first entry. A file
// appears whole or not at all and is never touched again, so a crash leaves nothing to repair, and
// readers need no lock. There's no other saved state that could disagree with it.
part feed/files, feed/read_after, feed/reader, feed/replay, feed/writer

import io
import json { Json }
import ./batch { Entry }
import ./herd { Herd }
import ./history { History, leads }

pub type Problem =
  | damaged(file: Text, line: Int)
  | missing(number: Int)
  | overlaps(file: Text)
  | does_not_fit(tag: Text, file: Text)
  | beyond_end(asked: Int, end: Int)
  | restored(number: Int)
  | in_use
  | replaced
  | changed(file: Text)

pub Problem is Shown {
  fn text(self) -> LogLine {
    match self {
      :damaged(file, line) => "the feed is damaged at line {line} of {file}"
      :missing(number) => "the feed has lost the file that begins with entry {number}"
      :overlaps(file) => "the feed is damaged, since {file} begins inside another batch"
      :does_not_fit(tag, file) =>
        "the change to tag {tag} in {file} doesn't follow from the feed before it"
      :beyond_end(asked, end) => "there's no entry {asked}, since the feed ends at {end}"
      :restored(number) =>
        "entry {number} has changed, so the feed was restored or replaced; start again from `table`"
      :in_use => "another watcher is using this feed"
      :replaced => "the feed's folder was moved, removed or replaced while it was in use"
      :changed(file) => "something else wrote {file} while the feed was in use"
    }
  }
}

// True if all that's been read so far is what a folder with this history would give. A feed that
// grows meanwhile meets this for the history that it had at the last read.
pub spec fn folder_holds(past: History) -> Bool {
  past.is_sound()
    and (every io.Folder.list_names(_, _) returned names { lists_only(names, past) })
    and (every io.Folder.read(_, name, _) returned text { is_file_of(past, name, text) })
    and every io.Folder.read(_, name, _) failed error {
      if error.reason is :missing { lacks_file(past, name) }
    }
}

spec fn lists_only(names: [Text], past: History) -> Bool {
  every name in names {
    every previous: Size {
      if name == name_after(previous) { past.has_batch_after(previous) }
    }
  }
}

spec fn is_file_of(past: History, name: [u8], text: [u8]) -> Bool {
  every previous: Size {
    if name == name_after(previous) {
      past.has_batch_after(previous) and batch.spells(text, past.batch_after(previous))
    }
  }
}

spec fn lacks_file(past: History, name: [u8]) -> Bool {
  every previous: Size {
    if name == name_after(previous) { not past.has_batch_after(previous) }
  }
}
