// What a whole feed means. Only claims use this.
import ./batch { Entry }
import ./herd { Herd }

// All of a feed's entries, and beside each one the accepted table that its batch led to.
pub spec data History { entries: List<Entry>, tables: List<Herd> }

// True if a batch begins right after entry `previous`.
pub spec fn History.has_batch_after(self, previous: Int) -> Bool {
  0 <= previous < @entries.size and (previous == 0 or @entries[previous - 1].batch_end == previous)
}

pub spec fn History.batch_after(self, previous: Int) -> [Entry] {
  if 0 <= previous < @entries.size and previous < @entries[previous].batch_end <= @entries.size {
    @entries[previous..@entries[previous].batch_end]
  } else {
    []
  }
}

pub spec fn History.table_at(self, number: Int) -> Herd {
  if 0 < number <= @tables.size { @tables[number - 1] } else { Herd() }
}

pub spec fn History.time_at(self, number: Int) -> Moment? {
  if 0 < number <= @entries.size { @entries[number - 1].at } else { none }
}

pub spec fn History.last_table(self) -> Herd { @table_at(@entries.size) }

// True if these entries, numbered on from `previous`, are the changes from one table to the other.
pub spec fn leads(entries: [Entry], previous: Size, before: Herd, after: Herd) -> Bool {
  batch.follows(entries, previous)
    and herd.accounts_for(entries.map(entry => entry.change()), before, after)
}

// True if the entries are numbered 1, 2, 3 and so on, and each batch leads from the table before it
// to its own.
pub spec fn History.is_sound(self) -> Bool {
  @tables.size == @entries.size
    and (every i in 0..@entries.size {
      @entries[i].number == i + 1 and i < @entries[i].batch_end <= @entries.size
    })
    and every previous: Size {
      if @has_batch_after(previous) {
        leads(
          @batch_after(previous),
          previous,
          @table_at(previous),
          @table_at(@entries[previous].batch_end),
        )
      }
    }
}

pub spec fn History.with_batch(self, entries: [Entry], table: Herd) -> History {
  History { entries: @entries + entries, tables: @tables + entries.map(_ => table) }
}

// Every feed starts as this one.
pub proof fn an_empty_history_is_sound() { claim History { entries: [], tables: [] }.is_sound() }

// Adding a batch keeps a history sound, and changes none of its other batches.
pub proof fn a_batch_extends(past: History, entries: [Entry], previous: Size, table: Herd) {
  require past.is_sound(), previous == past.entries.size, entries.size > 0
  require leads(entries, previous, past.last_table(), table)

  spec next = past.with_batch(entries, table)
  claim next.is_sound() and identical(next.last_table(), table)
  claim every at: Size {
    next.has_batch_after(at) == (past.has_batch_after(at) or at == previous)
  }

  claim every at: Size {
    if past.has_batch_after(at) { identical(next.batch_after(at), past.batch_after(at)) }
  }

  claim identical(next.batch_after(previous), entries)
}

// A batch leads to its table from any table that equals the one before it.
pub proof fn a_batch_leads_on(past: History, entries: [Entry], previous: Size, table: Herd) {
  require past.is_sound(), past.has_batch_after(previous)
  require identical(entries, past.batch_after(previous)), table == past.table_at(previous)

  spec next = past.table_at(previous + entries.size)
  claim leads(entries, previous, table, next)

  prove leads(entries, previous, past.table_at(previous), next)
  herd.equal_tables_have_the_same_changes(
    entries.map(entry => entry.change()),
    past.table_at(previous),
    table,
    next,
  )
}
