// A herd file and a feed that a test can spell out in full.
// The header is a line with the counts of slots and of live records. Each record is a line with a
// mark, a tag and a weight, so "02 01\n 01600\n*09700\n" has cow 01, of 600 kg, and a deleted slot.
pub const text_layout = `{"header": {"size": 6,`
  + ` "slot_count": {"offset": 0, "size": 2, "type": "text"},`
  + ` "live_count": {"offset": 3, "size": 2, "type": "text"}},`
  + ` "record": {"size": 7, "live": {"offset": 0, "hex": "20"}, "deleted": {"offset": 0, "hex": "2a"},`
  + ` "tag": {"offset": 1, "size": 2, "type": "text"},`
  + ` "fields": {"kg": {"offset": 3, "size": 3, "type": "text"}}}}`

pub const first_at = "2027-01-04T06:00:00.123456Z"
pub const second_at = "2027-01-06T07:30:00.654321Z"

pub const first_batch = `{"number":1,"batch_end":2,"at":"2027-01-04T06:00:00.123456Z","change":"added","tag":"01","from":{},"to":{"kg":"600"}}`
  + "\n"
  + `{"number":2,"batch_end":2,"at":"2027-01-04T06:00:00.123456Z","change":"added","tag":"02","from":{},"to":{"kg":"480"}}`
  + "\n"

pub const second_batch = `{"number":3,"batch_end":4,"at":"2027-01-06T07:30:00.654321Z","change":"edited","tag":"01","from":{"kg":"600"},"to":{"kg":"615"}}`
  + "\n"
  + `{"number":4,"batch_end":4,"at":"2027-01-06T07:30:00.654321Z","change":"added","tag":"03","from":{},"to":{"kg":"500"}}`
  + "\n"

// This can stand in place of the first batch.
pub const batch_of_three = first_batch.replace(`"batch_end":2`, `"batch_end":3`)
  + `{"number":3,"batch_end":3,"at":"2027-01-04T06:00:00.123456Z","change":"added","tag":"03","from":{},"to":{"kg":"500"}}`
  + "\n"
