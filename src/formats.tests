// Plays herd programs of many formats. It writes both the layout and the file from a drawn Format,
// and shares no code with their readers.
import ./samples { Cow }

type Gap = Int where 0 <= it <= 3
pub type TextStyle = spaces | zero_ended | pascal
pub type NumberStyle = little | big | wide_signed | float | digits
pub type Marks = live | deleted | both
pub type Counts = slots | live | slots_and_deleted | all | all_with_excess
pub type CodePage = windows1252 | cp437 | cp850

pub data Format {
  code_page: CodePage,
  counts: Counts,
  count_style: NumberStyle,
  marks: Marks,
  tag_style: TextStyle,
  name_style: TextStyle,
  weight_style: NumberStyle,
  first_part: Gap,  // which of the status, the tag, the name and the weight a record starts with
  gap: Gap,         // how many unused bytes there are around each part
  has_end_mark: Bool,
}

// Each part of a header or a record gets this much room, and may use less.
const room = 10

fn Format.offset_of(self, part: Int) -> Int { @gap + (part + 4 - @first_part) % 4 * (room + @gap) }
fn Format.size(self) -> Int { @gap + 4 * (room + @gap) }

table number_field(style: NumberStyle) -> Str {
  :little      => `"size": 2, "type": "unsigned"`
  :big         => `"size": 4, "type": "unsigned", "byte_order": "big"`
  :wide_signed => `"size": 8, "type": "signed"`
  :float       => `"size": 8, "type": "float", "byte_order": "big"`
  :digits      => `"size": 6, "type": "text"`
}

fn number_bytes(style: NumberStyle, number: Int) -> List<u8> {
  match style {
    :little => concat([u16(number).le_bytes()])
    :big => concat([u32(number).be_bytes()])
    :wide_signed => concat([u64(number).le_bytes()])
    :float => concat([F64(number).bits().be_bytes()])
    :digits => concat(["{number}".pad_start(6)])
  }
}

table text_field(style: TextStyle) -> Str {
  :pascal => `"size": 10, "type": "pascal_text"`
  else    => `"size": 10, "type": "text"`
}

fn Format.text_bytes(self, style: TextStyle, text: Str) -> List<u8> {
  o_umlaut: u8 = if @code_page is :windows1252 { 0xf6 } else { 0x94 }
  letters = text.char_list().map(letter => if letter == 'ö' { o_umlaut } else { u8(Int(letter)) })
  match style {
    :spaces => letters + List.filled(room - letters.size, u8(' '))
    :zero_ended => letters + [0]
    :pascal => [u8(letters.size)] + letters
  }
}

fn Format.placed(self, name: Str, part: Int, rest: Str) -> Text {
  "\"{name}\": \{\"offset\": {@offset_of(part)}, {rest}}"
}

pub fn Format.layout(self) -> Text {
  count = number_field(@count_style)
  var header: List<Text> = ["\"constants\": [\{\"offset\": {@offset_of(0)}, \"hex\": \"4d4f4f\"}]"]
  if @counts is not :live { header.push(@placed("slot_count", 1, count)) }
  if @counts is not :slots | :slots_and_deleted { header.push(@placed("live_count", 2, count)) }
  if @counts is not :slots | :live { header.push(@placed("deleted_count", 3, count)) }

  var record: List<Text> = [@placed("tag", 1, text_field(@tag_style))]
  if @marks is not :deleted { record.push(@placed("live", 0, `"hex": "0000"`)) }
  if @marks is not :live { record.push(@placed("deleted", 0, `"hex": "00ff"`)) }
  name = @placed("name", 2, text_field(@name_style))
  weight = @placed("weight", 3, number_field(@weight_style))
  record.push("\"fields\": \{{name}, {weight}}")

  var top: List<Text> = [
    "\"encoding\": \"{@code_page.name}\"",
    "\"header\": \{\"size\": {@size() + 1}, {header.join(", ")}}",
    "\"record\": \{\"size\": {@size()}, {record.join(", ")}}",
    "\"ignore_excess\": {@counts is :all_with_excess}",
  ]

  if @has_end_mark { top.push(`"end_mark": "1a00"`) }
  "\{{top.join(", ")}}"
}

fn Format.laid_out(self, parts: [List<u8>], junk: u8) -> List<u8> {
  var bytes = List.filled(@size(), junk)
  for index, part in parts {
    for at, byte in part { bytes[@offset_of(index) + at] = byte }
  }

  bytes
}

// Every byte that means nothing is `junk`.
pub fn Format.file(self, cows: [Cow], junk: u8) -> List<u8> {
  deleted = cows.count(cow => cow.is_deleted)
  counts = [cows.size, cows.size - deleted, deleted].map(count => number_bytes(@count_style, count))
  var file = @laid_out([concat(["MOO"])] + counts, junk) + [junk]
  for cow in cows {
    parts: List<List<u8>> = if cow.is_deleted {
      [[0, 0xff]]
    } else {
      [
        [0, 0],
        @text_bytes(@tag_style, cow.tag),
        @text_bytes(@name_style, cow.name),
        number_bytes(@weight_style, cow.weight),
      ]
    }

    file.append(@laid_out(parts, junk))
  }

  if @has_end_mark { file.extend([0x1a, 0]) }
  if @counts is :all_with_excess { file.grow_by(Int(junk), junk) }
  file
}
