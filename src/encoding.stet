// The one-byte character sets of DOS and early Windows. Every byte has its own character in each,
// so any name can be read, and two that differ never look the same.
import json { Json }

pub type Encoding = windows1252 | cp437 | cp850
pub Encoding is Json

// The characters for the bytes from 128 up. Those below are ASCII.
const windows1252: List<Char> = (
  "€\u{81}‚ƒ„…†‡ˆ‰Š‹Œ\u{8d}Ž\u{8f}\u{90}‘’“”•–—˜™š›œ\u{9d}žŸ"
    + "\u{a0}¡¢£¤¥¦§¨©ª«¬\u{ad}®¯°±²³´µ¶·¸¹º»¼½¾¿"
    + "ÀÁÂÃÄÅÆÇÈÉÊËÌÍÎÏÐÑÒÓÔÕÖ×ØÙÚÛÜÝÞß"
    + "àáâãäåæçèéêëìíîïðñòóôõö÷øùúûüýþÿ"
).char_list()

const cp437: List<Char> = (
  "ÇüéâäàåçêëèïîìÄÅÉæÆôöòûùÿÖÜ¢£¥₧ƒ"
    + "áíóúñÑªº¿⌐¬½¼¡«»░▒▓│┤╡╢╖╕╣║╗╝╜╛┐"
    + "└┴┬├─┼╞╟╚╔╩╦╠═╬╧╨╤╥╙╘╒╓╫╪┘┌█▄▌▐▀"
    + "αßΓπΣσµτΦΘΩδ∞φε∩≡±≥≤⌠⌡÷≈°∙·√ⁿ²■\u{a0}"
).char_list()

const cp850: List<Char> = (
  "ÇüéâäàåçêëèïîìÄÅÉæÆôöòûùÿÖÜø£Ø×ƒ"
    + "áíóúñÑªº¿®¬½¼¡«»░▒▓│┤ÁÂÀ©╣║╗╝¢¥┐"
    + "└┴┬├─┼ãÃ╚╔╩╦╠═╬¤ðÐÊËÈıÍÎÏ┘┌█▄¦Ì▀"
    + "ÓßÔÒõÕµþÞÚÛÙýÝ¯´\u{ad}±‗¾¶§÷¸°¨·¹³²■\u{a0}"
).char_list()

pub fn Encoding.decode(self, bytes: [u8]) -> Text {
  upper_half = match self {
    :windows1252 => windows1252[..]
    :cp437 => cp437[..]
    :cp850 => cp850[..]
  }

  var text = ""
  for byte in bytes {
    text.push_char(if byte < 128 { Char(byte) } else { upper_half[byte - 128] })
  }

  text
}

expect Encoding.windows1252.decode(['B', 0xf8, 0x80]) == "Bø€"
expect Encoding.cp437.decode(['B', 0x9b, 0x84]) == "B¢ä"
expect Encoding.cp850.decode(['B', 0x9b, 0x84]) == "Bøä"

test "every byte has a character of its own" {
  encoding = each(Encoding.all)
  expect Set.of(List.filled_by(256, byte => encoding.decode([u8(byte)]))).size == 256
}
