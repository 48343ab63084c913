// Measures and wraps text. An SVG can't ask its viewer how wide a text is, so these are estimates
// for Arial and Helvetica, on the generous side.
import unicode
import unicode/wrapping

pub fn width(text: Str, font_size: Int) -> Int {
  (text.char_list().sum(char => percent_of_em(char)) * font_size).ceil_div(100)
}

pub fn wrap(text: Str, font_size: Int, max_width: Int) -> List<Text> {
  wrapping.at_spaces(text, F64(max_width), part => F64(width(part, font_size)))
}

fn percent_of_em(char: Char) -> Int {
  written = "{char}"
  if " ijlftrI.,'-()".contains(written) { return 34 }
  if "@№ЉЊЮ".contains(written) { return 108 }
  if "mwMW%¼½¾—…™ÆæŒœŴΉΜΎΦΨωώΈЂЋЖМШЩЪЫфшщљњ".contains(written) { return 100 }
  columns = unicode.display_width(written)
  if unicode.is_upper(char) or "&©®ŵπψжмыю".contains(written) { return 78 * columns }
  if char is '!'..='~' { 58 } else { 66 * columns }
}

expect width("Wii", 100) == 168 and width("食堂", 10) > 20
expect wrap("East wing corridor", 12, 70) == ["East wing", "corridor"]
