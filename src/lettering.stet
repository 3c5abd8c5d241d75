// How much room text takes in a picture. The viewer chooses the font, so these widths are generous:
// they're at least those of DejaVu Sans, which is wider than the other usual ones.
import unicode

pub table Style | pixels_per_em: F64 {
  plain         | 13.0
  title         | 20.0  // It's 17 pixels high, and bold letters are wider.
}

fn ems(letter: Char) -> F64 {
  match letter {
    ' ' | '.' | ',' | ':' | 'i' | 'j' | 'l' => 0.34
    '(' | ')' | '-' | 'f' | 'r' | 't' => 0.42
    'm' | 'w' | 'M' | 'W' | '%' | '@' => 1.0
    '0'..='9' | 'a'..='z' | '°' => 0.64
    '!'..='~' => 0.84
    else => 2.0
  }
}

pub fn Style.width(self, text: Str) -> F64 { @pixels_per_em * text.char_list().sum(ems) }

// Breaks the text into lines that fit the room, after a space where it can. Nothing is left out.
pub fn Style.wrap(self, text: Str, room: F64) -> List<Text> {
  var lines = List<Text>(), line = ""
  for piece in @pieces(text, room) {
    if not line.is_empty() and @width(line) + @width(piece) > room {
      lines.push(replace(edit line, ""))
    }

    line += piece
  }

  lines + [line]
}

// The words, each with the space after it. A word that's too long for a line comes as letters.
fn Style.pieces(self, text: Str, room: F64) -> List<Text> {
  var words = text.split(' ').map(word => Text(word))
  for at in 1..words.size { words[at - 1] += " " }
  words.flat_map(word => {
    if @width(word) <= room {
      List.filled(1, word)
    } else {
      unicode.graphemes(word).map(letter => Text(letter))
    }
  })
}
