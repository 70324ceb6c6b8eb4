// Grandmother's handwriting. Each letter is a stroke of the pen, so it can be written out as you
// watch, and looks the same on a device that has no script font.

// A letter stands on the line y = 14. Small letters reach up to 7, and tall ones to 1.
table glyph(letter: u8) -> (F64, Str)? {
  'a'  => (7.2, "M5.4 7.8 C2 5.5 -0.5 12 1.6 13.8 C3.2 14.6 5 11 5.6 7.4 C5 11 5 15 7 13.2")
  'b'  => (6.6, "M1.8 1 C1.2 5 1 10 1 13.4 C5 15.6 7.4 8 4.4 7.2 C3 7 1.6 9 1.1 10.6")
  'c'  => (5.9, "M4.9 8 C3 5.4 -0.4 10 1.2 13 C2.2 14.8 4.4 13.8 5.6 12.6")
  'd'  => (7.3, "M5.2 8 C2 5.5 -0.5 12 1.6 13.8 C4 14.8 5.8 8 6.1 1 C5.2 8 4.8 15.6 7.1 13.2")
  'e'  => (6.0, "M1 10.9 C6 10.4 5.6 6.2 3 7.2 C0.4 8.4 0 14 3 14 C4 14 5 13.4 5.8 12.6")
  'f'  => (5.0, "M5.6 2 C3.4 -0.6 2.2 3 2.1 8 L1.8 17.6 M0 8 L4.8 7.4")
  'g'  => (6.9, "M5.3 7.8 C2 5.5 -0.5 12 1.6 13.6 C3.2 14.4 5 11 5.6 7.4 C5.2 13 5.6 20 2.4 19.8 C0 19.4 1 16.4 6.6 13.6")
  'h'  => (7.1, "M1.7 1 L1 14 C1.8 9 5.4 5 5.3 9 C5.2 12 5 15 6.9 13.2")
  'i'  => (3.6, "M1.5 7.3 C1 11 0.8 15.4 3.3 13.2 M1.7 4 l0.2 -0.3")
  'j'  => (3.8, "M2.2 7.3 C2 13 2.6 21 -1.2 19 M2.3 4 l0.2 -0.3")
  'k'  => (6.4, "M1.7 1 L1 14 M5.3 7 Q3.6 9.6 1.4 10.4 C3.4 11 4 15 6.1 13.6")
  'l'  => (3.8, "M2 1 C1.2 7 0.4 16.4 3.5 13.2")
  'm'  => (10.4, "M1.2 7.2 L1 14 C1.6 9 4.9 5 4.8 9 L4.7 13.6 C5.4 9 8.7 5 8.6 9 C8.5 12 8.3 15 10.2 13.2")
  'n'  => (7.1, "M1.2 7.2 L1 14 C1.8 9 5.4 5 5.3 9 C5.2 12 5 15 6.9 13.2")
  'o'  => (6.6, "M3.6 7.1 C0.4 7.4 -0.2 14 2.9 14 C6 14 6.8 7 2.8 7.6")
  'p'  => (6.7, "M1.4 7.2 L0.9 19.4 M1.3 10 C4 4.6 7 8 5.4 11.6 C4.4 14 2.6 14.2 1.3 13.4")
  'q'  => (7.0, "M5.3 7.8 C2 5.5 -0.5 12 1.6 13.6 C3.2 14.4 5 11 5.6 7.4 L5 19.4 L7 17.6")
  'r'  => (5.3, "M1.1 7.2 L1.1 14 C1.4 9.6 3 6.2 5.1 7.6")
  's'  => (5.6, "M4.7 7.7 C2.4 6 0 8.6 2.4 10.2 C6.6 12.6 3 15.2 0.5 13.2")
  't'  => (5.1, "M2.4 3 C1.8 8 0.8 16.4 4.8 13.1 M0 7.5 L4.9 7")
  'u'  => (7.2, "M1.3 7.2 C-0.2 16 4 15.6 5.6 7.2 C5 11 5 15 7 13.2")
  'v'  => (6.2, "M0.6 7.3 Q2 10 2.6 14 Q5 11 5.6 7")
  'w'  => (9.4, "M0.9 7.3 C0.6 16 3.6 15 4.7 8.6 C4.6 16.4 8.6 15 8.5 7")
  'x'  => (6.2, "M0.8 7.3 Q3 10 5.4 14 M5.4 7.2 L0.6 14")
  'y'  => (6.9, "M1.2 7.2 C0 15.6 4 15.2 5.6 7.2 C5.2 13 5.6 20 2.4 19.8 C0 19.4 1 16.4 6.6 13.6")
  'z'  => (6.2, "M0.9 7.6 L5.2 7.2 L0.7 14 L5.7 13.6")
  'A'  => (9.6, "M0.4 14.2 Q3 8 5.2 1.4 Q6.8 8 8.6 14 M1.4 10 L8.4 9.2")
  'I'  => (5.8, "M3 1.8 L2.6 13.8 M0.8 2 L5.4 1.5 M0.4 14.1 L5 13.7")
  'N'  => (9.8, "M1 14.2 L1.7 1.8 Q4.4 9 8 13.8 Q8.4 6 9 1.2")
  'W'  => (12.6, "M0.8 1.8 Q1.4 9 3 14 Q5 10 6.3 5 Q7.2 10 8.9 14 Q11.4 8 12 1.2")
  '.'  => (3.0, "M1.2 13.7 l0.3 0.1")
  ','  => (3.0, "M1.5 13.3 q0.2 1.6 -1 2.8")
  else => none
}

// `order` counts the letters before this one in the whole text.
data Stroke { path: Text, x: F64, order: Int }
data Word { strokes: List<Stroke> = [], width: F64 = 0.0 }

pub fn can_write(text: Str) -> Bool {
  text.bytes.all(letter => letter == ' ' or glyph(letter) is not none)
}

fn spell(text: Str) -> List<Word> {
  var words = List<Word>(), order = 0
  for letters in text.words() {
    var word = Word {}
    for letter in letters.bytes {
      (width, path) = glyph(letter) else panic("there's no stroke for this letter")
      word.strokes.push(Stroke { path, x: word.width, order })
      word.width += width
      order += 1
    }

    words.push(word)
  }

  words
}

// The letters lean, and wander a little from the line.
fn placement(stroke: Stroke) -> Text {
  wobble = (F64(stroke.order) * 2.3).sin()
  "translate({stroke.x + 2.5} {wobble * 0.35}) skewX({wobble * 1.5 - 11.0})"
}

// While `is_wet`, the letters appear one after another.
pub view Handwriting(text: Str, is_wet: Bool = false) {
  <span class="sr-only">{text}</span>
  <span class="handwriting" class.wet={is_wet} aria-hidden="true" key={text}>
    for at, word in spell(text) key at {
      <svg viewBox="0 0 {word.width} 20" style.width="{word.width / 15.0}em">
        for stroke in word.strokes key stroke.order {
          <path
            d={stroke.path}
            pathLength="1"
            transform={placement(stroke)}
            style.animation-delay="{stroke.order * 22}ms"
          />
        }
      </svg>
    }
  </span>
}
