// Splits a schedule into words, and keeps the punctuation between them for the rules that need it.
part of schedule

// A word, or one of the signs - – & / and ; which are words by themselves.
data Word {
  gap: Text,      // the spaces, dots and commas before it
  written: Text,  // its own characters, with A to Z in lower case
  key: Text,      // what it's read as
}

fn Word.is_and(self) -> Bool { @key is "and" | "/" }

fn Word.follows_comma(self) -> Bool { @gap.has(',') }

// The comma in "2nd, last" stands for an "and", which tells it from "2nd last".
fn Word.is_last_after_comma(self) -> Bool { @written.starts_with("last") and @gap.ends_with(", ") }

// A schedule's words, and the position of the next to be read. Each of its pieces ends with a
// semicolon here, even the last.
type Words { all: List<Word> = [], at: Size = 0 }

fn Words.of(text: Str) -> Words {
  var words = Words {}, gap = "", written = ""
  for char in "{with_half_days_apart(text.lower_ascii())};".chars {
    if char is '.' | ',' or char.is_space() {
      words.end_word(edit gap, edit written)
      gap.push_char(char)
    } else if char is '-' | '–' | '&' | '/' | ';' {
      words.end_word(edit gap, edit written)
      written.push_char(char)
      words.end_word(edit gap, edit written)
    } else {
      written.push_char(char)
    }
  }

  words
}

// An "am" or "pm" has to be one word of its own, so "a.m." loses its first dot and "8am" gains a
// space. That's safe anywhere, since no other word of a schedule has those letters together.
fn with_half_days_apart(text: Str) -> Text {
  text.replace("a.m", "am").replace("p.m", "pm").replace("am", " am").replace("pm", " pm")
}

// Adds the word that has been gathered, if there is one, and makes way for the next.
fn Words.end_word(edit self, edit gap: Text, edit written: Text) {
  if written.is_empty() { return }
  if key_of(written) is some(key) {
    @all.push(Word { gap: replace(edit gap, ""), written: replace(edit written, ""), key })
  } else {
    gap += replace(edit written, "")
  }
}

// This is none for apostrophes alone.
fn key_of(written: Str) -> Text? {
  if written.bytes.all(byte => byte.is_letter() or byte.is_digit()) { return written }
  match written {
    "-" | "–" => "to"
    "&" => "and"
    else => names.words(written).first()
  }
}

// The next word of this piece, or none at its semicolon.
fn Words.next(self) -> Str? {
  if @all[@at].written == ";" { none } else { @all[@at].key }
}

fn Words.is_at_comma(self) -> Bool { @all[@at].follows_comma() }

fn Words.is_finished(self) -> Bool { @at == @all.size }

fn Words.skip(edit self, phrase: Str) -> Bool {
  var end = @at
  for expected in phrase.words() {
    if @all[end].key != expected { return false }
    end += 1
  }

  @at = end
  true
}

fn Words.skip_and(edit self) -> Bool { @skip("and") or @skip("/") }

fn Words.skip_to(edit self) -> Bool { @skip("to") or @skip("through") or @skip("thru") }

fn Words.skip_semicolon(edit self) -> Bool { @next() is none and @skip(";") }
