// Which clients' names a bar covers.
import text_search
import unicode
import ./name_keys { name_key }

// A bar mustn't be missed because one of the names leaves off the company's "S.A." or "Ltda.".
pub fn client_key(client: Str) -> Text {
  claim never panics
  claim terminates

  less_company_form(name_key(client))
}

fn less_company_form(letters: Str) -> Text {
  claim never panics
  claim terminates

  var key: Text = letters
  while key.size > 2 {
    key = "{key.strip_suffix("ltda") else (key.strip_suffix("sa") else break)}"
  }

  key
}

expect client_key("Banco Aurora S. A.") == client_key("Banco Aurora")
expect client_key("Nossa Casa Ltda.") == client_key("NOSSA CASA")
expect client_key("Banco Aurora") != client_key("Banco Aurora Seguros")

// A client's name, with the keys that each bar is compared with.
pub type Client { name: Text, letters: Text, key: Text }

pub fn Client.new(name: Str) -> Client {
  letters = name_key(name)
  Client { name, key: less_company_form(letters), letters }
}

// A bar covers the client that it names, and any other whose name has its words.
pub fn Client.is_covered_by(self, bar: Str) -> Bool {
  claim never panics
  claim terminates

  key = client_key(bar)
  if key == @key { return true }

  // Few names even have the bar's letters, and that's quicker to see.
  @letters.contains(key) and has_words(letters_of(@name), own_words(letters_of(bar)))
}

// What comes before a letter. A mark with no space beside it may part two words, as in
// "BANCO-AURORA", or be inside one, as in "D'Ouro".
type Gap = nothing | mark | space

data Letter { gap: Gap, char: Char }

// A name's letters and digits, without case or accents.
fn letters_of(name: Str) -> List<Letter> {
  var letters = List<Letter>(), gap = Gap.space
  for char in text_search.fold(name).chars {
    if unicode.is_letter(char) or unicode.is_digit(char) {
      letters.push(Letter { gap, char })
      gap = :nothing
    } else if gap != :space {
      gap = if char.is_space() { :space } else { :mark }
    }
  }

  letters
}

const company_forms: List<List<Letter>> = [letters_of("S.A."), letters_of("Ltda.")]

// Leaves off a final "S.A." or "Ltda.", but not the end of a word such as "Casa".
fn own_words(bar: [Letter]) -> [Letter] {
  for form in company_forms {
    start = bar.size - form.size
    if start >= 0 and has_words_at(bar, form, start) { return bar[..start] }
  }

  bar
}

fn has_words(name: [Letter], words: [Letter]) -> Bool {
  if words.is_empty() { return false }
  for start in 0..=name.size - words.size {
    if has_words_at(name, words, start) { return true }
  }

  false
}

// The first of the words has a space before it, so none of them can begin in the middle of another.
fn has_words_at(name: [Letter], words: [Letter], start: Size) -> Bool {
  proved require start + words.size <= name.size

  for i, wanted in words {
    found = name[start + i]
    if found.char != wanted.char { return false }
    if (found.gap, wanted.gap) is (:nothing, :space) | (:space, :nothing) { return false }
  }

  name.get(start + words.size)?.gap != :nothing
}
