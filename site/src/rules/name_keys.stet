// What's left of a name once its spelling is set aside. Two names are the same if their keys are.
import text_search
import unicode

// A court may spell "Viação Ipê S/A" as "VIACAO IPE S.A.", so names are compared by just their
// letters and digits, without case or accents.
pub fn name_key(name: Str) -> Text {
  var key = ""
  for letter in text_search.fold(name).chars {
    if unicode.is_letter(letter) or unicode.is_digit(letter) { key.push_char(letter) }
  }

  key
}

expect name_key("Viação Ipê S/A") == name_key(" VIACAO  IPE S.A.")
expect name_key("Banco Aurora") != name_key("Banco Áureo")

// This is `name_key`, with a dot wherever two digits are parted, since Sala 1.11 isn't Sala 11.1.
pub fn room_key(name: Str) -> Text {
  var key = "", ends_in_digit = false, has_gap = false
  for char in text_search.fold(name).chars {
    is_digit = unicode.is_digit(char)
    if is_digit or unicode.is_letter(char) {
      if is_digit and ends_in_digit and has_gap { key.push('.') }
      key.push_char(char)
      ends_in_digit = is_digit
      has_gap = false
    } else if not unicode.is_default_ignorable(char) {
      has_gap = true
    }
  }

  key
}

expect room_key("sala 1-11") == room_key("Sala 1.11")
expect room_key("Sala 1.11") != room_key("Sala 11.1")
