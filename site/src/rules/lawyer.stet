import json { Json }
import text_search
import unicode
import ./minutes { Minute }

pub type LawyerId = distinct Int

pub type Presence = here | out_until(Minute) | gone

// `barred` names the clients whom this lawyer may not represent.
pub data Lawyer { name: Text, barred: List<Text> = [], presence: Presence = :here }

pub Lawyer is Json

// A bar mustn't be missed because a court spelled "Viação Ipê S/A" as "VIACAO IPE S.A.", so names
// are compared by just their letters and digits, without case or accents.
pub fn name_key(name: Str) -> Text {
  var key = ""
  for letter in text_search.fold(name).chars {
    if unicode.is_letter(letter) or unicode.is_digit(letter) { key.push_char(letter) }
  }

  key
}

expect name_key("Viação Ipê S/A") == name_key(" VIACAO  IPE S.A.")
expect name_key("Banco Aurora") != name_key("Banco Áureo")

// Nor must it be missed because one of the names leaves off the company's "S.A." or "Ltda.".
pub fn client_key(client: Str) -> Text {
  claim never panics
  claim terminates

  var key = name_key(client)
  while key.size > 2 {
    key = "{key.strip_suffix("ltda") else (key.strip_suffix("sa") else break)}"
  }

  key
}

expect client_key("Banco Aurora S. A.") == client_key("Banco Aurora")
expect client_key("Nossa Casa Ltda.") == client_key("NOSSA CASA")
expect client_key("Banco Aurora") != client_key("Banco Aurora Seguros")

pub fn Lawyer.is_barred_from(self, client: Str) -> Bool {
  claim if @barred.has(client) { result }
  claim if @barred.is_empty() { not result }

  key = client_key(client)
  @barred.any(name => client_key(name) == key)
}

pub fn Lawyer.is_away(self, now: Minute) -> Bool {
  match @presence {
    :here => false
    :out_until(back) => now < back
    :gone => true
  }
}
