import random
import ./lawyer { Lawyer }

// Every punctuation mark, space, control and invisible character, and the symbols on a keyboard.
fn marks() -> List<Char> {
  var found = List<Char>()
  for category in ["P", "Z", "Cc", "Cf"] {
    ranges = unicode.category_ranges(category) else panic("that's a category")
    for range in ranges.chunks(2) {
      for code in range[0]..=range[1] { found.push(Char(code)) }
    }
  }

  for symbol in "´`¨^~+=<>|$°®".chars { found.push(symbol) }
  found
}

test "only a name's letters and digits decide whether a bar matches it" {
  plain = Lawyer { name: "Ana", barred: ["Viação Ipê 21"] }
  for mark in marks() {
    spelled = "{mark}VIACAO{mark}IPE 21{mark}S{mark}A{mark}"
    expect plain.is_barred_from(spelled)
    expect Lawyer { name: "Ana", barred: [spelled] }.is_barred_from("Viação Ipê 21")
    expect not plain.is_barred_from("Viação{mark}Ipê 22")
    expect not plain.is_barred_from("Viação{mark}Ipu 21")
  }
}

fn is_barred(bar: Str, client: Str) -> Bool {
  Lawyer { name: "Ana", barred: ["Conecta", bar] }.is_barred_from(client)
}

test "a bar covers a name that has its words, whole, together and in order" {
  for client in ["AURORA LTDA - ME", "Banco Aurora"] { expect is_barred("Aurora Ltda.", client) }
  expect not is_barred("Aurora Ltda.", "Auroral Seguros")
  for client in ["BANCO-AURORA Seguros", "BancoAurora"] { expect is_barred("Banco Aurora", client) }
  for client in ["Aurora", "Banco Nova Aurora", "Bco. Aurora"] {
    expect not is_barred("Banco Aurora", client)
  }
}

test "in a longer name, a mark may part two words or be inside one" {
  for mark in marks().filter(it => not it.is_space()) {
    expect is_barred("DOuro", "Clínica D{mark}Ouro ME")
    expect is_barred("D{mark}Ouro", "Clínica DOuro ME")

    // A soft hyphen or a mark of direction isn't punctuation, and leaves a word whole.
    if text_search.fold("{mark}").is_empty() { continue }
    expect is_barred("Banco Aurora", "Novo{mark}Banco{mark}Aurora{mark}ME")
    expect is_barred("Banco{mark}Aurora{mark}S{mark}A{mark}", "Novo Banco Aurora ME")
  }
}

test "a bar that has no words of its own doesn't cover everyone" {
  expect not is_barred(each("", "-", "S.A.", "Ltda."), each("Aurora S.A.", "Aurora Ltda. - ME"))
}

// Some of these begin or end as others do, or end as "S.A." does.
const words: List<Text> = ["banco", "aurora", "auroral", "casa", "ca", "ame", "me", "21"]

// Writes a name as a court might.
fn written(name: [Text], edit dice: random.Rng) -> Text {
  var text = ""
  for word in name {
    spellings: List<Text> = match word {
      "sa" => ["S.A.", "S/A", "S. A.", "SA"]
      else => [word, word.upper_ascii(), word.replace("a", "ã"), "({word})"]
    }

    text.add(spellings[dice.below(4)] + [" ", " - ", ", ", "\u{a0}"][dice.below(4)])
  }

  text
}

// The letters of a whole name, less each "sa" or "ltda" at its end.
fn stem(name: Str) -> Text {
  for ending in ["sa", "ltda"] {
    if name.size > 2 and name.strip_suffix(ending) is some(rest) { return stem(rest) }
  }

  name
}

test "a bar covers just the names that have its words, or that are spelled as it is" (seed: Int) {
  var dice = random.new(seed)
  forms: List<Text> = ["sa", "ltda"]
  for _ in 0..40 {
    bar = List.filled_by(1 + dice.below(2), _ => words[dice.below(words.size)])
    whole_bar = bar + forms.filter(form => form == ["sa", "ltda", ""][seed.floor_mod(3)])
    pool = words + forms + bar + bar
    client = List.filled_by(1 + dice.below(5), _ => pool[dice.below(pool.size)])
    expect is_barred(written(whole_bar, edit dice), written(client, edit dice))
      == (" {client.join(" ")} ".contains(" {bar.join(" ")} ")
        or stem(client.join("")) == stem(whole_bar.join("")))
  }
}
