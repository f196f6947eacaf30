import unicode

// Every punctuation mark, space, control and invisible character, and the symbols on a keyboard.
fn marks() -> List<Char> {
  var found = List<Char>()
  for category in ["P", "Z", "Cc", "Cf"] {
    ranges = unicode.category_ranges(category) else panic("that's a category")
    for range in ranges.chunks(2) {
      for code in range[0]..=range[1] { found.push(Char(code)) }
    }
  }

  for symbol in "´`¨^~+=<>|$°®".chars { found.push(symbol) }
  found
}

test "only a name's letters and digits decide whether a bar matches it" {
  plain = Lawyer { name: "Ana", barred: ["Viação Ipê 21"] }
  for mark in marks() {
    spelled = "{mark}VIACAO{mark}IPE 21{mark}S{mark}A{mark}"
    expect plain.is_barred_from(spelled)
    expect Lawyer { name: "Ana", barred: [spelled] }.is_barred_from("Viação Ipê 21")
    expect not plain.is_barred_from("Viação{mark}Ipê 22")
    expect not plain.is_barred_from("Viação{mark}Ipu 21")
  }
}
