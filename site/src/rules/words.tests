import ./office { ana, empty_day }

test "a lawyer never goes by just a title" {
  name = "{each("Dra.", "DRA", "Drª", "Dr(a).", "Doutora", "Adv.")} Ana"
  var day = empty_day()
  day.rename_lawyer(ana, name)
  expect short_name(day, ana) == name
}

// With or without a mark between the thousands, and with the other mark before any cents.
fn spellings(amount: Amount) -> List<Text> {
  (whole, cents) = (amount.units / 100, amount.units % 100)
  var found = List<Text>()
  for (thousands, decimal) in [(".", ","), (",", ".")] {
    for reais in ["{whole}", whole.with_commas().replace(",", thousands)] {
      found.push("{reais}{decimal}{cents.zero_pad(2)}")
      if cents % 10 == 0 { found.push("{reais}{decimal}{cents / 10}") }
      if cents == 0 { found.push(reais) }
    }
  }

  found
}

test "every spelling of an amount is read as that amount" (amount: Amount) {
  for text in spellings(amount) { expect read_money(text) == amount }
}

test "nothing else is read as an amount" {
  var text: Text = each("0", "1", "150", "1500")
  for _ in 0..each(0..=3) { text.add("{each(".", ",")}{each("5", "50", "505", "000")}") }
  if read_money(text) is some(amount) { expect spellings(amount).has(text) }
}
