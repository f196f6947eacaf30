import ./office { at }

test "a list is read by its headings, in Portuguese too, or else by position" {
  text = each(
    "Horário;Cliente;Sala;Juiz;Advogado;Autor;Processo\n9h30;Voa Sabiá;Sala 2;X;Ana;Maria;12",
    "\nSala 2\t09:30\tVoa Sabiá\tMaria\t12\tAna\n",
    "Sala 2, 9:30, Voa Sabiá, Maria, 12, Ana",
  )
  matter = Matter { number: "12", client: "Voa Sabiá", claimant: "Maria" }
  expect read_list(text)
    == [Line { room: "Sala 2", floor: none, time: at("9:30"), matter, lawyer: "Ana" }]
}

test "a row may stop after its time, which makes it another firm's" {
  text = each(
    "Room 1,9:00\nRoom 1,9:15,Voa,Maria,1,Ana",
    "Room 1;9:00\nRoom 1;9:15;Voa;Maria;1;Ana",
    "Room 1\t9:00\nRoom 1\t9:15\tVoa\tMaria",
  )
  expect read_list(text).map(line => line.matter is none) == [true, false]
}

test "a spreadsheet's afternoon time stays in the afternoon" {
  expect read_list("Room 1\t2:30:00 PM\tVoa").map(line => line.time) == [at("14:30")]
}

test "a mistake is reported with its row" {
  expect read_list("Room 1,9:00\nRoom 1,soon") fails BadList {
    reason: "Row 2: “soon” isn’t a time such as 09:30.",
  }

  expect read_list("Room 1,9:00,,Maria,1,Ana") fails BadList {
    reason: "Row 1: it has a lawyer but no client.",
  }

  expect read_list("Room,Time,Company\nRoom 1,9:00,Voa") fails BadList { .. }
  expect read_list(" \n").is_empty()
}

test "a mistake's row is numbered as its spreadsheet numbers it, blank rows and all" {
  expect read_list("Room;Time;Client\nRoom 1;9:00\n;;\n\nRoom 2;soon") fails BadList {
    reason: "Row 5: “soon” isn’t a time such as 09:30.",
  }
}

test "words for nobody are empty only in the lawyer's column, wherever that is" {
  matter = Matter { number: "?", client: "TBD", claimant: "A definir" }
  expect read_list("Advogado;Sala;Hora;Cliente;Autor;Processo\nTBD;Sala 1;9:00;TBD;A definir;?")
    == [Line { room: "Sala 1", floor: none, time: at("9:00"), matter, lawyer: "" }]
}

test "no text makes the reader panic" (text: Text) {
  _ = read_list(text) catch _ { [] }
}
