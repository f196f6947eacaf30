// The practice day: forty cases, six rooms and five lawyers. Every name and number is made up.
import ./day { Day, Floor, Room }
import ./hearing { Listing, Matter, RoomId }
import ./lawyer { LawyerId }
import ./minutes { Minute }

pub const first_call = 9 * 60
const minutes_between_listings = 15

// Each room's floor and list. A letter is the initial of the lawyer whose case it is, and a dot is
// another firm's case. On paper nothing clashes.
const lists: List<(Floor, Text)> = [
  (1, "D.......D.BAAEE.."),
  (1, "A.D...BB.......DC"),
  (2, "..E...A..CC.B..BB"),
  (2, "...AADD.EE.E....."),
  (3, ".B.CC.....DD.C..A"),
  (3, "C..BEE.CA........"),
]

const team: List<(Text, List<Text>)> = [
  ("Ana Ribeiro", []),
  ("Bruno Tavares", ["Banco Aurora"]),
  ("Carla Menezes", []),
  ("Diego Nakamura", ["Voa Sabiá", "Conecta Telecom"]),
  ("Elisa Prado", ["Lojas Horizonte"]),
]

const clients: List<Text> = [
  "Banco Aurora", "Voa Sabiá", "Conecta Telecom", "Lojas Horizonte", "Luz do Vale",
]

const given_names: List<Text> = [
  "Marta", "João", "Lúcia", "Paulo", "Rita", "Sérgio", "Helena", "Otávio", "Nádia", "Fábio", "Iara",
]

const surnames: List<Text> = [
  "Souza", "Lima", "Araújo", "Farias", "Nunes", "Rocha", "Teles", "Moura", "Pires", "Gomes",
  "Brito", "Dantas", "Viana",
]

// The day as it stands before the first call.
pub fn sample_day() -> Day {
  var day = Day()
  for (name, barred) in team { day.set_bars(day.add_lawyer(name), barred) }

  for number, (floor, list) in lists {
    room = day.add_room(Room { name: "Room {number + 1}", floor })
    for position, initial in list.bytes {
      time = Minute(first_call + position * minutes_between_listings)
      match day.lawyers.keys().first_where(id => day.lawyers[id].name.bytes.first() == initial) {
        some(lawyer) => add_case(edit day, room, time, lawyer)
        none => _ = day.add_hearing(Listing { room, time })
      }
    }
  }

  day
}

fn add_case(edit day: Day, room: RoomId, time: Minute, lawyer: LawyerId) {
  proved require day.lawyers.has(lawyer)

  n = day.hearings.count((_, hearing) => hearing.is_ours())
  allowed = clients.filter(client => not day.lawyers[lawyer].is_barred_from(client))
  if allowed.is_empty() {
    panic("nobody on the practice day is barred from every client")
  }

  matter = Matter {
    number: "0{801_000 + n * 173}-{10 + n * 37 % 90}.2026.8.19.0001",
    client: allowed[n % allowed.size],
    claimant: "{given_names[n % given_names.size]} {surnames[n * 5 % surnames.size]}",
  }

  id = day.add_hearing(Listing { room, time, matter })
  day.hand_over(id, lawyer, 0)
  day.set_file_read(id, lawyer, true)
}
