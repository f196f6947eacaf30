// A lawyer on the team: their bars, and whether they're in the building.
import json { Json }
import ./client { Client, client_key }
import ./minutes { Minute }

pub type LawyerId = distinct Int

pub type Presence = here | out_until(Minute) | gone

// `barred` names the clients whom this lawyer may not represent.
pub data Lawyer { name: Text, barred: List<Text> = [], presence: Presence = :here }

pub Lawyer is Json

pub fn Lawyer.is_barred_from(self, client: Str) -> Bool {
  claim if @barred.has(client) { result }
  claim if @barred.any(bar => client_key(bar) == client_key(client)) { result }
  claim if @barred.is_empty() { not result }

  named = Client(client)
  @barred.any(bar => named.is_covered_by(bar))
}

pub fn Lawyer.is_away(self, now: Minute) -> Bool {
  match @presence {
    :here => false
    :out_until(back) => now < back
    :gone => true
  }
}
