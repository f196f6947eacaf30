// How long things take in this building, in minutes.
import json { Json }

pub type Length = Int where 1 <= it <= 120, "Enter from 1 to 120 minutes."
pub type Allowance = Int where 0 <= it <= 60, "Enter from 0 to 60 minutes."

pub data Timings {
  // What a hearing is taken to last until its room has shown a pace of its own.
  hearing: Length = 15,
  reading: Allowance = 5,
  corridor: Allowance = 1,
  per_floor: Allowance = 2,
}

pub Timings is Json
