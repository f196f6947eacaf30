// Which sheet is open over the page, if any.
import ./rules/hearing { HearingId, RoomId }

pub type Sheet = case(HearingId) | room(RoomId)

pub var shown: Sheet? = none

pub fn open(sheet: Sheet) { @shown = sheet }

pub fn close() { @shown = none }
