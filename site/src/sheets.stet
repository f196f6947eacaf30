// Which sheet or dialog is open over the page, if any.
import ./rules/hearing { HearingId, RoomId }

pub type Sheet = case(HearingId) | room(RoomId) | listing(HearingId?) | paste

pub var shown: Sheet? = none

pub fn open(sheet: Sheet) { @shown = sheet }

pub fn close() { @shown = none }
