// Which sheet or dialog is open over the page, if any.
import ./rules/hearing { HearingId, RoomId }

// `heard` is a case's sheet, with its form for "It was heard" open.
pub type Sheet = case(HearingId) | heard(HearingId) | room(RoomId) | listing(HearingId?) | paste

pub var shown: Sheet? = none

pub fn open(sheet: Sheet) { @shown = sheet }

pub fn close() { @shown = none }
