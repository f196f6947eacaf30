// Which sheet is open over the page, if any.
import ./rules/hearing { HearingId }

pub type Sheet = case(HearingId)

pub var shown: Sheet? = none

pub fn open(sheet: Sheet) { @shown = sheet }

pub fn close() { @shown = none }
