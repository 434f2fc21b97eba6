// Which dialog is open, if any.

pub type Dialog =
  | help
  | positions
  | list
  | part(index: Size?)
  | group(index: Size?)
  | pair(index: Size?)

pub var shown: Dialog? = none

pub fn open(dialog: Dialog) { @shown = dialog }

pub fn close() { @shown = none }
