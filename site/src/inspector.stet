// Which pipe or outlet is open in a dialog.
import ./rules/network { Id }

pub var opened: Id? = none

pub fn open(id: Id) { @opened = id }

pub fn close() { @opened = none }
