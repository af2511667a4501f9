// Which of the toolbar's dialogs is open. The ending is the family trees, opening by themselves.
import ./latest
import ./shown
import ./trial

pub type Popup = new_match | families | rules

pub var current: Popup? = none

pub fn open(popup: Popup) {
  // New match has to warn of what's saved, which a tab that has fallen behind doesn't know yet.
  if popup == :new_match { latest.catch_up() }
  @current = popup
}

pub fn close() { @current = none }

// The trees wait for the last extinction to play out, and for any other dialog to close.
task open_ending {
  run while latest.position.is_over() and latest.turn > shown.old_turns

  await sleep(3s)
  await until (@current is none or @current == :families) and not trial.is_asking_to_keep
  open(:families)
}
