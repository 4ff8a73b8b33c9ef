// Which contents of the career's file are this copy's own, and so may be saved over. This module
// has the rule, and src/career_folder.stet looks at the disk for it.

// These are Frozen because the interface copies its state at every key.
pub type OwnSaves {
  // The file as this copy last read or saved it.
  pub readonly confirmed: Frozen<List<u8>>,
  // What this copy could have left there since, in saves that seemed to fail.
  pub readonly unconfirmed: List<Frozen<List<u8>>> = [],
}

pub type Permission = granted | only_in_locked_folder | refused

pub fn OwnSaves.of(take contents: List<u8>) -> OwnSaves {
  OwnSaves { confirmed: Frozen.of(contents) }
}

pub fn OwnSaves.add_unconfirmed(edit self, take contents: List<u8>) {
  @unconfirmed.push_unique(Frozen.of(contents))
}

// Says whether `contents` may replace what the file holds, which is none if it's gone.
pub fn OwnSaves.permission(self, found: List<u8>?, contents: [u8]) -> Permission {
  held = found else return :refused
  if held == @confirmed.value { return :granted }
  if not @unconfirmed.any(tried => tried.value == held) { return :refused }

  // A save that seemed to fail went through. Saving the same bytes again takes nothing back, so
  // that's safe whoever has seen them.
  if held == contents { return :granted }

  // Any other save would take that one back. The lock keeps other copies from showing its reports,
  // but not once another folder has taken the locked one's place.
  :only_in_locked_folder
}
