// Notices a file that another program has changed, such as a chapter that's still being exported.

import io

// A file's identity, size and time of last change. It's none if the file is missing.
pub type Version = io.Stat?

pub type Changed {}

pub fn of(path: Path) -> Version { io.stat(path) }

// Fails unless the file is still at the version that it had earlier.
pub fn confirm(path: Path, earlier: Version) {
  claim succeeds == (of(path) returned earlier)
  claim if succeeds { of never failed }

  if of(path) != earlier { fail Changed {} }
}
