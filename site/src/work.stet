// Counts what's done to a doodle, so that the page can tell whether there's anything to lose.

pub type Work {
  count: Int = 0,         // This never falls, so no two revisions are alike.
  is_fresh: Bool = true,  // Nothing has been done since the sheet was new.
}

pub fn Work.new() -> Work { Work {} }

pub fn Work.note(edit self) {
  @count += 1
  @is_fresh = false
}

pub fn Work.start_afresh(edit self) { @is_fresh = true }

// This changes whenever work is done, and is none on an untouched sheet.
pub fn Work.revision(self) -> Int? {
  if @is_fresh { none } else { @count }
}

pub spec fn Work.was_noted_since(self, earlier: Work) -> Bool {
  @count > earlier.count and not @is_fresh
}
