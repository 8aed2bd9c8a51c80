// Finds the action rows of a log that are also in a log before it.
import ./events { Entry }

// A file's actions only go into the set when another file follows, so a single log never pays for
// hashing them.
pub type RepeatFinder {
  pub readonly in_this_file: List<Entry> = [],
  pub readonly in_earlier_files: Set<Entry> = Set(),
}

pub fn RepeatFinder.new() -> RepeatFinder { RepeatFinder {} }

pub fn RepeatFinder.start_file(edit self) {
  @in_earlier_files.extend(@in_this_file)
  @in_this_file.clear()
}

pub fn RepeatFinder.add(edit self, take action: Entry) { @in_this_file.push(action) }

pub fn RepeatFinder.count(self) -> Int {
  @in_this_file.count(action => @in_earlier_files.has(action))
}
