// Written times that can't be put in order.

// Takes a time that has been accepted. A Moment has no leap seconds, so 23:59:60.5 is read as
// 00:00:00.5, and would come after events that it really came before.
pub fn is_in_leap_second(written: Str) -> Bool {
  written.split(':').get(2) is some(seconds) and seconds.starts_with("60")
}
