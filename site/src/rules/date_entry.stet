// What has been typed into a date field since it last had the plan's date.
//
// What the field shows isn't enough to go by. The browser makes a 13th month into the 12th and a
// day of 00 into 01, so a date counts only if the digits that were pressed spell it.
import time
import ./cargo { Day }

pub type DateEntry { digits: Text = "", has_gone_back: Bool = false, is_typing: Bool = false }

pub fn DateEntry.new() -> DateEntry { DateEntry {} }

pub fn DateEntry.press(edit self, key: Str, shift: Bool, alt: Bool) {
  opens_calendar = key == " " or key == "F4" or (alt and key == "ArrowDown")
  @is_typing = not opens_calendar
  match key {
    "0" | "1" | "2" | "3" | "4" | "5" | "6" | "7" | "8" | "9" => {
      if @has_gone_back { (@digits, @has_gone_back) = ("", false) }
      @digits += key
    }
    "ArrowUp" | "ArrowDown" | "Backspace" | "Delete" if not alt => @digits = ""
    "ArrowLeft" => @has_gone_back = true
    "Tab" if shift => @has_gone_back = true
    else => {}
  }
}

// A click goes to one of the field's parts, or opens its calendar.
pub fn DateEntry.click(edit self) { (@has_gone_back, @is_typing) = (true, false) }

// Whether the field has changed to this date because it was picked from the calendar. It also
// changes with no key when a part that has just a 0 is left, and becomes 01.
pub fn DateEntry.is_picked(self, shown: time.Date?) -> Bool {
  is_filled_in =
    @digits.ends_with("0") and shown is some(date) and spell(@digits + "1", parts_of(date))
  not @is_typing and not is_filled_in
}

// The day that was entered, unless it has to be refused.
pub fn DateEntry.day(self, shown: time.Date?) -> Day? {
  date = try shown
  if spell(@digits, parts_of(date)) { Day.of(date.day_number()) } else { none }
}

fn parts_of(date: time.Date) -> List<Int> { [date.month, date.day, date.year] }

// Whether the digits are some of these parts, one after another. Their order goes by the language.
fn spell(digits: Str, parts: [Int]) -> Bool {
  if digits.is_empty() { return true }
  for i, part in parts {
    for written in ["{part}", part.zero_pad(2)] {
      rest = digits.strip_prefix(written) else continue
      if spell(rest, parts[..i] + parts[i + 1..]) { return true }
    }
  }

  false
}
