// A proposal may be refused because another is open for its test, or has switched that off. The
// refusal's code then carries the other's number, so that the page can link to it.
pub fn already_open(number: Int) -> Text { "already_open_{number}" }

pub fn already_off(number: Int) -> Text { "already_off_{number}" }

// Returns none for the code of any other refusal.
pub fn number_in(code: Str) -> Int? {
  (code.strip_prefix("already_open_") else try code.strip_prefix("already_off_")).to_int()
}
