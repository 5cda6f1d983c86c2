// A proposal that's refused because another is open carries that one's number in the refusal's
// code, so that the page can link to it.
const prefix = "already_open_"

pub fn code_for(number: Int) -> Text { "{prefix}{number}" }

// Returns none for the code of any other refusal.
pub fn number_in(code: Str) -> Int? { (try code.strip_prefix(prefix)).to_int() }
