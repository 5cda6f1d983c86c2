// What people type, apart from names. A form shows the message that follows each `where`.

pub type Note = Text
  where not it.is_blank() and it.char_count() <= 1_000,
    "Write something, in up to 1,000 characters."

pub type Output = Text where it.char_count() <= 10_000, "Keep the output to 10,000 characters."

pub type Link = Text
  where (it.starts_with("https://") or it.starts_with("http://")) and it.size <= 500,
    "Enter an address that starts with https://, of up to 500 characters."

// Why a proposer thinks that a test is unreliable.
pub data Evidence { summary: Note, link: Link? = none, output: Output = "" }
