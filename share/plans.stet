// What the foreman says about a job. A form shows the message that follows each `where`.

// Jobs are numbered from 1, so that the crew can call them out.
pub type JobId = Int

pub table Kind | label: Str {
  pole         | "Pole"
  span         | "Cable span"
  home         | "House wiring"
}

pub type Hours = Decimal(1)
pub type Estimate = Hours where 1 <= it.units <= 9_990, "Enter from 0.1 to 999 hours."

pub type JobName = Text
  where not it.is_blank() and it.char_count() <= 60, "Enter a name of up to 60 characters."

pub type Note = Text where it.char_count() <= 500, "Keep the note to 500 characters."

// A job with no `feeder` is fed straight from the supply.
pub data Plan { kind: Kind, name: JobName, hours: Estimate, feeder: JobId?, note: Note = "" }

// Why a job was sent back or reopened.
pub type Reason = Text
  where not it.is_blank() and it.char_count() <= 500, "Say what's wrong, in up to 500 characters."

// A job as someone saw it when they decided what to do. Every change gives it a new revision, so a
// late press can't act on a job that has been changed and changed back. Starting or stopping help
// is the exception, since a gang presses Help together, and it mustn't stop the holder's Finish.
pub data JobVersion { key id: JobId, revision: Int }

// A household's number, or "" if it has none.
pub type Phone = Text
  where it.size <= 20 and it.bytes.all(c => c is '0'..='9' | '+' | '-' | ' '),
    "Enter a number such as 01712-345678."
