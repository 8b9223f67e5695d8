// The values that people type. A form shows the message that follows each `where`.

pub type Name = Text
  where not it.is_blank() and it.char_count() <= 100, "Enter a name of up to 100 characters."

pub type Line = Text where it.char_count() <= 200, "Keep this to 200 characters."
pub type Notes = Text where it.char_count() <= 2_000, "Keep the notes to 2,000 characters."

pub type RoomCount = Int where 0 <= it <= 500, "Enter a number of rooms from 0 to 500."
pub type MinimumStay = Int where 1 <= it <= 14, "Enter a number of nights from 1 to 14."

pub type Money = Decimal(2)
pub type Price = Money where 0 <= it <= 1_000_000, "Enter a price from 0 to 1,000,000."

// Each of these is written with two decimals, as Money is.
pub table Currency | code: Str | title: Str {
  usd              | "USD"     | "US dollar"
  eur              | "EUR"     | "Euro"
  gbp              | "GBP"     | "Pound sterling"
  cad              | "CAD"     | "Canadian dollar"
  aud              | "AUD"     | "Australian dollar"
  nzd              | "NZD"     | "New Zealand dollar"
  chf              | "CHF"     | "Swiss franc"
  inr              | "INR"     | "Indian rupee"
  mxn              | "MXN"     | "Mexican peso"
  zar              | "ZAR"     | "South African rand"
}
