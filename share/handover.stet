// The notes that a farmer writes for their helper. A form shows the message after each `where`.

pub type Phone = Text where it.char_count() <= 40, "Keep the phone number to 40 characters."
pub type Address = Text where it.char_count() <= 300, "Keep the address to 300 characters."
pub type Instructions = Text where it.char_count() <= 5_000, "Keep this to 5,000 characters."

pub data Handover { phone: Phone = "", address: Address = "", instructions: Instructions = "" }
