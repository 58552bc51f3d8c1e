// The code on a pallet's label, such as SG-0412.

// As it's typed or scanned.
pub type TypedLabel = Text
  where 1 <= it.trim().size <= 24 and it.trim().bytes.all(is_label_byte),
    "Use up to 24 letters, digits and hyphens."

fn is_label_byte(byte: u8) -> Bool { byte is 'A'..='Z' | 'a'..='z' | '0'..='9' | '-' }

// As it's saved. A held pallet can't be logged afresh by typing its label another way.
pub fn normalized(typed: Str) -> Text { typed.trim().upper_ascii() }

expect normalized(" sg-0412 ") == "SG-0412"
expect TypedLabel.of(each("", " ", "SG 1", "SG/1", "É1")) is none

// Counts up the number that a label ends in, and keeps its zeros.
pub fn following(label: Str) -> Text? {
  digits = trailing_digits(label)
  next = try (try digits.to_int()).checked_add(1)
  "{label[..label.size - digits.size]}{next.zero_pad(digits.size)}"
}

pub fn trailing_digits(label: Str) -> Text {
  label[(label.bytes.find_last_where(byte => not byte.is_digit()) else -1) + 1..]
}

expect ["SG-0412", "A-099", "99", "A1B"].map(following) == ["SG-0413", "A-100", "100", none]
expect following("9".repeat(24)) is none
