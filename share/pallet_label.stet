// The code on a pallet's label, such as SG-0412.

// As it's typed or scanned.
pub type TypedLabel = Text
  where 1 <= it.trim().size <= 24 and it.trim().bytes.all(is_label_byte),
    "Use up to 24 letters, digits and hyphens."

fn is_label_byte(byte: u8) -> Bool { byte is 'A'..='Z' | 'a'..='z' | '0'..='9' | '-' }

// As it's saved. A held pallet can't be logged afresh by typing its label another way.
pub fn normalized(typed: Str) -> Text { typed.trim().upper_ascii() }

expect normalized(" sg-0412 ") == "SG-0412"
expect TypedLabel.of(each("", " ", "SG 1", "SG/1", "É1")) is none
