// Moisture readings, and the limits that they're judged by.

pub type Percent = Decimal(2)
pub type Moisture = Percent where 0.00 <= it <= 100.00, "Enter a percentage from 0 to 100."

pub data Limits { lowest: Moisture, highest: Moisture }
  where lowest <= highest, "The lowest moisture can't be above the highest."

pub fn Limits.allow(self, moisture: Moisture) -> Bool { @lowest <= moisture <= @highest }

pub fn Limits.describe(self) -> Text { "{@lowest}–{@highest}%" }
