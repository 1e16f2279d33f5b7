// How figures are written.

pub fn dollars(amount: Int) -> Text { "${amount.with_commas()}" }
