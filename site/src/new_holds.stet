// How someone is told of the holds that their change has placed.

pub fn in_words(count: Int) -> Text { "That placed {count.with_noun("new hold", "new holds")}." }
