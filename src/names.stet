// The names that clients choose for programs, channels, producers, regions, homes and the like.

// A name has only one spelling, so "TV1" and "tv1" can't become two channels by accident.
pub type Name = Text where is_name(it), "must be 1 to 64 of a-z, 0-9, - and _"

// Free text that's only shown to people.
pub type Title = Text where 1 <= it.char_count() <= 200

fn is_name(text: Str) -> Bool {
  1 <= text.size <= 64 and text.bytes.all(byte => byte is 'a'..='z' | '0'..='9' | '-' | '_')
}

expect is_name("evening-news_2027") and is_name("a".repeat(64))
expect ["", "TV1", "a b", "a/b", "blå"].all(text => not is_name(text))
expect not is_name("a".repeat(65))
