import ./fields { Mistake }

// What a reader says of the text, after the mistake's line, or 0 if it has none.
pub fn mistake_in<T>(parse: fn(Str) -> T fails Mistake, text: Str) -> Text {
  _ = parse(text) catch mistake { return "{mistake.line else 0}: {mistake.message}" }

  "accepted"
}
