// The words that a phrase passes over.

pub const fillers: [Str] = [
  "at", "on", "by", "the", "what", "whats", "when its", "when", "time", "is", "it",
]
