// What people write to each other.

pub type Subject = Text
  where not it.is_blank(), "Enter your question.",
    it.char_count() <= 120, "Sum it up in 120 characters or fewer."

pub type Prose = Text
  where not it.is_blank() and it.char_count() <= 5_000,
    "Write something, in up to 5,000 characters."

pub data Question { subject: Subject, details: Prose }

// A note from someone who passed a request on, the adviser's answer, or the asker's thanks.
pub data Message { text: Prose, sent_at: Moment }
