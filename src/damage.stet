// The ways in which a reader can find a message to be damaged.

import cursor

// Why some bytes aren't a message of the reader's schema.
pub type Damaged =
  | truncated
  | number_too_large
  | ending_too_long  // It drops more bytes than the previous value had.
  | invalid_text
  | unknown_field  // The bitmap has a bit for a field that the schema doesn't have.
  | trailing_bytes
  | other_schema  // It's a reset whose fingerprint isn't that of the reader's schema.

Damaged is Shown {
  fn text(self) -> Text {
    match self {
      :truncated => "the message is cut short"
      :number_too_large => "the message has a number that's too large"
      :ending_too_long => "the message replaces an ending that's longer than the previous value"
      :invalid_text => "the message has text that isn't UTF-8"
      :unknown_field => "the message's bitmap names a field that the schema doesn't have"
      :trailing_bytes => "the message has bytes after its last field"
      :other_schema => "the message was written with another schema"
    }
  }
}

internal fn of_cursor_error(error: cursor.Error) -> Damaged {
  match error.kind {
    :truncated => :truncated
    :too_large => :number_too_large
  }
}
