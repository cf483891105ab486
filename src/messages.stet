// A message, as it's saved and as a device reads it.
import time
import ./terms { MessageId, Name, Prose }

pub data Message { author: Name, sent_at: Moment, text: Prose }

pub fn Message.line(self, id: MessageId) -> Text {
  "message {Int(id)} {time.format(@sent_at)} {@author} text {@text}"
}
