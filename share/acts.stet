// What a side can do in a deal. Each of these goes in the deal's history.
import ./terms { Terms, Ticks }
import ./unseen { reads_as_blank }

pub type Move = offer(terms: Terms) | accept | tick(held: Ticks) | confirm | end

pub type Message = Text
  where not it.is_blank() and it.char_count() <= 1_000, "Write a message of up to 1,000 characters."

// A message that was saved earlier may read as blank, but a new one can't.
pub type NewMessage = Message
  where not reads_as_blank(it), "Write a message of up to 1,000 characters."

pub type Place = Text
  where not it.is_blank() and it.char_count() <= 200, "Say where, in up to 200 characters."

pub data Meeting { place: Place, at: Moment }

pub type Act = moved(move: Move) | said(text: Message) | planned(meeting: Meeting)
