// What a side can do in a deal. Each of these goes in the deal's history.
import ./terms { Terms, Ticks }

pub type Move = offer(terms: Terms) | accept | tick(held: Ticks) | confirm | end

pub const max_message_length = 1_000

// A message as it's saved. One that's being sent is a `blanks.NewMessage`.
pub type Message = Text where not it.is_blank() and it.char_count() <= max_message_length

pub type Place = Text
  where not it.is_blank() and it.char_count() <= 200, "Say where, in up to 200 characters."

pub data Meeting { place: Place, at: Moment }

pub type Act = moved(move: Move) | said(text: Message) | planned(meeting: Meeting)
