// A recorder or a microphone, as it's saved.
import /share/gear { Kind, Tape }

pub type ItemName = Text
  where not it.is_blank() and it.char_count() <= 24, "Enter a name of up to 24 characters."

pub type Description = Text where it.char_count() <= 160, "Keep this to 160 characters."

pub data Item {
  kind: Kind,
  name: ItemName,
  description: Description,
  tape: Tape,
  is_in_service: Bool = true,
}
