// What a streamer and their helpers draw. The same types are read from requests and stored.
import json { Json }

const name_letters = ascii_set("abcdefghijklmnopqrstuvwxyz0123456789-_")

pub type Name = Text
  where 1 <= it.size <= 40 and it.bytes.all(byte => name_letters.has(byte)),
    "must be 1 to 40 lower-case letters, digits, dashes or underscores"

pub type Length = Int where 1 <= it <= 16_384

// Something that the broadcasting client can draw, such as a screen capture or a camera.
pub data Source is Json { width: Length, height: Length }

pub data Design is Json { sources: Map<Name, Source> = Map() }
