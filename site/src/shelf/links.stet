// A wall as the part of a link that follows its #, which a browser never sends to a server.
import codec
import gzip
import json
import ../pipes/drawing { Drawing }
import ../pipes/edits
import ./names { name_from }
import ./shelf { Wall }

const prefix = "wall="

// A small link mustn't unpack into something that takes minutes to read. The fullest drawing is
// under half of this.
const most_bytes = 65_536

// The drawing comes last, since its checksum shows if the link has been cut short.
pub fn write(sent: Wall) -> Text {
  packed = gzip.compress(json.encode(sent.drawing))
  "{prefix}{codec.base64_url(sent.name)}.{codec.base64_url(packed)}"
}

pub fn read(fragment: Str) -> Wall? {
  claim if result is some(found) { edits.fits_a_wall(found.drawing) }

  (name_part, some(drawing_part)) = (try fragment.strip_prefix(prefix)).cut('.') else return none
  name = try name_from(try (try bytes_of(name_part)).utf8())
  text = gzip.decompress(try bytes_of(drawing_part), max_output: most_bytes) catch _ { return none }
  drawing = try json.try_decode<Drawing>(try text.utf8())
  if edits.fits_a_wall(drawing) { Wall { name, drawing } } else { none }
}

fn bytes_of(part: Str) -> List<u8>? { codec.from_base64_exact(part, codec.base64_url_safe) }

// A wall that's sent arrives with exactly the same drawing.
pub proof fn arrives_exactly(sent: Wall) {
  require edits.fits_a_wall(sent.drawing) and json.encode(sent.drawing).size <= most_bytes
  require name_from(sent.name) == sent.name
  claim identical(read(write(sent)), some(sent))
}
