// Homework travels after a link's #, which a browser sends to no server. It's written there as
// "homework=BODY.CHECKSUM", in characters that a chat app leaves alone.
import bytes
import codec
import crc
import ./assignments { Assignment }

const prefix = "homework="
const checksum_size = 8

pub type Link = absent | damaged | offers(Assignment)

pub fn fragment_for(assignment: Assignment) -> Text {
  body = codec.base64_url(bytes.encode(assignment))
  "{prefix}{body}.{checksum(body)}"
}

pub fn read(fragment: Str) -> Link {
  if assignment_in(fragment) is some(assignment) { return :offers(assignment) }

  // The damage may be at either end, so the other is enough to know a link by.
  if fragment.starts_with(prefix) or fragment.cut_last('.').1?.size == checksum_size {
    :damaged
  } else {
    :absent
  }
}

fn assignment_in(fragment: Str) -> Assignment? {
  (body, ending) = (try fragment.strip_prefix(prefix)).cut('.')
  if try ending != checksum(body) { return none }
  bytes.try_decode<Assignment>(try codec.from_base64_exact(body, codec.base64_url_safe))
}

fn checksum(body: Str) -> Text { crc.crc32(0, body).hex(checksum_size) }

// A whole link gives exactly the tutor's homework.
pub proof fn reads_back(assignment: Assignment) {
  claim read(fragment_for(assignment)) == :offers(assignment)
}

// One that's cut short gives none, and is called damaged if any of the homework is left in it.
pub proof fn cut_short_gives_none(assignment: Assignment, kept: Str) {
  spec whole = fragment_for(assignment)

  require whole.starts_with(kept) and kept.size < whole.size

  claim read(kept) is not :offers(_)
  claim if kept.size >= "homework=".size { read(kept) == :damaged }
}
