// A map as the part of a link that follows the #, which no server is sent.
import bytes
import codec
import crc
import ./design { Design }

const prefix = "map="

// The checksum tells a link that was changed on its way from that of a slightly different map.
pub fn fragment_of(design: Design) -> Text {
  packed = bytes.encode(design)
  "{prefix}{codec.base64_url(packed)}.{crc.crc32(0, packed)}"
}

// Whether the fragment begins as a map's does, even if it's cut short.
pub fn is_meant_as_map(fragment: Str) -> Bool {
  fragment.starts_with(prefix) or (not fragment.is_empty() and prefix.starts_with(fragment))
}

// A Design keeps the rules of making, or it isn't read.
pub fn design_in(fragment: Str) -> Design? {
  claim if result is some(design) { fragment == fragment_of(design) }

  (body, _) = (try fragment.strip_prefix(prefix)).cut('.')
  design = try bytes.try_decode<Design>(try codec.from_base64_exact(body, codec.base64_url_safe))
  if fragment_of(design) == fragment { design } else { none }
}

pub proof fn a_link_gives_exactly_its_map(design: Design) {
  claim design_in(fragment_of(design)) == design
}

pub proof fn a_link_cut_short_is_no_map(design: Design, size: Size) {
  require size < fragment_of(design).size
  claim design_in(fragment_of(design)[..size]) is none
}
