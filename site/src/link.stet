// A school as the text that follows the # in a link.
import bytes { Bytes }
import codec
import crc

import ./conditions { HeadCounts }
import ./curtain { Curtain, Point, X, Y }
import ./design { Design }
import ./draft { Draft, Supply, no_draft_is_refused }
import ./fish { Fish, Kind }
import ./rounds { Round }
import ./stage { Stage, Wishes, schools_in_open_water }

const label = "school="
const checksum_size = 8

// As records, forty fish would make too long a link.
type PackedFish = (Kind, X, Y, Int?)

// Links that have been sent depend on this type's layout. My schools saves each school under its
// link, so one that's provided as laid has to go on being written as `made`.
type Cargo =
  | round(Round)
  | open_water(wishes: Wishes, seed: Int)
  | made(name: Text, head_counts: HeadCounts, school: List<PackedFish>, curtains: List<Curtain>)
  | supplied(
    name: Text,
    head_counts: HeadCounts,
    school: List<PackedFish>,
    curtains: List<Curtain>,
    supply: Supply,
  )

Cargo is Bytes

pub fn link_to(stage: Stage) -> Text { sealed(bytes.encode(packed(stage))) }

// It's none unless the text is a whole link to a school that could have been shared.
pub fn stage_in(link: Str) -> Stage? {
  claim if result is some(stage) { is_on_offer(stage) }

  stage = try unpacked(try bytes.try_decode<Cargo>(try unsealed(link)))
  if is_on_offer(stage) { stage } else { none }
}

pub proof fn a_link_gives_the_school_that_was_sent(stage: Stage) {
  claim if is_on_offer(stage) { stage_in(link_to(stage)) == stage }

  if stage is :made(design) { no_draft_is_refused(design.draft) }
}

fn is_on_offer(stage: Stage) -> Bool {
  if stage is :open_water(_, seed) { 1 <= seed <= schools_in_open_water } else { true }
}

fn packed(stage: Stage) -> Cargo {
  match stage {
    :round(round) => :round(round)
    :open_water(wishes, seed) => :open_water(wishes, seed)
    :made(design) => {
      draft = design.draft
      school = draft.school.map(fish => (fish.kind, fish.at.x, fish.at.y, fish.pair))
      if draft.supply is some(supply) {
        :supplied(design.name, draft.head_counts, school, draft.curtains, supply)
      } else {
        :made(design.name, draft.head_counts, school, draft.curtains)
      }
    }
  }
}

fn unpacked(cargo: Cargo) -> Stage? {
  match cargo {
    :round(round) => Stage.round(round)
    :open_water(wishes, seed) => Stage.open_water(wishes, seed)
    :made(name, head_counts, school, curtains) =>
      Stage.made(try Design.of(name, try Draft.of(fish_in(school), head_counts, curtains, none)))
    :supplied(name, head_counts, school, curtains, supply) =>
      Stage.made(try Design.of(name, try Draft.of(fish_in(school), head_counts, curtains, supply)))
  }
}

fn fish_in(school: [PackedFish]) -> List<Fish> {
  school.map(((kind, x, y, pair)) => Fish { kind, at: Point { x, y }, pair })
}

// Without the checksum, one wrong character could give a slightly different school. It also ends
// the link in a letter or a digit, which a chat program won't take for punctuation.
fn sealed(body: [u8]) -> Text { label + codec.base64_url(body) + checksum(body) }

fn checksum(body: [u8]) -> Text { codec.hex(crc.crc32(0, body).be_bytes()) }

fn unsealed(link: [u8]) -> List<u8>? {
  claim if result is some(body) { link == sealed(body).bytes }

  if link.size < label.size + checksum_size { return none }
  encoded = link[label.size..link.size - checksum_size]
  body = try codec.from_base64_exact(encoded, codec.base64_url_safe)
  if sealed(body).bytes == link { body } else { none }
}
