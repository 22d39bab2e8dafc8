// The made schools that have been shared or opened. Each is saved under a key of its own, which is
// its link, so that two tabs never write over each other's schools.
import json { Json }

import ./design { Design }
import ./link { a_link_gives_the_school_that_was_sent, link_to, stage_in }
import ./notice
import ./stage { Stage }

pub const prefix = "made/"

// The latest school has the highest rank.
pub data Standing { rank: Int = 0, is_solved: Bool = false, has_pearl: Bool = false }
Standing is Json { is_saved = true }

pub fn Standing.record(edit self, used_hints: Bool) {
  // As in a round, playing again never loses what was earned.
  claim @is_solved and @has_pearl == (old @has_pearl or not used_hints) and @rank == old @rank

  @is_solved = true
  if not used_hints { @has_pearl = true }
}

pub data Listing { key link: Text, design: Design, standing: Standing }

// The latest comes first.
pub fn listings() -> List<Listing> {
  var found = List<Listing>()
  for key in Storage.keys(:local) {
    link = key.strip_prefix(prefix) else continue
    some(:made(design)) = stage_in(link) else continue
    found.push(Listing { link, design, standing: standing_of(design) else Standing {} })
  }

  found.sorted_by(listing => -listing.standing.rank)
}

// Puts a school at the top of the list. If the same one is there already, made in another order,
// that one is moved up and returned, since the player's progress is kept under it.
pub fn put_first(design: Design) -> Design {
  all = listings()
  known = copy all.first_where(listing => listing.design.is_same_as(design))
  listed = known?.design else design
  rank = 1 + (all.first()?.standing.rank else 0)
  write(listed, Standing { ..known?.standing else Standing {}, rank })
  listed
}

// Another tab may have forgotten the school that this one is playing.
pub fn keep_listed(design: Design) {
  if standing_of(design) is none { _ = put_first(design) }
}

pub fn record(design: Design, used_hints: Bool) {
  var standing = standing_of(design) else Standing {}
  standing.record(used_hints)
  write(design, standing)
}

pub fn forget(design: Design) {
  claim before Storage.set(_, key, _) { key == key_of(design) }

  _ = Storage.set(:local, key_of(design), none)
}

fn key_of(design: Design) -> Text { prefix + link_to(:made(design)) }

pub proof fn no_two_schools_share_a_key(a: Design, b: Design) {
  claim if key_of(a) == key_of(b) { stage_in(link_to(:made(a))) == Stage.made(a) and a == b }

  // Each key reads back as its own school, so one key can't stand for two.
  a_link_gives_the_school_that_was_sent(:made(a))
  a_link_gives_the_school_that_was_sent(:made(b))
}

fn standing_of(design: Design) -> Standing? {
  json.try_decode<Standing>(try Storage.get(:local, key_of(design)))
}

fn write(design: Design, standing: Standing) {
  if not Storage.set(:local, key_of(design), json.encode(standing)) {
    notice.tell("This browser couldn't save that in My schools.")
  }
}
