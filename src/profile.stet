// What one veteran has told the service. Skills, routes and the résumé are worked out from this
// whenever they're asked for, so none of them can outlast a correction.
import error
import json { Json }
import server/store
import ./entries { SpecialtyId }
import ./months { Month }
import ./wording { Name }

const max_postings = 50

pub type PostingId = distinct Text

pub data Posting {
  title: Name,
  specialty: SpecialtyId? = none,  // none if the catalog doesn't have it
  from: Month,
  to: Month? = none,  // none while it goes on
} where from <= (to else from), "can't end before it starts"

pub Posting is Json

pub type Profile { pub readonly postings: Map<PostingId, Posting> = Map() }
pub Profile is store.Row
pub Profile is Equal

pub fn Profile.new() -> Profile { Profile {} }

pub fn Profile.put_posting(edit self, id: PostingId, posting: Posting, now: Month) {
  check_not_future("from", posting.from, now)
  check_room(@postings.has(id), @postings.size, max_postings)
  @postings[id] = posting
}

pub fn Profile.remove_posting(edit self, id: PostingId) {
  if not @postings.has(id) { fail error.not_found() }
  @postings.retain((other, _) => other != id)
}

fn check_not_future(field: Str, month: Month, now: Month) {
  if month > now {
    fail error.with_field(error.bad_request("can't be in the future", code: "future"), field)
  }
}

fn check_room(is_replacing: Bool, count: Int, limit: Int) {
  if count >= limit and not is_replacing {
    fail error.conflict("you can have at most {limit} of these", code: "full")
  }
}
