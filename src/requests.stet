// What the routes have in common.
import error
import json { Json }
import server/http
import server/members { Member, Members }

pub fn bad_field(field: Str, why: error.Sentence) -> error.Error {
  error.with_field(error.bad_request(why), field)
}

pub type PageSize = Int where 1 <= it <= 200

// `from` is the `next` of the page before.
pub data Paging is http.Query { from: Text = "", limit: PageSize = 50 }

pub data Page<T> { items: List<T>, next: Text? }
pub Page<T: Json> is Json { writes_null = true }

// Get `people` after the row that has this id, or a person who was just invited may be missing.
pub fn known_person(id: Str, people: Members) -> Member {
  people.get(id) else panic("nobody's account is ever removed")
}
