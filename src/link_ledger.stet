// The links that a feed has made, and the rules that they keep. A link tells apps which final entry
// replaced a pending purchase that was removed. link_pairing.stet only proposes new ones, so a
// mistake there can't put an id in two links, or alter an earlier one.
import ./changes { Id, Statement }

pub data Link { pending: Id, final: Id }

// `at` is the size of the feed's log after the download that made the link.
pub data Made { link: Link, at: Size }

pub spec fn has_id(made: [Made], id: Id) -> Bool {
  any each in made { each.link.pending == id or each.link.final == id }
}

pub spec fn share_no_id(made: [Made]) -> Bool {
  every later in 0..made.size {
    every earlier in 0..later {
      made[earlier].link.pending != made[later].link.pending
        and made[earlier].link.pending != made[later].link.final
        and made[earlier].link.final != made[later].link.pending
        and made[earlier].link.final != made[later].link.final
    }
  }
}

// Whether it leads from an id that's gone for good to another, which can never be pending.
pub fn Link.is_settled(self, statement: Statement, next_id: Id) -> Bool {
  @pending != @final
    and max(@pending, @final) < next_id
    and not statement.has(@pending)
    and statement.get(@final)?.status != :pending
}

// Returns the ids that have a link, or none if one of them has two.
pub fn ids_if_distinct(made: [Made]) -> Set<Id>? {
  claim (result is not none) == share_no_id(made)
  claim if result is some(ids) {
    every id: Id { ids.has(id) == has_id(made, id) }
  }

  var ids = Set<Id>()
  for each in made {
    if ids.has(each.link.pending) or ids.has(each.link.final) { return none }
    ids.extend([each.link.pending, each.link.final])
  }

  ids
}

// Adds what `propose` returns when it's given the ids that already have a link.
pub fn extend(
  edit made: List<Made>,
  statement: Statement,
  next_id: Id,
  at: Size,
  propose: fn(Set<Id>) -> List<Link>,
) {
  proved require share_no_id(made)
  claim share_no_id(made)
  claim made.size >= old made.size and made[..old made.size] == old made
  claim every index in old made.size..made.size {
    made[index].at == at and made[index].link.is_settled(statement, next_id)
  }

  var linked = ids_if_distinct(made) else panic("no id is in two links")
  proposed = propose(linked)
  for link in proposed {
    if linked.has(link.pending) or linked.has(link.final) { continue }
    if not link.is_settled(statement, next_id) { continue }
    linked.extend([link.pending, link.final])
    made.push(Made { link, at })
  }
}
