// What apps ask, and what they're told. Each is one line of JSON.
import json { Json }
import ./changes { Change, Id, after_applying }
import ./feed { Card, Feed }
import ./link_ledger { Link }

pub data Request { app: Text, card: Card, cursor: Text = feed.start }

pub Request is Json

pub type Answer =
  | current(Update)
  | stale(Update)            // A failure or a long pause left the feed as it was last saved.
  | unknown_cursor(Refusal)  // The app has to drop what it holds, and ask with no cursor.
  | unavailable(Refusal)
  | invalid(BadLine)

// An app whose cursor is `after` applies the changes, and then its cursor is `cursor`.
pub data Update {
  app: Text,
  card: Card,
  problem: Text?,
  as_of: Moment?,
  after: Text,
  cursor: Text,
  changes: List<Change>,
  links: List<Link> = [],
}

pub Update is Json { omits_defaults = true }

pub data Refusal { app: Text, card: Card, problem: Text }
pub data BadLine { line: Int, problem: Text }

pub Answer is Json { tag = :member("status") }

// A misspelled "cursor" is refused, since the app would otherwise be sent everything again.
pub fn parse_request(line: [u8]) -> Request { json.decode_strict<Request>(line) }

// `problem` says why the feed couldn't be brought up to date, if it couldn't.
pub fn answer(request: Request, source: Feed, problem: Text?) -> Answer {
  // An app that applies the changes has the feed's statement.
  claim if source.position_of(request.cursor) is some(position) {
    result is :current(update) | :stale(update) and every id: Id {
      after_applying(update.changes, id, after_applying(source.history.log[..position], id, none))
        == source.statement.get(id)
    }
  } else {
    result is :unknown_cursor(_)
  }

  // The answer says which cursor its changes follow, and its own leads to where they end.
  claim if result is :current(update) | :stale(update) {
    update.after == request.cursor and source.position_of(update.cursor) == source.history.log.size
  }

  // However long the app was away, none of its final entries turns into another.
  claim if source.position_of(request.cursor) is some(position) {
    result is :current(update) | :stale(update) and every id: Id {
      if after_applying(source.history.log[..position], id, none) is some(held) {
        held.status is :pending or (after_applying(update.changes, id, held) else held) == held
      }
    }
  }

  // It has just the links that are due, and each leads from an entry that the app is left without
  // to a final one that it's left with.
  claim if source.position_of(request.cursor) is some(position) {
    result is :current(update) | :stale(update) and every link: Link {
      update.links.has(link)
        == any made in source.history.links { made.link == link and source.is_due(made, position) }
    }
  }

  claim if result is :current(update) | :stale(update) {
    every link in update.links {
      not source.statement.has(link.pending) and source.statement.get(link.final)?.status == :posted
    }
  }

  claim if result is :current(update) | :stale(update) {
    update.app == request.app
      and update.card == request.card
      and update.as_of == source.history.as_of
  }

  claim if result is :current(_) { problem is none }
  claim if result is :stale(update) { problem is not none and update.problem == problem }

  position = source.position_of(request.cursor)
    else return :unknown_cursor(request.refusal("this card's feed never gave out that cursor"))
  prove every id: Id {
    if after_applying(source.history.log[..position], id, none) is some(held) {
      held.status is :pending or (source.statement.get(id) else held) == held
    }
  } by {
    changes.settled_stays_settled(source.history.log, position, id)
  }

  update = Update {
    app: request.app,
    card: request.card,
    problem,
    as_of: source.history.as_of,
    after: request.cursor,
    cursor: source.cursor(),
    changes: source.changes_since(position),
    links: source.links_since(position),
  }

  if problem is none { :current(update) } else { :stale(update) }
}

pub fn Request.refusal(self, problem: Str) -> Refusal {
  Refusal { app: @app, card: @card, problem }
}
