// The state folder, which has one file for each card. A save replaces the whole file at once, so a
// crash leaves either all of a download's changes or none of them.
import io
import json
import ./feed { Card, Feed, History }

pub type Store { folder: Path }

// A file can't be read or saved. The message is for the operator.
pub data StoreError { message: LogLine }

// Returns the store, and the lock that keeps other workers out of it.
pub fn open(folder: Path) -> (Store, io.Lock) {
  io.make_private_folders(folder)
  lock = io.lock("{folder}/", 0s)
  io.make_private_folders("{folder}/cards")
  (Store { folder }, lock)
}

// Where the times of recent requests to the bank are kept.
pub fn Store.requests_file(self) -> Path { "{@folder}/requests.json" }

fn Store.file(self, card: Card) -> Path { "{@folder}/cards/{card}.json" }

// A damaged file is never taken for an empty feed, since the next save would erase it.
pub fn Store.load(self, card: Card) -> Feed fails StoreError {
  claim if succeeds { result.history.card == card }

  // It's what the card's file says, and is only new if there's no such file.
  claim before io.read(path, _) { path == @file(card) }
  claim if succeeds {
    (io.read failed io.Error { reason: :missing, .. } and result.history.log.is_empty())
      or (io.sync_parent returned _ and any io.read(_, _) returned saved {
        json.decode_saved<History>(saved) returns history and identical(history, result.history)
      })
  }

  saved = io.read(@file(card)) catch e {
    if e.reason is :missing { return Feed(card) }
    fail StoreError { message: "{e}" }
  }

  // An earlier save may have stopped just short of this, and apps are only told what will last.
  io.sync_parent(@file(card)) catch e { fail StoreError { message: "{e}" } }

  history = json.decode_saved<History>(saved) catch e {
    fail StoreError { message: "its file is damaged: {e}" }
  }

  // On a disk that ignores case, two cards can have the same file.
  if history.card != card {
    fail StoreError { message: "its file belongs to another card" }
  }

  Feed.restore(history) else fail StoreError { message: "its file contradicts itself" }
}

pub fn Store.save(self, updated: Feed) fails StoreError {
  claim if succeeds {
    any io.save_private(path, saved) returned _ {
      path == @file(updated.history.card) and json.spells(saved, updated.history)
    }
  }

  io.save_private(@file(updated.history.card), json.encode(updated.history)) catch e {
    fail StoreError { message: "{e}" }
  }
}
