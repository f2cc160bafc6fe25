// What a test can have the fake bank say.
import json
import server/scenarios { FakeResponse }
import /src/entry { Entry }
import /src/pages { Page }
import /src/samples { posted }

// What the bank may say in place of the page that it was asked for.
pub type Reply =
  | empty_list
  | first_of_two_pages
  | miscounted
  | unreadable
  | not_found
  | error
  | slow_error
  | pause
  | broken_connection
  | too_late  // It would come after the request's time limit.

pub table Reply.response(self) -> FakeResponse {
  :empty_list         => FakeResponse { body: `{"total":0,"entries":[]}` }
  :first_of_two_pages => page_of(total: 2, entries: [posted(0, 700, "Bakery")])
  :miscounted         => FakeResponse { body: `{"total":1,"entries":[]}` }
  :unreadable         => FakeResponse { body: "<html>" }
  :not_found          => FakeResponse { status: 404 }
  :error              => FakeResponse { status: 500 }
  :slow_error         => FakeResponse { status: 500, delay_ms: 20_000 }
  :pause              => pause_for(90)
  :broken_connection  => FakeResponse { status: 0 }
  :too_late           => FakeResponse { delay_ms: 60_000 }
}

pub fn page_of(total: Size, entries: [Entry]) -> FakeResponse {
  FakeResponse { body: json.encode(Page { total, entries }) }
}

pub fn pause_for(seconds: Int) -> FakeResponse {
  FakeResponse { status: 429, headers: [("retry-after", "{seconds}")] }
}

// Each way that the bank asks for a pause, and how long that lasts with the default --per.
pub table PauseKind | length: Duration {
  timed_429         | 5m
  timed_503         | 5m
  untimed_429       | 1m
}

pub table PauseKind.response(self) -> FakeResponse {
  :timed_429   => pause_for(300)
  :timed_503   => FakeResponse { ..pause_for(300), status: 503 }
  :untimed_429 => FakeResponse { status: 429 }
}
