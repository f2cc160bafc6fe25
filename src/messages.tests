import ./entry { Entry }
import ./samples { day, download, pending, posted }

fn answer_to(line: Str, problem: Text? = none) -> Text {
  var source = Feed("visa")
  source.record(download(1, 31, [posted(5, 450, "Cafe")]), day(6).start_of_day(), is_full: true)
  json.encode(answer(parse_request(line), source, problem)).replace(source.cursor(), "LATEST")
}

test "a request with no cursor gets everything" {
  expect answer_to(`{"app":"penny","card":"visa"}`)
    == `{"status":"current","app":"penny","card":"visa","as_of":"2027-03-06T00:00:00.000Z",`
      + `"after":"0","cursor":"LATEST","changes":[{"type":"added","id":1,"entry":`
      + `{"date":"2027-03-05","amount":450,"merchant":"Cafe","status":"posted"}}]}`
}

test "after a failed download, the answer is stale and says why" {
  expect answer_to(`{"app":"penny","card":"visa"}`, "no reply")
    .starts_with(`{"status":"stale","app":"penny","card":"visa","problem":"no reply","as_of":`)
}

test "links follow the changes, in a stale answer too" {
  var source = Feed("visa"), cursors = List<Text>()
  downloads: List<List<Entry>> = [[pending(5, 450, "CAFE")], [], [posted(5, 450, "Cafe")]]
  for listed in downloads {
    cursors.push(source.cursor())
    source.record(download(1, 31, listed), day(6).start_of_day(), is_full: true)
  }

  request = Request { app: "penny", card: "visa", cursor: cursors[2] }
  problem: Text? = each(none, "no reply")
  expect json.encode(answer(request, source, problem))
    .ends_with(`"status":"posted"}}],"links":[{"pending":1,"final":2}]}`)
}

test "an unknown cursor gets no changes" {
  expect answer_to(`{"app":"penny","card":"visa","cursor":"1-00"}`)
    == `{"status":"unknown_cursor","app":"penny","card":"visa",`
      + `"problem":"this card's feed never gave out that cursor"}`
}

test "a request is refused if a field is missing, misspelled or unsafe" {
  line = each(
    "visa",
    `{"card":"visa"}`,
    `{"app":"penny","card":"visa","curser":"0"}`,
    `{"app":"penny","card":""}`,
    `{"app":"penny","card":"../visa"}`,
  )
  expect parse_request(line) fails json.Error { .. }
}
