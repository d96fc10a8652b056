import ./comments

const twelve = Request { claims: [12] }

fn thread_of(rows: Str) -> Thread { comments.parse("time,name,comment\n{rows}") }

test "a decision follows its comment into a new export, and no other comment gets it" {
  var saved = Decisions {}
  saved.set(sources(thread_of("0:05,Rina,nibo\n0:05,Rina,nibo"))[1], twelve)

  again = thread_of("0:09,Rina,nibo\n0:05,Rina,nibo\n0:05,Rina,nibo\n0:05,Mita,nibo\n0:01,Rina,hi")
  expect saved.by_comment(again) == Map.of_pairs([(CommentId(3), twelve)])
  expect saved.by_comment(thread_of("0:05,Rina,nibo\n0:05,Rina,nibo na")).is_empty()
}

test "a decision stays with its own buyer, time and text when a new export adds a look-alike" {
  var saved = Decisions {}
  saved.set(sources(thread_of("0:05,Rina,nibo"))[0], twelve)

  other = each("0:01,Rina,nibo", "0:05,Mita,nibo", "0:05,Rina,Nibo")
  expect saved.by_comment(thread_of("{other}\n0:05,Rina,nibo"))
    == Map.of_pairs([(CommentId(1), twelve)])
  expect saved.by_comment(thread_of(other)).is_empty()
}

test "a decision follows a buyer_id, and not a name" {
  heading = "time,buyer_id,name,comment\n"
  var saved = Decisions {}
  saved.set(sources(comments.parse("{heading}0:05,7,Rina,nibo"))[0], twelve)

  expect saved.by_comment(comments.parse("{heading}0:05,8,Rina,nibo\n0:05,7,Rina Das,nibo"))
    == Map.of_pairs([(CommentId(1), twelve)])
}

test "a decision can be replaced and taken back" {
  thread = thread_of("0:05,Rina,nibo\n0:06,Mita,nibo")
  [rina, mita] = sources(thread) else panic("there are two comments")
  var saved = Decisions {}
  saved.set(rina, Request {})
  saved.set(mita, twelve)
  saved.set(rina, twelve)
  saved.set(mita, none)
  expect saved.decided == [Decision { comment: rina, meant: twelve }]
}
