import sim
import system { FakeDisk }
import tasks

fn sale_disk() -> FakeDisk {
  var disk = FakeDisk.new()
  disk.files["sale/stock.csv"] = copy "number,name,pieces,price\n1,Silk,2,900\n".bytes
  disk.files["sale/words.txt"] = copy "claim: nibo\n".bytes
  disk.files["sale/comments.csv"] = copy "name,comment\nRina,nibo\nMita,nibo\nDipa,nibo\n".bytes
  disk
}

with Fs, Disk, FileInfo, FileControl = sale_disk()

fn decide(comment: Int) {
  (current, _) = load("sale")
  _ = save_decision("sale", decisions.sources(current.thread)[comment], Request { claims: [1] })
}

fn line() -> List<Int> {
  load("sale").0.queues[0].line.map(place => Int(place.comment))
}

test "decisions that are saved at the same time are all kept" {
  simulate(only: [], () => { _ = tasks.map([2, 0, 1], comment => decide(comment)) })
  expect line() == [0, 1, 2]
}

test "no failure loses a decision that was saved" {
  decide(0)
  is_saved = simulate(() => sim.with_crashes(() => {
    decide(1) catch _ { return false }
    true
  }))

  Disk.restart(Sim.below(9))

  expect line() == [0, 1] or (not is_saved and line() == [0])
}

test "decisions that can't be read are never overwritten" {
  source = decisions.sources(load("sale").0.thread)[0]
  Fs.files["sale/decisions.json"] = copy "shopping list".bytes
  expect load("sale") fails Failure { .. }
  expect save_decision("sale", source, none) fails Failure { .. }
  expect Fs.files["sale/decisions.json"] == "shopping list"
}

test "a decisions file that can't be opened isn't taken for an empty one" {
  io.make_folders("sale/decisions.json")
  expect load("sale") fails Failure { .. }
}

test "decisions whose comments have gone are counted" {
  decide(0)
  decide(1)
  Fs.files["sale/comments.csv"] = copy "name,comment\nMita,nibo\n".bytes
  expect load("sale").1 == 1 and line() == [0]

  Fs.files["sale/comments.csv"] = copy "name,comment\nDipa,nibo\n".bytes
  expect load("sale").1 == 2 and line().is_empty()
}

test "a saved decision counts as it was made, even by the seller or on a mobile number" {
  Fs.files["sale/words.txt"] = copy "claim: nibo\nseller: 900\n".bytes
  Fs.files["sale/comments.csv"] = copy """
    time,buyer_id,name,comment
    23:58,900,Mita,sold
    23:59,7,Mita,01712345678
    00:01,8,Rina,1 nibo 01812345678
    """.bytes
  decided = [
    `{"buyer": "900", "time": "23:58", "text": "sold", "repeat": 0}, "meant": {"claims": [1]}`,
    `{"buyer": "7", "time": "23:59", "text": "01712345678", "repeat": 0}, "meant": {"claims": [1]}`,
    `{"buyer": "8", "time": "00:01", "text": "1 nibo 01812345678", "repeat": 0}, "meant": {}`,
  ].map(entry => `{"comment": ` + entry + "}")
  Fs.files["sale/decisions.json"] = concat([`{"decided": [`, decided.join(", "), "]}"])

  // Rina's comment is the earliest, and was decided to be neither a claim nor a cancel.
  expect load("sale").1 == 0 and line() == [1, 2]
}

test "a shown.csv that can't be read isn't taken for a missing one" {
  io.make_folders("sale/shown.csv")
  expect load("sale") fails Failure { .. }
}
