import io
import ./order
import ./samples { sale_of, timed_sale }
import ./screens {
  Screen, disk_with_folder, down, end, enter, escape, home, left, lines_after, page_down, page_up,
  right, sale_after, up,
}

with Fs, Disk, FileInfo, FileControl = disk_with_folder()

// The comments that have a decision after these keys, and any notice of an undo.
fn decided_after(lines: [Str], keys: [Str]) -> (List<Text>, Text) {
  io.remove("sale/decisions.json")
  current = sale_after(sale_of(lines), keys)
  decided = current.decided.keys().sorted().map(comment => current.comment(comment).text)

  io.remove("sale/decisions.json")
  notice = lines_after(sale_of(lines), keys).first_where(line => line.contains("by its words"))
  (decided, notice else "")
}

fn undone_for(name: Str) -> Text { "{name}'s comment is read by its words again." }

const two_questions: List<Str> = ["Rina,12?", "Dipa,12 nibo?"]
const claim_and_go_down: List<Str> = ["12", enter, "c", enter, down]

test "u takes back the last decision, though another buyer's row is now highlighted" {
  neither: List<Str> = each(
    ["n", enter],
    ["n", enter, left],  // There's no page to the left, so this moves nothing.
    [enter, "n", enter, escape],
    [enter, "n", enter, escape, escape],
  )

  keys = claim_and_go_down + neither
  expect decided_after(two_questions, keys + ["u"]) == (["12?"], undone_for("Dipa"))
  expect decided_after(two_questions, keys + ["u", "u"]) == (["12?"], "")
}

test "u takes back the last decision in a bundle, and in a list that's now empty" {
  lines: List<Str> = ["Rina,12?", "Rina,4 nibo?"]
  keys: List<Str> = each(
    [right, enter, "c", enter, down, "n", enter, "u"],
    [right, right, "c", enter, down, "n", enter, "u"],
  )

  undone = sale_after(sale_of(lines), keys)
  expect undone.unclear_comments == [1]
  expect order.summary(undone, 0).contains("No. 12  6,500")
  expect decided_after(lines, keys) == (["12?"], undone_for("Rina"))
}

test "printing an order and scrolling it leave u on the last decision" {
  lines: List<Str> = ["Rina,12?", "Rina,4 nibo?"]
  keys: List<Str> = [right, enter, "c", enter, down, "n", enter, "p", down, escape, "u"]
  undone = sale_after(timed_sale(lines), keys)
  expect order.summary(undone, 0).contains("No. 12  6,500") and undone.unclear_comments == [1]
}

test "u is about the highlighted row again after a key that moves, finds or opens" {
  pick: List<Str> = each(
    [home],
    [up],
    [page_up],
    ["/rina", down],
    ["/", escape],
    [enter],
    [enter, escape],
    ["b"],
    [right, right, right],
  )
  expect decided_after(two_questions, claim_and_go_down + ["n", enter] + pick + ["u"])
    == (["12 nibo?"], undone_for("Rina"))
}

test "a click on another row picks it for u" {
  keys: List<Str> = [right, right, right, "c", enter, down, "n", enter]
  click_on_first_row = "\x1b[<0;10;4M\x1b[<0;10;4m"
  expect decided_after(two_questions, keys + [click_on_first_row, "u"])
    == (["12 nibo?"], undone_for("Rina"))
}

test "u does nothing to a row that only a decision has put under the highlight" {
  away: List<Str> = each(["b", escape, escape], [down, escape])
  expect decided_after(two_questions, claim_and_go_down + [enter, "n", enter] + away + ["u"])
    == (["12?", "12 nibo?"], "")
}

table Step  | keys: List<Str> {
  go_up     | [up]
  go_down   | [down]
  go_to_end | [end]
  next_tab  | [right]
  search    | ["/dipa", page_down]
  open      | [enter]
  buyer     | ["b"]
  back      | [escape]
  claims    | ["n", "12", enter]
  neither   | ["n", enter]
  hesitate  | ["n", "12", home, escape]
  undo      | ["u"]
}

test "u only undoes the decision on a comment that was picked or just decided" (steps: List<Step>) {
  set_time_limit(120s)
  current = sale_of(["Rina,12?", "Dipa,12 nibo?", "Rina,4 nibo?", "Dipa,12 nibo", "Mita,nibo"])
  var screen = Screen.new(current, size: (80, 12))
  screen.press(claim_and_go_down)

  // `opened_from` has the comment that she picked on each page that Esc leads back to.
  var meant = screen.state.selected_comment(), opened_from: List<CommentId?> = [none]
  var is_just_decided = false, has_gone_back = false
  for step in steps.first_items(20) + [Step.undo] {
    before = copy screen.state
    highlighted = before.selected_comment()
    if step is :claims | :neither | :hesitate and highlighted is none { continue }
    if step is :search and not before.can_search() { continue }
    screen.press(step.keys)
    state = screen.state

    match step {
      :claims | :neither => (meant, is_just_decided) = (highlighted, true)
      :hesitate => {}
      :open | :buyer if state.trail.size == before.trail.size => {}
      :go_up | :go_down | :go_to_end | :next_tab | :search | :open | :buyer => {
        if step is :open | :buyer { opened_from.push(highlighted) }
        (meant, is_just_decided, has_gone_back) = (state.selected_comment(), false, false)
      }
      :back if state.trail.size < before.trail.size => {
        earlier = opened_from.pop() else panic("she opened this page")
        if not is_just_decided { (meant, has_gone_back) = (earlier, true) }
      }
      // Clearing a search goes to the first row, as opening a page does.
      :back => if not is_just_decided and not before.here.search.is_empty() {
        meant = state.selected_comment()
      }
      :undo => {
        undone = before.sale.decided.keys().filter(comment => not state.sale.decided.has(comment))
        expect undone.all(comment => meant == comment)
        if meant is some(comment) and (is_just_decided or not has_gone_back) {
          expect not state.sale.decided.has(comment)
        }

        if undone is [comment] {
          expect state.notice is some(notice) and notice.text.contains(current.author(comment))
          is_just_decided = true
        }
      }
    }
  }
}
