// The mark beside a sari whose queue an unclear comment might change.
import ./meaning { Meaning, Message }
import ./queue { Queue }
import ./stock { SariNumber }

pub table Flag | mark: Str | explanation: Str {
  this_sari    | "!"       | "about this sari"
  any_sari     | "?"       | "might be about any sari"
  only_late    | "+"       | "waiting list only"
}

// The comments that aren't late choose the mark. One that might claim any sari flags every queue,
// so its mark is weaker, and the queues with a doubt of their own still stand out.
pub fn Flag.of(queue: Queue, messages: [Message]) -> Flag? {
  if not queue.is_flagged() { return none }
  if queue.are_pieces_final() { return :only_late }

  are_all_vague = queue.not_late.all(at => is_vague(messages[at].meaning, queue.sari.number))
  if are_all_vague { :any_sari } else { :this_sari }
}

// Whether it might claim any sari, and doesn't name this one. With shown.csv, a comment such as
// "nibo?" names the saris in view instead, so it isn't vague.
fn is_vague(meaning: Meaning, sari: SariNumber) -> Bool {
  meaning is :unclear(doubt) and doubt.may_claim_any and not doubt.named.has(sari)
}

pub fn legend() -> Text {
  Flag.all.map(flag => "{flag.mark} {flag.explanation}").join("   ")
}
