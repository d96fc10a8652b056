// What the seller decided that comments mean, in the form that's saved.
import json { Json }
import ./comments { Thread }
import ./meaning { CommentId, Request }

// Identifies a comment without its line, which changes if the comments are exported again.
// `repeat` counts the earlier comments that are the same in every other way.
pub data Source { buyer: Text, time: Text, text: Text, repeat: Int }

pub data Decision { comment: Source, meant: Request }

// Any whose comments have gone are kept, in case those come back.
pub data Decisions { decided: List<Decision> = [] }

pub Decisions is Json { is_saved = true }

// Whether the comment has the source's buyer, time and text.
pub spec fn is_source_of(source: Source, thread: Thread, id: Int) -> Bool {
  0 <= id < thread.comments.size
    and thread.comments[id].buyer < thread.buyers.size
    and source.buyer == thread.buyers[thread.comments[id].buyer].key
    and source.time == thread.comments[id].time
    and source.text == thread.comments[id].text
}

// Returns the Source of each comment.
pub fn sources(thread: Thread) -> List<Source> {
  claim result.size == thread.comments.size
  claim every id, source in result { is_source_of(source, thread, id) }

  // So a decision is never about two comments.
  claim result.all_distinct(source => source)

  var all = List<Source>(), seen = Map<Source, Int>()
  for comment in thread.comments {
    invariant every source in all {
      seen.get(Source { ..source, repeat: 0 }) is some(count) and source.repeat < count
    }

    first = Source {
      buyer: thread.buyers[comment.buyer].key,
      time: comment.time,
      text: comment.text,
      repeat: 0,
    }

    edit count = seen.get_or_insert(first, 0)
    all.push(Source { ..first, repeat: count })
    count += 1
  }

  all
}

// With none, the comment goes back to being read by its words.
pub fn Decisions.set(edit self, comment: Source, meant: Request?) {
  claim @decided.filter(decision => decision.comment != comment)
    == (old @decided).filter(decision => decision.comment != comment)
  claim every decision in @decided {
    if decision.comment == comment { meant == decision.meant }
  }

  claim if meant is not none {
    any decision in @decided { decision.comment == comment }
  }

  @decided.retain(decision => decision.comment != comment)
  if meant is some(request) { @decided.push(Decision { comment, meant: request }) }
}

pub fn Decisions.by_comment(self, thread: Thread) -> Map<CommentId, Request> {
  // A comment only gets a decision that was made about the same buyer, time and text.
  claim every id, meant in result {
    any decision in @decided {
      decision.meant == meant and is_source_of(decision.comment, thread, id)
    }
  }

  claim every id, source in sources(thread) {
    result.has(id) == any decision in @decided { decision.comment == source }
  }

  by_source = Map.of(@decided, decision => (decision.comment, decision.meant))
  var found = Map<CommentId, Request>()
  for id, source in sources(thread) {
    if by_source.get(source) is some(meant) { found[id] = meant }
  }

  found
}
