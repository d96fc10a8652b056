// What the seller decided that comments mean, in the form that's saved.
import json { Json }
import ./comments { Thread }
import ./meaning { CommentId, Request }

// Identifies a comment without its line, which changes if the comments are exported again.
// `repeat` counts the earlier comments that are the same in every other way.
pub data Source { buyer: Text, time: Text, text: Text, repeat: Int }

pub data Decision { comment: Source, meant: Request }

// Any whose comments have gone are kept, in case those come back.
pub data Decisions { decided: List<Decision> = [] }

pub Decisions is Json { is_saved = true }

// Returns the Source of each comment.
pub fn sources(thread: Thread) -> List<Source> {
  var all = List<Source>(), seen = Map<Source, Int>()
  for comment in thread.comments {
    first = Source {
      buyer: thread.buyers[comment.buyer].key,
      time: comment.time,
      text: comment.text,
      repeat: 0,
    }

    edit count = seen.get_or_insert(first, 0)
    all.push(Source { ..first, repeat: count })
    count += 1
  }

  all
}

// With none, the comment goes back to being read by its words.
pub fn Decisions.set(edit self, comment: Source, meant: Request?) {
  @decided.retain(decision => decision.comment != comment)
  if meant is some(request) { @decided.push(Decision { comment, meant: request }) }
}

pub fn Decisions.by_comment(self, thread: Thread) -> Map<CommentId, Request> {
  by_source = Map.of(@decided, decision => (decision.comment, decision.meant))
  var found = Map<CommentId, Request>()
  for id, source in sources(thread) {
    if by_source.get(source) is some(meant) { found[id] = meant }
  }

  found
}
