// Moves a branch of the pipework, with the proof that every path still leads back to the supply.
import ./network { Id, Pipe, is_sound }

// Gives the pipe `id` this `upstream`, and changes the start of each path that runs through it.
pub fn rejoin(pipes: Map<Id, Pipe>, id: Id, upstream: [Id]) -> Map<Id, Pipe> {
  proved require pipes.has(id) and is_sound(pipes, upstream) and not upstream.has(id)
  proved require every key, pipe in pipes { pipe.id == key and is_sound(pipes, pipe.upstream) }
  claim every key: Id { result.has(key) == pipes.has(key) }
  claim every key, pipe in result { pipe.id == key and pipe.details == pipes[key].details }
  claim result[id].upstream == upstream
  claim every key, pipe in result { key == id or pipe.parent() == pipes[key].parent() }
  claim every _, pipe in result { is_sound(result, pipe.upstream) }

  depth = pipes[id].upstream.size
  var moved = Map<Id, Pipe>()
  for key, pipe in pipes {
    invariant every other: Id {
      moved.has(other) == (pipes.has(other) and not _rest.has(other))
    }

    invariant every other, done in moved { is_rejoined(done, pipes[other], id, upstream, depth) }

    path = if pipe.draws_through(id) { upstream + pipe.upstream[depth..] } else { pipe.upstream }
    moved[key] = Pipe { ..pipe, upstream: path }
  }

  prove every key, pipe in moved { is_sound(moved, pipe.upstream) } by {
    stays_sound(pipes, moved, id, upstream, key)
  }

  moved
}

spec fn is_rejoined(after: Pipe, before: Pipe, id: Id, upstream: [Id], depth: Int) -> Bool {
  after.id == before.id
    and after.details == before.details
    and if before.draws_through(id) {
      0 <= depth <= before.upstream.size and after.upstream == upstream + before.upstream[depth..]
    } else {
      after.upstream == before.upstream
    }
}

proof fn stays_sound(pipes: Map<Id, Pipe>, moved: Map<Id, Pipe>, id: Id, upstream: [Id], key: Id) {
  require pipes.has(id) and pipes.has(key) and is_sound(pipes, upstream) and not upstream.has(id)
  require every other, pipe in pipes {
    pipe.id == other
      and is_sound(pipes, pipe.upstream)
      and moved.has(other)
      and is_rejoined(moved[other], pipe, id, upstream, pipes[id].upstream.size)
  }

  claim is_sound(moved, moved[key].upstream)

  depth = pipes[id].upstream.size
  path = pipes[key].upstream
  if pipes[key].draws_through(id) {
    prove every step in upstream { not pipes[step].draws_through(id) }
    prove key == id or path[depth] == id
    prove every i in depth..path.size { pipes[path[i]].draws_through(id) }
    prove every i in depth..path.size { moved[path[i]].upstream == upstream + path[depth..i] }
  } else {
    prove every step in path { not pipes[step].draws_through(id) }
  }
}
