// The round and the record tell outlets apart by name alone, so no two pipes or outlets may share
// one. A log that's already saved with two that do still opens.
import unicode
import ./network { Id, Network }

// Two names are the same if they have the same key, whatever their case.
fn key_of(name: Str) -> Text { unicode.name_key(name) }

// Whether anything but the pipe `id` has this name.
pub fn is_taken(pipework: Network, name: Str, id: Id?) -> Bool {
  wanted = key_of(name)
  pipework.pipes.any((other, pipe) => other != id and key_of(pipe.details.name) == wanted)
}

// The first name that an earlier pipe or outlet also has.
pub fn repeated(pipework: Network) -> Text? {
  var keys = Set<Text>()
  for _, pipe in pipework.pipes {
    if not keys.add(key_of(pipe.details.name)) { return pipe.details.name }
  }

  none
}
