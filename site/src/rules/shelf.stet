// Saved mixes, each under a name of its own.
import json { Json }
import unicode
import ./mix { Mix }

pub data Saved { name: Text, mix: Mix }

pub data Shelf { mixes: List<Saved> }
Shelf is Json

fn Shelf.find(self, name: Str) -> Size? {
  @mixes.find_where(saved => unicode.name_key(saved.name) == unicode.name_key(name))
}

pub fn Shelf.has(self, name: Str) -> Bool { @find(name) is not none }

pub fn Shelf.get(self, name: Str) -> Mix? { @mixes[try @find(name)].mix }

// Replaces the mix that has this name, if there is one.
pub fn Shelf.put(edit self, saved: Saved) {
  claim @get(saved.name) == saved.mix
  claim @mixes.size == old @mixes.size + Int(not (old self).has(saved.name))
  claim every at, other in old @mixes {
    unicode.name_key(other.name) == unicode.name_key(saved.name) or @mixes[at] == other
  }

  if @find(saved.name) is some(at) { @mixes[at] = saved } else { @mixes.push(saved) }
}

pub fn Shelf.remove(edit self, name: Str) -> Saved? {
  claim if result is some(removed) {
    unicode.name_key(removed.name) == unicode.name_key(name)
      and any at, saved in old @mixes { saved == removed and @mixes == (old @mixes).without(at) }
  } else {
    identical(self, old self) and not @has(name)
  }

  @mixes.remove(try @find(name))
}

// Brings back a mix that was removed, without replacing one that has taken its name since.
pub fn Shelf.restore(edit self, saved: Saved) {
  claim @mixes.size == old @mixes.size + 1 and (old @mixes).is_prefix_of(@mixes)
  claim @mixes.last() is some(last) and last.mix == saved.mix and not (old self).has(last.name)

  var name = saved.name
  while @has(name) { name.add(" (restored)") }
  @mixes.push(Saved { ..saved, name })
}
