// Saved mixes, each under a name of its own.
import json { Json }
import unicode
import ./mix { Mix }

pub data Saved { name: Text, mix: Mix }

pub data Shelf { mixes: List<Saved> }
Shelf is Json

fn Shelf.find(self, name: Str) -> Size? {
  @mixes.find_where(saved => unicode.name_key(saved.name) == unicode.name_key(name))
}

pub fn Shelf.has(self, name: Str) -> Bool { @find(name) is not none }

pub fn Shelf.get(self, name: Str) -> Mix? { @mixes[try @find(name)].mix }

// Replaces the mix that has this name, if there is one.
pub fn Shelf.put(edit self, saved: Saved) {
  if @find(saved.name) is some(at) { @mixes[at] = saved } else { @mixes.push(saved) }
}

pub fn Shelf.remove(edit self, name: Str) -> Saved? { @mixes.remove(try @find(name)) }

// Brings back a mix that was removed, without replacing one that has taken its name since.
pub fn Shelf.restore(edit self, saved: Saved) {
  var name = saved.name
  while @has(name) { name.add(" (restored)") }
  @mixes.push(Saved { ..saved, name })
}
