// A mix as the part of a link that follows "#", which a browser sends to no server.
import codec
import json
import ./labels
import ./mix { Mix }

pub const prefix = "mix="

pub fn write(shared: Mix) -> Text { "{prefix}{codec.base64_url(json.encode(shared))}" }

// Anyone can make a link, so its names and titles are checked as typed ones are.
pub fn parse(fragment: Str) -> Mix? {
  bytes = try codec.from_base64_exact(try fragment.strip_prefix(prefix), codec.base64_url_safe)
  shared = try json.try_decode<Mix>(try bytes.utf8())
  for at, category in shared.categories {
    if labels.problem(category.name, category.titles, shared.categories[..at]) is not none {
      return none
    }
  }

  shared
}
