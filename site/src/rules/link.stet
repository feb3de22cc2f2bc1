// A mix as the part of a link that follows "#", which a browser sends to no server.
import codec
import json
import ./labels
import ./mix { Mix, Written }

pub const prefix = "mix="

pub fn write(shared: Mix) -> Text { "{prefix}{codec.base64_url(json.encode(shared))}" }

// Anyone can make a link, so one that breaks a rule is refused, as a form would be.
pub fn parse(fragment: Str) -> Mix? {
  bytes = try codec.from_base64_exact(try fragment.strip_prefix(prefix), codec.base64_url_safe)
  var written = try json.try_decode<Written>(try bytes.utf8())
  for edit category in written.categories {
    category.name = labels.tidy(category.name)
    category.titles = category.titles.map(title => labels.tidy(title))
    if category.titles.any(title => title.is_empty()) { return none }
  }

  if edit written.dayparts is some(dayparts) {
    for edit it in dayparts { it.name = labels.tidy(it.name) }
  }

  written.checked()
}
