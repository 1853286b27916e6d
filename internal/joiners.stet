// How a language joins names into a list.

// These go between the two names of a pair, in the middle of a longer list, and before its last
// name. All three are empty in a language that has none.
pub data Joiners { pair: Text = "", middle: Text = "", last: Text = "" }

pub fn Joiners.are_all_or_none(self) -> Bool {
  @pair.is_empty() == @middle.is_empty() and @last.is_empty() == @middle.is_empty()
}

// A list that isn't whole is left open, so that the translator's own words can end it.
pub fn Joiners.join(self, names: [Text], is_whole: Bool) -> Text {
  claim result.bytes == @joined(names, is_whole)

  var text = ""
  for at, name in names {
    invariant if at < names.size or not is_whole {
      text.bytes == separated(names[..at], @middle)
    } else {
      text.bytes == @joined(names, is_whole)
    }

    if at > 0 {
      is_end = is_whole and at == names.size - 1
      text.add(if not is_end { @middle } else if at == 1 { @pair } else { @last })
    }

    text.add(name)
  }

  text
}

pub spec fn Joiners.joined(self, names: [Text], is_whole: Bool) -> [u8] {
  if not is_whole or names.size < 2 { return separated(names, @middle) }
  if names.size == 2 { return names[0].bytes + @pair.bytes + names[1].bytes }
  separated(names[..names.size - 1], @middle) + @last.bytes + names[names.size - 1].bytes
}

spec fn separated(names: [Text], joiner: Text) -> [u8] {
  last = names.last() else return []
  if names.size == 1 { return last.bytes }
  separated(names[..names.size - 1], joiner) + joiner.bytes + last.bytes
}
