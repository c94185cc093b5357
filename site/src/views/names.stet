import ../wording { separator }

// A series such as "a, b or c", in which each name stays on one line.
pub view Names(names: [Text], word: Str) {
  for position, name in names key position {
    {separator(position, names.size, word)}
    <span>{name}</span>
  }
}
