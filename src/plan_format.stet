// What the words of a plan's line mean. The reader in plan_file.stet is proved to agree with this.

pub spec fn keeps_apart(words: [Str], one: Text, other: Text) -> Bool {
  words is ["never-together", ..] and one != other and words[1..].has(one) and words[1..].has(other)
}
