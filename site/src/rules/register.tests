import ./helpers { build, pc }

fn add(edit register: Register, name: Str, parents: [BuildId], line: Str = "main") -> BuildId {
  register.add_build(Build { id: BuildId(0), name, line, parents, platforms: [pc] })
}

fn names(register: Register) -> List<Text> { register.builds.map(it => it.name) }

test "a build needs a name of its own, a line, a platform and known parents" {
  var register = Register("Game")
  first = add(edit register, " Alpha ", [])
  expect names(register) == ["Alpha"]
  expect add(edit register, " ", [first]) fails Refusal.no_name
  expect add(edit register, "ALPHA", [first]) fails Refusal.name_taken
  expect add(edit register, "Beta", [first], line: " ") fails Refusal.no_line
  expect add(edit register, "Beta", [BuildId(99)]) fails Refusal.gone
  expect register.add_build(Build { ..build(0, []), platforms: [] }) fails Refusal.no_platform

  _ = add(edit register, "Beta", [first], line: "Main ")
  expect register.builds.map(it => it.line) == ["main", "main"]
}

test "a forgotten build can be slotted in, but no build can become its own ancestor" {
  var register = Register("Game")
  a = add(edit register, "a", [])
  c = add(edit register, "c", [a])
  b = add(edit register, "b", [a])
  register.change_build(Build { ..register.builds[1], parents: [b] })
  expect names(register) == ["a", "b", "c"]
  expect register.change_build(Build { ..register.builds[0], parents: [c] }) fails Refusal.cycle
  expect register.change_build(Build { ..register.builds[0], parents: [a] }) fails Refusal.cycle
}

test "only a build without children can be removed" {
  var register = Register("Game")
  a = add(edit register, "a", [])
  b = add(edit register, "b", [a])
  expect register.remove_build(a) fails Refusal.has_children
  register.remove_build(b)
  expect names(register) == ["a"]
  expect register.remove_build(b) fails Refusal.gone
}

test "a platform that's removed leaves the builds that have others" {
  var register = Register("Game")
  expect register.remove_platform(pc) fails Refusal.only_platform
  deck = register.add_platform("Deck")
  expect register.rename_platform(deck, "pc") fails Refusal.name_taken
  register.rename_platform(deck, "DECK")
  expect register.platform_name(deck) == "DECK"

  _ = add(edit register, "a", [])
  _ = register.add_build(Build { ..build(0, []), platforms: [pc, deck] })
  expect register.remove_platform(pc) fails Refusal.only_platform
  register.remove_platform(deck)
  expect register.builds.all(it => it.platforms == [pc])
}
