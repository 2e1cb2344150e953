// Merges copies of the example, in the ways that the page's own tests don't.
import ../example { Story }
import ./builds { Build, BuildId }
import ./helpers { handed, three_copies }
import ./marks { Mark, mark_of }
import ./register { Author, BugId, MergeRefusal }

fn merge(edit into: Story, from: Story) {
  into.register = into.register.merged_with(from.register)
  expect into.register.merged_with(from.register) == into.register
}

fn named(story: Story, name: Str) -> Build {
  story.register.builds.first_where(it => it.name == name) else panic("no build is named {name}")
}

fn newest_names(story: Story) -> List<Text> { story.register.builds[13..].map(it => it.name) }

fn mark(story: Story, bug: Int, build: Str) -> Mark {
  evidence = story.register.bug(BugId(bug))?.evidence else panic("there's no #{bug}")
  mark_of(
    story.register.lineage(),
    evidence,
    named(story, build).id,
    story.register.platforms[0].id,
  )
}

test "a deleted build comes back, with its parents, just if something new needs it" {
  var (mine, _, _) = three_copies()
  mine.build("dev 48", "main", ["dev 47"])
  mine.build("dev 49", "main", ["dev 48"])
  fix = mine.register.bugs[7].evidence.fixes[0].id
  mine.register.copy_fix(BugId(8), fix, named(mine, "dev 48").id)
  var ann = handed(mine.register, 20)
  for name in ["dev 49", "dev 48"] { mine.register.remove_build(named(mine, name).id, mine.by) }
  merge(edit mine, ann)
  expect newest_names(mine) == ["dev 47"]

  match each(0..4) {
    0 => ann.seen("dev 49", "PC")
    1 => ann.fixed("dev 49", [], "")
    2 => ann.register.copy_fix(BugId(8), fix, named(ann, "dev 49").id)
    else => ann.build("dev 50", "Main", ["dev 49"])
  }

  merge(edit mine, ann)
  expect newest_names(mine) == newest_names(ann)

  // The copy that went with dev 48 stays gone.
  expect mark(ann, 8, "dev 48") == :presumed_fixed and mark(mine, 8, "dev 48") != :presumed_fixed
}

test "a deleted platform comes back just if a new report or a new build needs it" {
  var (mine, _, _) = three_copies()
  xbox = mine.register.add_platform("Xbox", mine.by)
  mine.build("dev 48", "main", ["dev 47"], only: ["PC", "Xbox"])
  var ann = handed(mine.register, 20)
  mine.register.remove_platform(xbox)
  merge(edit mine, ann)
  expect mine.register.platforms.size == 3

  is_report = each(false, true)
  if is_report { ann.seen("dev 48", "Xbox") } else { ann.build("port", "port", [], only: ["Xbox"]) }
  merge(edit mine, ann)
  expect mine.register.platforms == ann.register.platforms
  expect named(mine, "dev 48").platforms.has(xbox) == is_report
}

test "my parents stand, even where the two registers have two builds the other way round" {
  var (mine, ann, _) = three_copies()
  mine.build("a", "side", ["dev 47"])
  mine.build("b", "side", ["a"])
  ann.build("b", "Side", ["dev 46"])
  ann.build("a", "Side", ["b"])
  ann.build("c", "Side", ["a"])
  before = copy mine.register.builds
  merge(edit mine, ann)
  expect mine.register.builds[..16] == before
  expect named(mine, "c").parents == [named(mine, "a").id] and named(mine, "c").line == "side"
}

test "a copy that I withdrew comes in again only if it was logged after that" {
  var (mine, ann, _) = three_copies()
  (fix, demo) = (mine.register.bugs[2].evidence.fixes[0].id, named(mine, "Demo 2").id)
  mine.register.withdraw_copy(BugId(3), fix, demo, mine.by)
  merge(edit mine, ann)
  expect mark(mine, 3, "Demo 2") == :presumed_present

  var ben = handed(mine.register, 30)
  ben.register.copy_fix(BugId(3), fix, demo)
  merge(edit mine, ben)
  expect mark(mine, 3, "Demo 2") == :presumed_fixed

  mine.register.withdraw_copy(BugId(3), fix, demo, Author { name: "", stamp: 11 })
  merge(edit mine, ben)
  expect mark(mine, 3, "Demo 2") == :presumed_present
}

test "a build that I deleted and added again doesn't get back the copies that it had" {
  var (mine, _, _) = three_copies()
  mine.build("dev 48", "main", ["dev 47"])
  fix = mine.register.bugs[7].evidence.fixes[0].id
  mine.register.copy_fix(BugId(8), fix, named(mine, "dev 48").id)
  ann = handed(mine.register, 20)
  mine.register.remove_build(named(mine, "dev 48").id, mine.by)
  mine.build("dev 48", "main", ["dev 46"])
  merge(edit mine, ann)
  expect newest_names(mine) == ["dev 47", "dev 48"] and mark(mine, 8, "dev 48") != :presumed_fixed
}

test "a bug that comes back leaves out what I withdrew, and can get the rest from other files" {
  var (mine, ann, ben) = three_copies()
  ann.seen("dev 46", "PC", note: "Ann's")
  merge(edit mine, ann)
  mine.register.withdraw(BugId(8), mine.register.bugs[7].evidence.passes[0].id)
  mine.register.remove_bug(BugId(8))
  merge(edit mine, ann)
  expect mine.register.bugs.size == 7

  ben.seen("dev 47", "PC", note: "Ben's")
  merge(edit mine, ben)
  merge(edit mine, ann)
  back = mine.register.bugs[7]
  expect back.id == BugId(9) and back.evidence.passes.is_empty()
  expect back.evidence.sightings.map(it => it.note) == ["", "Ben's", "Ann's"]
}

test "a pass is newer than a sighting that its tester had, even if that reaches me later" {
  var (mine, ann, ben) = three_copies()
  ann.seen("dev 46", "PC")
  merge(edit ben, ann)
  was_withdrawn_first = each(false, true)
  sighting = ben.register.bugs[7].evidence.sightings[1].id
  if was_withdrawn_first { ben.register.withdraw(BugId(8), sighting) }
  ben.passed("dev 47", ["PC"])
  ben.register.withdraw(BugId(8), sighting)

  merge(edit mine, ben)
  expect mark(mine, 8, "dev 47") == :verified
  merge(edit mine, ann)
  expect mark(mine, 8, "dev 47") == if was_withdrawn_first { :presumed_present } else { :verified }
}

test "two of the file's platforms can't become one" {
  var (mine, ann, _) = three_copies()
  mine.register.rename_platform(mine.register.platforms[2].id, "Switch 2")
  _ = ann.register.add_platform("switch 2", ann.by)
  ann.build("port", "port", [], only: ["Switch", "switch 2"])
  expect mine.register.merged_with(ann.register) fails MergeRefusal.platforms_clash([
    ["Switch", "switch 2"],
  ])
}

test "a line that none of my builds is on comes in as the file has it, even if I once had it" {
  var (mine, _, _) = three_copies()
  mine.build("VR 1", "vr", ["dev 41"])
  var ann = handed(mine.register, 20)
  is_hers_retired = each(false, true)
  if is_hers_retired { ann.register.retire_line("vr") } else { mine.register.retire_line("vr") }
  mine.register.remove_build(named(mine, "VR 1").id, mine.by)
  merge(edit mine, ann)
  expect not mine.register.is_retired("vr")

  ann.seen("VR 1", "PC")
  merge(edit mine, ann)
  expect mine.register.is_retired("vr") == is_hers_retired
}
