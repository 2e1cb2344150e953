import messages
import ./example { Story }
import ./rules/helpers { three_copies }
import ./rules/register { BugId, Description }

with Intl = messages.English {}

fn listed(mine: Story, file: Story) -> List<Text> {
  differences(mine.register.merged_with(file.register), file.register)
    .map(it => "{it.subject} | {it.mine} | {it.theirs}")
}

test "every field that differs is listed, with both values" {
  var (mine, ann, _) = three_copies()
  ann.register.rename_game("Moths")
  ann.register.rename_platform(ann.register.platforms[1].id, "PlayStation")
  (first, last) = (copy ann.register.builds[0], copy ann.register.builds[13])
  ann.register.change_build(Build { ..first, name: "dev 40" })
  ann.register.change_build(Build { ..last, line: "next", stage: :shipped, parents: [first.id] })
  ann.register.change_build(Build { ..ann.register.builds[4], platforms: first.platforms })

  ann.register.change_bug(BugId(6), Description { title: "Slow", severity: :minor })
  expect listed(mine, ann) == [
    "The game's name | Lanternfall (example) | Moths",
    "Name of the platform PS5 | PS5 | PlayStation",
    "Name of dev 41 | dev 41 | dev 40",
    "Platforms of co-op 1 | PC and PS5 | PC, PlayStation, and Switch",
    "Stage of dev 47 | Internal | Shipped",
    "Line of dev 47 | main | next",
    "Parents of dev 47 | dev 46 | dev 40",
    "Title of #6 | Frame rate halves in the rain | Slow",
    "Severity of #6 | Major | Minor",
    "Details of #6 | Stand in the market during a storm. | ",
  ]
}

test "what only one of us has added isn't a difference, and nor is a bug's number" {
  var (mine, ann, _) = three_copies()
  mine.build("dev 48", "main", ["dev 47"])
  mine.bug("Mine", :minor, "")
  mine.seen("dev 48", "PC")
  ann.build("port", "Main", ["dev 47"])
  ann.bug("Hers", :minor, "")
  ann.fixed("port", ["dev 46"], "")
  expect listed(mine, ann).is_empty()

  mine.register = mine.register.merged_with(ann.register)
  ann.register.change_bug(BugId(9), Description { title: "Ann's", severity: :minor })
  expect listed(mine, ann) == ["Title of #10 (the file's #9) | Hers | Ann's"]
}

test "what one of us has deleted or withdrawn is listed, whichever it is" {
  var (one, other, _) = three_copies()
  xbox = one.register.add_platform("Xbox", one.by)
  one.build("dev 48", "main", ["dev 47"])
  other.register = copy one.register
  one.register.remove_platform(xbox)
  one.register.remove_build(one.register.builds[14].id, one.by)
  one.register.withdraw(BugId(8), one.register.bugs[7].evidence.fixes[0].id)
  expect listed(one, other) == [
    "The platform Xbox | Deleted | Kept",
    "The build dev 48 | Deleted | Kept",
    "#8: Fixed in 1.0 RC1 | Withdrawn | Kept",
  ]
  expect listed(other, one) == [
    "The platform Xbox | Kept | Deleted",
    "The build dev 48 | Kept | Deleted",
    "#8: Fixed in 1.0 RC1 | Kept | Withdrawn",
  ]
}

test "a line that just one of us has retired is listed, if we both have it" {
  var (mine, ann, _) = three_copies()
  mine.build("VR 1", "vr", ["dev 41"])
  mine.build("port 1", "port", ["dev 41"])
  ann.build("VR 2", "VR", ["dev 41"])
  ann.build("arcade 1", "arcade", ["dev 41"])
  for line in ["demo", "port"] { mine.register.retire_line(line) }
  for line in ["demo", "VR", "arcade"] { ann.register.retire_line(line) }
  expect listed(mine, ann) == ["The line vr | Not retired | Retired"]
  expect listed(ann, mine) == ["The line VR | Retired | Not retired"]
}
