# Reviews

Bugs 1, 2 and 5 have since been fixed. So have "A fix that two testers both log can outlast a
sighting" and "With many lines, a bug's buttons are out of sight". The other findings stand.

## 2027-01-09, of commit 2953c78

I read the code and its claims, and tried the page in Chromium: the brief's three rules, forks and
merges of lines with and without retiring, pooling between two testers, empty, damaged and doubled
files, merging a file into itself, starting over and undoing that, double clicks, odd names for a
download, 300 random steps, and registers of up to 1,200 builds. I found no wrong mark, no lost
report and no panic. I found four bugs, and none of them breaks a claim.

### Bugs, worst first

**1. A blocker that's seen in a live line's newest build is "Verified in all current builds".**

- Input: start a new game, and add these internal builds in this order: dev 1 on main, VR 1 on vr
  from dev 1, beta 1 on release from dev 1, and VR 2 on vr from VR 1 and beta 1. Report a blocker
  that's seen in beta 1, and pass it in dev 1. Retire vr.
- Right: "Open in a current build". README.md makes current "the newest build of each line that
  hasn't been merged back or retired". Release came from main, and hasn't gone back there. A side
  line only took in its work. The bug is seen in beta 1, and has no fix anywhere.
- It did: "Verified in all current builds". It says so without retiring too, if the bug is instead
  fixed and passed in VR 2, which is the brief's bug that's fixed in one line and ships in another.
  If beta 1 is entered before VR 1, the same builds and reports give "Open in a current build".

**2. A replaced candidate stays open, even after its line has shipped.**

- Input: in the example, add these on the line release 1.0, in this order: the internal "RC2 debug"
  from 1.0 RC2, the candidate "1.0 RC3" from 1.0 RC2, and the shipped "1.0" from 1.0 RC3.
- Right: the only candidate's card is Demo 2's. README.md says that an open candidate has "no later
  candidate or release on its own line". RC3 and 1.0 have RC2's line, and descend from it.
- It did: the board still has a card for 1.0 RC2, "Blocked by 2 bugs", and "Check next" sends
  testers to "1.0 RC2 on Switch". It depends on the order of entry. If I add RC2 debug, Ann adds
  RC3, and we merge each other's files, then my board has RC2's card and hers doesn't.

**3. Typing a new line's name undoes the stage or the platforms that were just chosen.**

- Input: on the example's board, press *Add a build*, choose "Release candidate", and then type
  "release 1.0.1" as the line. Or untick PS5 and Switch, and then type "demo 2".
- Right: the choice stands. It was made by hand, and the line that was typed is a new one.
- It did: "Release candidate" is no longer chosen, and in the second case PS5 is ticked again. The
  form shows this, but doesn't point it out.

**4. Undoing an earlier change forgets that two builds were matched, so a merge doubles one.**

- Input: Ann opens my download of the example, and we each add "dev 48" from dev 47. I retire co-op,
  and merge her file, which says "Nothing new to merge". I press Undo to bring co-op back, rename
  dev 48 to "dev 48a", and merge the same file again.
- Right: nothing comes in. README.md says that builds that match by name "stay one after a rename",
  even if there was nothing new to merge, and that this "isn't a step of Undo".
- It did: "Merge this file? What comes in: 1 build".

### For the owner to decide

Each of these follows README.md, and may be meant. I saw each one, and it could hurt a user.

- **A shipped demo replaces the full game that it was cut from.** Add dev 1 on main, the shipped 1.0
  on release, and the shipped Demo on demo, each from the one before. A blocker is seen in 1.0,
  passed in dev 1, and fixed and passed in Demo. Retire release, and it goes from "Open only in a
  shipped build" to "Verified in all current builds", though players of 1.0 have it.
- **Retiring a prototype can leave main with no current build.** Add proto 1 on prototype, dev 1 on
  main from it, and proto 2 on prototype from both. Retire prototype, and a bug that's seen in dev 1
  says "No current build", since main stays merged back.
- **A deleted bug comes back without your own later reports.** Hand out a file in which a blocker is
  fixed in RC1. Ann passes it there, while you see it there and then delete the bug. Merge her file,
  and the bug is back, with RC1 "Clear of blockers".
- **A tester's withdrawn pass still verifies.** Merge Ann's pass of RC1's one blocker, and then her
  next file, in which she's withdrawn it. The dialog lists that under "Nothing new to merge". Your
  RC1 stays "Clear of blockers", while hers has "1 blocker still to verify".
- **Two different builds of one name share their passes.** Your RC1 is from dev 1, and Ann's is from
  dev 2, which has the fix. Her pass takes yours from "Blocked by 1 bug" to "Clear of blockers, 1
  with no fix". The preview does list the different parents.
- **A sighting where a fix was never copied can reopen main.** In the example, see #4 in 1.0 RC2,
  which has no copy of its fix, and add dev 48 from dev 47 and 1.0 RC2. It has dev 45's fix, but is
  presumed present, and says "It needs a new fix".
- **One pass takes a blocker off a candidate that nobody has tried.** RC1 and dev 2 are both from
  dev 1, and a blocker is seen in dev 2. A pass in dev 1, which could be luck, takes RC1 from
  "Blocked by 1 bug" to "1 blocker still to verify".
- **A much-reported bug with no fix freezes its screen.** With 1,200 builds on 121 lines, and 40
  sightings and 360 passes, it took 50 to 60 s to open, and as long for a press of *Saw it*. That
  register takes 0.5 MB of the 5. With 100 reports each took 6 s, and with 600 builds and 60, 1 s.

## 2027-01-09, a second look, of commit dc4e283

The code is the same as above, so I looked elsewhere, in Chromium: the keyboard, the pickers, forms
that are open while another tab changes things, full storage, odd text and addresses, long names, 12
platforms, a phone's width, three testers' files, and registers of up to 2,800 builds. I followed a
bug's suggestions to where it came in, which took 7 checks among 128 builds. On 120 random registers
I compared the page's 14,368 marks and its verdicts with a model of my own, and they all agreed. I
found no panic. I found four more bugs, and none of them breaks a claim.

### Bugs, worst first

**5. A form that's open while another tab opens a file saves to a different bug.**

- Input: Ann opens my download of the example. I report the blocker "Saves corrupt" and she reports
  the minor "Typo in credits", both in dev 46, so each of us has a #9. I merge her file, where hers
  becomes #10, and download. On her #9 she presses *Log a fix*. In a second tab she opens my new
  file, and back in the first she presses *Log the fix*.
- Right: the fix goes to "Typo in credits", or the form closes or refuses. She opened it for that
  bug, and rule 8 says that a report goes where it was logged.
- It did: the form stayed open, still headed "Log a fix for #9", and logged the fix on "Saves
  corrupt", which is now presumed fixed in dev 47. With *Edit* in place of *Log a fix*, her new
  title replaced the blocker's. An Edit form also saves into a file of another game.

**6. Entering the name of a build that's already chosen adds a different build.**

- Input: a line has RC1 to RC10. On RC1, press *Add the next build*, type "RC1" in *Built from*, and
  press Enter. Or do that in *Also copied to*, for a blocker's fix that's copied to RC1, and save.
- Right: RC1 stays the only one, since that's exactly the name that was typed.
- It did: it added RC10, as a second parent or as a copy, and showed its chip. The copy left RC10
  with "1 blocker still to verify", though it has no fix. If no other name contains the one that's
  typed, as with "dev 47" in the example's *Add a build*, it says "No build has that name."

**7. A refused merge says to rename a build, when no rename can help.**

- Input: Ann and Bob open my download of the example. From dev 47 she adds "dev 48" and he adds
  "dev48", and each logs a pass there. She downloads, and then merges his file. He corrects his name
  to "dev 48", and downloads. I merge those two downloads. She then sees #1 in her dev 48, and I
  merge her next file.
- Right: README.md says that it's refused until one of the two is deleted from her file, so the
  message should say that.
- It did: "Rename or delete one of them, or rename yours, and try again." I renamed mine, and then
  each of hers, and got the same advice each time. She can't delete either until she's withdrawn
  its reports. Until then none of her results can be merged, including that sighting of a blocker.

**8. Once a save has failed, the first Back from a form does nothing.**

- Input: with the browser's storage full, go from the board to #6, and press *Saw it*. Press *Edit*,
  type in the title, and go Back.
- Right: "Leave without saving this form?", as README.md says.
- It did: it neither asked nor left. A second Back asked. Nothing was lost.

### For the owner to decide

I saw each of these. They may be meant, but could hurt a user.

- **Just looking at a file can join two builds for good.** README.md says to read the differences
  before you merge, but with "Nothing new to merge" that's too late. In the example, add "Test 1"
  from dev 44, while Ann adds "Test 1" from dev 47. Choose her file, see that the parents differ,
  press *Close*, and rename yours. Her later passes of #1 then verify your build, which lacks the
  fix. Had you renamed it without looking, they'd have stayed two.
- **A fix that two testers both log can outlast a sighting.** Take dev 1 → dev 2 and dev 1 → RC1 →
  RC2, with a blocker seen in dev 1. You each log the fix in dev 2, you with its copy in RC1, and
  Ann with its copy in RC2, where she passes it. Merge her file, and then see the bug in RC1. RC2
  stays "Clear of blockers". With one notice that has both copies, it's "Blocked by 1 bug".
- **A mistaken pass can come back with no warning.** Ann logs one, Bob merges her file, and she
  withdraws it. Merge her file and then his, and it verifies your build, with no difference listed
  for either. So does a pass of your own that you took back with Undo, after handing out the file.
- **An old release can keep a bug open for good.** Ship 1.0 on its own line from dev 1, and 1.1 on
  another from dev 2. A bug from dev 1 that's fixed in dev 2, and passed there and in 1.1, stays
  "Open only in a shipped build" with 1.0's line retired, and "Check next" sends testers to 1.0.
- **The search for where a bug came in stops at a fix, even one that failed.** On a line of 128
  builds, see a bug in dev 124, fix it in dev 126, and see it in dev 128. The suggestions name only
  dev 126 to 128, and then say "There's nothing left that's worth checking."
- **A fixed bug can freeze its screen too.** README.md's slow case has no fix. With 10 sightings, a
  fix, and a pass on three platforms in every sixth build after it, a bug took 8 s to open among 600
  builds, and 43 s among 1,200.
- **With many lines, a bug's buttons are out of sight.** With 13 lines, in a window 900 pixels high,
  a cell of the last line opens the bug scrolled to the foot of its map. The title, the reasons,
  *Saw it* and *Passed* are all above the window, and picking a build there doesn't show them.
- **Ctrl+K puts an exact name last.** With dev 1 to dev 12, "dev 1" and Enter go to dev 12.
