# Copies Across Racks

This web page shows how much storage is really usable once each item's copies must be kept in separate sites, racks, machines or drives. It's for engineers who plan a storage cluster, and want to know what a lopsided rack wastes, what a failure would lose, and how much data a move would shift.

The page has no server, and keeps your plan in your browser. It's written in Stet, whose pages are experimental, and it has only been tried in Chromium.

## Try it

Run this in the project's folder, and open the address that it prints:

    stet run --watch

1. **Read the first screen.** It shows the example "One big new rack", which keeps 3 copies of each item in different racks. Of 360 TB raw, 68 TB is usable and 156 TB is stranded. Rack 1 outweighs the rest, and it may hold only one copy of anything.
2. **Move a machine.** Click "Move node-01 to Rack 4: +32 TB". The report says "4 copies must move", since Rack 4 already had those items. Now 100 TB is usable, and 60 TB is stranded.
3. **Run a drill.** Press Rack 1's power button. The page says "Nothing is lost", "There's room to recover" and "38 copies to rebuild, which is 38 TB."

To model your own cluster, choose "Start from nothing" under Examples.

- **Build** in the outline. Pick a part to rename it, add to it, duplicate it or size its drives.
- **Choose** the number of copies, and the level that keeps them apart. You can add a cap, as in "separate racks, and at most 2 in a site". Stranded space is hatched.
- **Drag** a machine or a rack on the floor, to see how many copies must move before you drop it. Escape cancels. Those and single drives also move in the outline, or by a field such as "In rack", which shows the same count until you press Move.
- **Pick a square** of the sample data to find that item's copies.
- **Download** the plan to keep it, and open the file later.

`stet release` writes the site to site/dist, ready to host.

## How far you can trust it

The rules below are marked **Proved**, or **Checked** on every call. A rule with no mark is only tested.

**The basic promises are proved,** for every cluster. They cover where a copy may go, the list of copies that have no place, the sums for usable and stranded space, which items a drill loses, and which copies a move or a change of size shifts. The proofs are about the answers that are worked out, and not what the page then does with them. They don't rule out a panic or a hang, except where a rule says so.

**That no arrangement would do better is checked on every call.** The check, in openings.stet, is proved never to pass an arrangement if another would place more copies. If the search for room ever fell short, the page would panic rather than show a wrong answer. A file or a saved plan is also checked as it's read.

**The rest is only tested.**

- Tests compare the code with a slow model on generated clusters, with and without a cap. They show that the search finds the room, disturbs the fewest copies, chooses the right ones to keep and applies the cap no more tightly than it was chosen. They also cover the counts in a report that aren't proved, and its usable space before and after.
- After a move or a change of size, the page saves each copy's drive and places the sample again from that record. Only tests show that every copy then lands on the drive that was worked out.
- Other generated tests try the advice that the page gives, the drill's reasons, idle caps, names, removing a part, reading a plan back from its file, and the work that a large cluster takes.
- Examples show that drives fill evenly, which parents and numbers a name gets, and what happens to files that are nearly valid or at the limits.
- Page tests show that the page gives the rules the right values and draws their answers, and they cover rounding, editing, dragging, saving and undo. The keys and the report are tried on drawn sequences of changes, and clicks are tried in Chromium with one control of each kind.

## The rules

A *zone* is a branch at the level that keeps copies apart. A *cap* allows 1 to 4 copies of an item in one site, rack or machine, and the branches at its level are its *groups*. A *spread* places the sample from scratch, and the *drill* is switching branches off.

### Where copies go

- **Proved:** Two copies of one item never share a zone, no group has more of them than the cap allows, and no drive is overfilled. That holds after a spread, a move, a change of size, a rebuild or opening a plan, and for an idle cap too.
- **Proved:** Each item that lacks copies is listed once, with how many it lacks, and no other item is.
- **Checked:** A copy is left unplaced only if no drive can take it and no arrangement places more copies. That holds after a change of size too.
- Sample items are all one size, and aren't split over drives. If a spread doesn't fit, the first items get all their copies, and the rest get what's left.
- An item with no copy placed is "not stored", and not "lost". Read to the letter, SPEC.md would call it lost with everything switched on.
- Adding, duplicating or removing drives spreads the sample afresh. So does changing a setting, which includes choosing any cap, even an idle one. Adding a part with no drives doesn't.

### Usable and stranded space

Space is treated as divisible, to the gigabyte, so fewer whole items may fit. A terabyte is 1,000 GB.

- **Proved:** A zone's size is the sum of its drives. The usable amount is the largest whose copies fit in the zones and the groups, however they're shared out.
- **Proved:** A zone strands what it has beyond the usable amount. A group strands what its zones do, and whatever they could still hold beyond the cap times the usable amount.
- Picking a zone or a group shows how much of it is stranded.
- **Proved:** Usable space, its extra copies and stranded space add up to the raw size. The extra copies include under 5 GB of rounding.
- **Proved:** "Store up to" is the most that still has room, under the cap, whichever one zone is lost. So is its count of whole items.
- A sample no larger than that count recovers from the loss of any one zone, even after a move, and one more item doesn't.
- **Proved:** "Another … would put it all to use" is the least extra space that leaves nothing stranded, however it's shared out, so long as no zone outgrows the largest. With no cap or an idle one, it's above zero just when something is stranded.
- "There's room for … items" describes a spread, so fewer may be whole after a move. It obeys the cap, and so does the gain that a suggested move promises.
- A move is suggested only when copies are kept apart by site or rack, and nothing is off.

### The cap

- A cap is *idle* if its level isn't above the zones', or if it allows all the copies. It's kept, but it then binds only the figures on the other levels' buttons.
- Under any other cap, the page doesn't say what "would put it all to use", and the chart has a row of columns for the groups.
- In the zones' columns and on the floor, what the cap strands is drawn as an equal share of each of the group's zones. A zone's own figure leaves that share out.
- The list of unplaced copies and the drill blame the cap where nothing else keeps a copy from a drive with room. The drill then calls the zones full only if larger drives would help too.
- With no such drive, both give their usual reasons. So under a cap, the drill can call the zones full when larger drives wouldn't help.

### The drill

To recover is to give each surviving item as many copies as it had.

- **Proved:** A stored item is reported lost exactly when all its copies are under branches that are off.
- **Proved:** A rebuild uses only working drives. It gives a lost item no copies, gives a rebuilt one as many as it had, and leaves none with fewer than survived.
- **Proved:** The drill counts exactly the copies to rebuild, and those that the rebuild left out. It finds room to recover just when every surviving item got its copies back.
- **Checked:** No arrangement of the working drives rebuilds more copies.
- The fewest healthy copies that allow that are moved, and they're counted.
- Usable space, moves and changes of size are worked out with everything on, so a move may bring lost items back. While anything is off, a preview or a report says how it's counted.

### Moving a part

A part takes its data along. An item's copies then *clash* where they're beyond one in a zone, or beyond the cap in a group, and that many must move.

- **Proved:** A move is refused only if the part can't go there. It changes that part's parent and the outline's order, and nothing else in the equipment.
- **Proved:** A move counts exactly the copies that it carries, those that clash, and those that clash only because of the cap. One that breaks both rules counts once, as sharing a zone.
- A move has four aims, and an earlier one always outranks a later:
  1. **Proved:** Only a clash costs an item a copy, so every stored item keeps at least one.
  2. **Checked:** As many clashing copies as possible get a new place.
  3. **Checked:** As many copies as possible are placed in all.
  4. The fewest copies leave their drives.
- In a shared zone, the copy that arrived is the one to leave. In a group that's over the cap, the four aims decide, so it may be another. Copies that don't clash move only to make room, and are counted apart.

### Changing the size of drives

A new size, for one drive or for all those in a branch, leaves the copies where they are if it can. Copies that had no place take any room that's gained. A drive that becomes too small stays full, and the rest of its copies must move.

- **Proved:** The part's drives get the size, and nothing else in the equipment or the settings changes. The change is skipped just when they all have that size already.
- **Proved:** Nothing moves if the whole sample was placed and no drive becomes too small.
- **Proved:** A stored item loses its last copy only if the drives have fewer places than there are stored items, and all the drives that had it became too small.
- **Proved:** An item loses no more copies than it had on drives that became too small, unless it gives up spares, which may be on any drive. Each of those saves the last copy of an item whose drives all became too small.
- Among the arrangements that place the most copies, the page first keeps a copy of as many stored items as it can, and then takes the fewest copies off their drives. Where that leaves a choice, as many items as possible keep two copies, then three, and so on. Only then does an item get a copy that it didn't have.

### The report

- **Proved:** A move or a change of size lists exactly the copies that leave their drives, and a drive that's listed as a copy's new place did gain that item.
- "There's no room for … copies" counts those that items had before and lack afterward, including any spare that's given up. The list shows each as going nowhere.
- Every report gives the part, the copies that must move, and usable space before and after. One for a change of size also gives the size, the copies gained and how many items are left with no copy.
- The report is that of the change which led to the plan on screen. It lasts through new names and switches, and an undo or a redo brings back the one that the plan had. It goes when the sample is spread afresh, a plan is opened, another tab moves the copies or the page is reloaded.

### Parts and their names

- **Proved:** Each part is in one of the level above it, and a drive's zone at each level is the branch of that level that it's really in.
- **Proved:** Putting one more part in the outline never panics, whatever ids a file had. It's refused only if the outline is full or the part doesn't belong there. Naming it, giving a new machine its drives and the spread that follows are only tested.
- **Proved:** The names that are made for lists, fields and reports are never the same text for two parts of one level. They can still look alike, as when one has a doubled space.
- In lists, fields, reports, the drill and the suggestion, a part with no namesake reads as it's stored. One that shares its name with another of its level gets its parents' names in front, as far up as it takes. Namesakes in one parent are numbered in the outline's order, as in "Bergen / Rack 1 (2)", and keep the number in front of their own parts' names. A number is skipped if a sibling has it in its stored name.
- A list gives a drive's machine too. A move's report names the part by where it came from, as in "node-01 / Drive 1 → node-05". A single drive's new size reads "node-01 / Drive 1: 8 TB".

### Saving and undo

- Only one plan is saved, so the page asks before an example or a file replaces yours. If the saved plan can't be read, a warning offers it for download, exactly as it was stored, until it's dismissed or the page is reloaded.
- The limits are 5 copies, 2,000 items, 1,500 parts and 1,000 TB a drive. Near them, a change can take a second or two, or a few with a cap.
- **Checked:** A file or a saved plan is refused if it has bad nesting or ids, is beyond the limits, or has a cap that the page doesn't offer.
- The examples and older plans have no cap.
- Each change is one step to undo, with the Undo button or Ctrl+Z. A reload, or an undo and a redo, shows the same copies on the same drives.
- Undo keeps 200 steps. A change in another tab ends it, and so does closing or reloading this one. A plan that was replaced is then gone, so download one that you want to keep.

### Typing and clicking

- Enter, or leaving a field, enters what's typed. Once it's entered or refused, Ctrl+Z and Ctrl+Shift+Z in the field do what Undo and Redo do. The field shows the plan's value, and leaving it changes nothing.
- On text that isn't entered yet, Ctrl+Z takes back all the typing and nothing else, and Ctrl+Shift+Z gives it back.
- A click elsewhere enters what's typed, and then does what its control said when it was pressed, even if the page has shifted. The suggestion makes the move that it named, or none if no move is suggested any more.
- A power button stays under the pointer when it's pressed. Until the next change, the page makes up for whatever grew or shrank, by scrolling or by leaving some space. On a phone, the drill's verdict goes to the top of the window if it would cover the button.

## The code

It's all in site/src. `stet prove` proves the claims, and `stet test` runs the tests. The rules are in files that have no vars or views, with their longer proofs in proofs/. The files read best in this order:

| Subject | Files |
|-|-|
| The plan | cluster, drives, policy, plan and naming |
| Usable space | capacity, space and advice |
| Where copies may go | layout, and openings for whether more would fit |
| Placing them | placing has the entry points, which use shares, keeping, filling and last_copies |
| What a failure or a change costs | outage, changes, moves and resizes |
| The page's state | saving, history, unreadable, model, editing and changing |
| The pointer and the keys | pressing, steadying and undo_keys. Read the top of pressing before you add a control |
| What's drawn | app and views/ |

Page tests share their steps in helpers.tests, and the first example's parts in example_ids.tests. Generated clusters come from small.tests. The slow model is in reference.tests, and has to stay apart from the code that it checks.

The page uses Stet's look, tree_view, data_table, undo, uploads, icons, dialog, menus, toasts, tooltips and shortcuts. It leaves these:

- **sortable's boards,** since the floor has lists within lists and a drop lands on a whole rack. It does use sortable's `dragging`.
- **panes,** since the page scrolls as one, and its columns stack on a narrow screen.
- **tabs,** since a list of lost items shouldn't be hidden behind another list.
