# Copies Across Racks

A web page, with no server, that shows how much storage is really usable once each item's copies must be kept in separate sites, racks, machines or drives. It's written in Stet, whose pages are experimental, and it has only been tried in Chromium.

    stet run --watch    # serves the page, and prints its address
    stet release        # writes the site to site/dist

## Using it

- **Choose** the number of copies, and the level that keeps them apart. Hatched space is stranded.
- **Cap** the copies at 1 to 4 in one site, rack or machine, as in "separate racks, and at most 2 in a site". The branches at the cap's level are its groups.
- **Build** in the outline. Pick a part to rename it, add to it, duplicate it or size its drives. A new size leaves the copies in place where it can, and reports what moved. Picking a zone or a group shows how much of it is stranded.
- **Switch off** any branches, to see what's lost and whether the rest has room to recover.
- **Drag** a machine or a rack on the floor, to see how many copies must move before you drop it. Escape cancels. Those and single drives also move in the outline, or by a field such as "In rack", which shows the same count until you press Move.
- **Pick a square** of the sample data to find that item's copies.

The plan is saved in the browser, and can be downloaded and opened as a file. Ctrl+Z undoes a change. Undo keeps 200 steps, and ends when another tab changes the plan, or this one is closed or reloaded. Only one plan is saved, so the page asks before an example or a file replaces yours. If the saved plan can't be read, a warning offers it for download, exactly as it was stored, until it's dismissed or the page is reloaded.

## The rules

A *zone* is a branch at the chosen level, and a *group* is one at the cap's level. A *spread* places the sample from scratch, and the *drill* is switching branches off. After a move, an item's copies *clash* where they're beyond one in a zone, or beyond the cap in a group. A cap is *idle* if the other settings already keep within it.

These are **proved**, for every cluster:

| Rule | In site/src |
|-|-|
| Two copies of one item never share a zone at the chosen level, even after a move, a change of size or a rebuild. | layout.stet |
| No group has more copies of one item than the cap allows, after a spread, a move, a change of size, a rebuild or opening a plan. That holds for an idle cap too. | layout.stet |
| No drive is overfilled. | layout.stet |
| Each item that lacks copies is listed once, with how many it lacks, and no other item is. | layout.stet |
| A stored item is reported lost exactly when all its copies are under branches that are off. | outage.stet |
| A rebuild uses only working drives. It gives a lost item no copies, gives a rebuilt one as many as it had, and leaves none with fewer than survived. | outage.stet |
| The drill counts exactly the copies to rebuild, and those that the rebuild left out. It finds room to recover just when every surviving item got its copies back. | outage.stet |
| A move is refused only if the part can't go there. It changes that part's parent and the outline's order, and nothing else in the equipment. | moves.stet |
| A move counts exactly the copies that it carries, those that clash, and those that clash only because of the cap. | moves.stet |
| A move or a change of size lists exactly the copies that leave their drives. A drive that's listed as a copy's new place did gain that item, but a "no room" in the list is only tested. | moves.stet, resizes.stet |
| A move never costs an item a copy that didn't clash, so it leaves every stored item at least one. | moves.stet, placing.stet |
| A change of size gives that size to the part's drives, and changes nothing else in the equipment or the settings. It's skipped just when they all have it already. | resizes.stet |
| A change of size moves nothing if the whole sample was placed and no drive becomes too small for its copies. Otherwise, that it moves the fewest is only tested. | resizes.stet, placing.stet |
| A change of size takes a stored item's last copy only if the drives have fewer places than there are stored items, and all the drives that had that item became too small. | resizes.stet, placing.stet |
| A change of size costs an item no more copies than it had on drives that became too small, unless it gives up spares. For each of those, an item whose drives all became too small keeps a copy. | resizes.stet, placing.stet |
| Each part is in one of the level above it, and a drive's zone at each level is the branch of that level that it's really in. | cluster.stet, drives.stet |
| The names that are made for lists, fields and reports are never the same text for two parts of one level. They can still look alike, as when one has a doubled space. | naming.stet |
| Putting one more part in the outline never panics, whatever ids a file had. It's refused only if the outline is full or the part doesn't belong there. Naming it, giving a new machine its drives and the spread that follows are only tested. | cluster.stet |
| A zone's size is the sum of its drives. The usable amount is the largest whose copies the zones have room for, with no zone holding more than one and no group more than the cap. No way of sharing out the copies stores more. | space.stet, capacity.stet |
| A zone strands what it has beyond the usable amount. A group strands that, and what its zones could still hold beyond the cap times the usable amount. Usable space, its extra copies and stranded space add up to the raw size. The extra copies include under 5 GB of rounding. | space.stet |
| "Store up to" is the most that still has room, under the cap, whichever one zone is lost. So is its count of whole items, with none split over drives. That the drill then recovers them is only tested. | space.stet |
| "Another … would put it all to use" is the least extra space that leaves nothing stranded, however it's shared out, so long as no zone outgrows the largest. With no cap or an idle one, it's above zero just when something is stranded. | space.stet |

The proofs cover the answers that are worked out, and not what the page then does with them. After a move or a change of size, it saves each copy's drive and places the sample again from that record. **That every copy then shows on the drive that was worked out is only tested.** Nor do the proofs rule out a panic or a hang, except where the table says so.

These are **checked on every call**. The check, in openings.stet, is proved never to pass an arrangement if another would place more copies. If the search for room ever fell short, the page would panic rather than show a wrong answer.

- A copy is listed as unplaced only if every drive is full, in a zone that has its item or in a group that's at the cap, and no arrangement under both rules places more copies. That holds after a change of size too.
- After a move, no arrangement gives a new place to more of the copies that clashed.
- No arrangement of the working drives rebuilds more copies than the drill does.

A file or a saved plan is also checked as it's read, for its nesting, its ids and the limits below.

These are **only tested**:

- On generated clusters, with and without a cap, against a slow model in reference.tests:
  - that the search finds the room, so the check above passes;
  - that a rebuild or a move disturbs the fewest healthy copies, and counts them rightly;
  - that a change of size saves as many items as it can when there aren't places for all, that it then moves the fewest copies, how many items keep two, three and so on, its counts of copies gained, copies with no room and items left with none, and its usable space before and after;
  - which items get their copies when a fresh spread doesn't fit;
  - that the cap is applied no more tightly than it was chosen;
  - that it's the arriving copy which leaves a shared zone, that a move's four aims (below) choose among copies over the cap, a move's "no room" count, and its usable space before and after.
- On generated clusters, that the list for a move or a change of size is what then happens and what a reload shows, "There's room for … items", the drill's reasons for having no room, and that a suggested move gains what it says.
- On generated clusters, that a spread or a move under an idle cap is the same as under none, and the number of places that a cap leaves.
- On generated clusters, that a sample no larger than the count of whole items recovers from the loss of any one zone, even after a move, and that one more item doesn't.
- On generated clusters, that removing a part keeps all the others outside it, that a plan reads back from its file, and that a large, lopsided one takes a limited amount of work.
- On generated names, that a part with no namesake reads as it's stored.
- On examples, which parents and numbers a name gets, that drives fill evenly, and files that are nearly valid or at the limits.
- By page tests, that the page gives the rules the right values and draws their answers and names, the rounding of sizes, and editing, dragging, saving and undo.
- By page tests, all the rules under "Undo and the controls". Those for the keys and the report are tried on drawn sequences of changes, and those for clicks in Chromium, with one control of each kind.

## The cap

- No group ever has more copies of one item than the cap allows, after a spread, a move, a change of size, a rebuild or opening a plan. A copy is left unplaced or unrebuilt only if no arrangement under both rules places more.
- A cap is idle if its level isn't above the chosen one, or if it allows all the copies. It's kept, and changes no figure but those on the other levels' buttons. Choosing any cap spreads the sample afresh, even an idle one. The examples and older plans have no cap, and a file with a cap that the page doesn't offer is refused.
- The usable amount is the largest whose copies fit under both rules. "There's room for … items", "Store up to" and a suggested move's gain obey the cap too.
- A group strands what its zones strand, plus whatever they could still hold beyond the cap times the usable amount. Unless the cap is idle, the page doesn't say what "would put it all to use".
- The list of unplaced copies and the drill blame the cap where nothing else bars a copy from a drive with room. The drill then calls the zones full only if larger drives would help too. With no such drive, both give their usual reasons, so under a cap the drill can call the zones full when larger drives wouldn't help.
- After a move, an item's copies beyond the cap in a group clash too. One that breaks both rules counts once, as sharing a zone. The four aims below decide which copy leaves, so it may not be the one that arrived.
- The chart has a row of columns for the groups. In the zones' columns and on the floor, what the cap strands is drawn as an equal share of each of the group's zones. A zone's own figure leaves that share out.
- A move is still suggested only when copies are kept apart by site or rack.

## Changing the size of drives

- A new size for one drive, or for all those in a branch, leaves the copies where they are. Copies that had no place take any room that's gained, and others move only as far as that needs.
- Afterwards, a copy is unplaced only if no arrangement places more. Of the arrangements that place that many, the page takes one in which the most stored items keep a copy, and of those, one in which the fewest copies leave their drives.
- The report is shown where a move's is, and for as long. It gives the part and its size, the copies that must move and their list, the copies gained, and usable space before and after. It's worked out with everything on, and says so while anything is off.
- It's one step to undo, and a reload, or an undo and a redo, shows the same copies on the same drives. Entering the size that the drives already have changes nothing.

When a drive becomes **too small for its copies**:

- The drive stays full, and the rest of its copies must move. One that finds no place is counted and listed as after a move, with "There's no room for … copies".
- Where the rules above leave a choice, as many items as possible keep two copies, then three, and so on. Only then does an item get a copy that it didn't have.
- To save an item's last copy, and for nothing else, another item may give up a spare, even on a drive that didn't shrink. That copy is counted and listed as one with no room.
- An item is left with no copy only if the drives have fewer places than there are stored items. The report says how many, and they then read as "not stored".

## Undo and the controls

- Enter, or leaving a field, enters what's typed. Once it's entered or refused, Ctrl+Z and Ctrl+Shift+Z in the field do what Undo and Redo do. The field shows the plan's value, and leaving it changes nothing.
- On text that isn't entered yet, Ctrl+Z takes back all the typing and nothing else, and Ctrl+Shift+Z gives it back.
- A click elsewhere enters what's typed, and then does what its control said when it was pressed, even if the page has shifted. The suggestion makes the move that it named, or none if no move is suggested any more.
- A power button stays under the pointer when it's pressed. Until the next change, the page makes up for whatever grew or shrank, by scrolling or by leaving some space. On a phone, the drill's verdict goes to the top of the window if it would cover the button.
- A report is that of the move or the change of size that led to the plan on screen. It lasts through new names and switches, and an undo or a redo brings back the report that the plan had. It goes when the sample is spread afresh, a plan is opened, another tab moves the copies or the page is reloaded.

## Where the brief was silent

- **An item with no copy placed is "not stored", and not "lost".** Read to the letter, the brief would call it lost with everything switched on. It's listed among the copies that can't be placed.
- Usable space treats data as divisible, to the gigabyte. Sample items are all one size and aren't split over drives, so fewer of them may fit. A terabyte is 1,000 GB.
- If a fresh spread doesn't fit, the first items get all their copies, and the rest get what's left.
- To recover is to give each surviving item as many copies as it had. As many are rebuilt as can be. The fewest healthy copies that allow that are moved, and they're counted.
- A moved part takes its data along. A copy must move if it arrives in a zone that has its item already, or is over the cap. Others move only to make room, and are counted apart. Adding, duplicating or removing drives spreads the sample afresh, as does changing a setting. Adding a part with no drives doesn't.
- A move has four aims, and an earlier one always outranks a later. Only a clash costs a copy. As many clashing copies as possible get a new place. As many copies as possible are placed in all. The fewest copies leave their drives. So after a move, fewer items may be whole than "There's room for … items" says, since that describes a fresh spread.
- A move's "There's no room for … copies" counts those that items had before it and lack after it.
- Switching off is a drill. Usable space and moves are worked out with everything on, so a move may bring lost items back. While anything is off, a move's preview and report say how it's counted, and no move is suggested.
- In lists, fields, reports, the drill and the suggestion, a part that shares its name with another of its level gets its parents' names in front, as far up as it takes. Namesakes in one parent are numbered in the outline's order, as in "Bergen / Rack 1 (2)", and keep the number in front of their own parts' names. A number is skipped if a sibling has it in its stored name.
- A list gives a drive's machine too. A move's report names the part by where it came from, as in "node-01 / Drive 1 → node-05". A single drive's new size reads "node-01 / Drive 1: 8 TB".
- The limits are 5 copies, 2,000 items, 1,500 parts and 1,000 TB a drive. Near them, a change can take a second or two, or a few with a cap.

## The code

The rules are in the files that have no vars or views, which read best in this order: cluster, drives, policy, capacity, space, layout, openings, shares, placing, outage, moves, resizes, changes and naming. Their longer proofs are in site/src/proofs. The state is in saving, model, editing, moving and pressing, and the views are in site/src/views.

The page uses Stet's look, tree_view, data_table, undo, uploads, icons, dialog, menus, toasts, tooltips and shortcuts. It leaves these:

- **sortable's boards,** since the floor has lists within lists and a drop lands on a whole rack. It does use sortable's `dragging`.
- **panes,** since the page scrolls as one, and its columns stack on a narrow screen.
- **tabs,** since a list of lost items shouldn't be hidden behind another list.
