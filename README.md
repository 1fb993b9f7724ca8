# Copies Across Racks

A web page, with no server, that shows how much storage is really usable once each item's copies must be kept in separate sites, racks, machines or drives. It's written in Stet, whose pages are experimental, and it has only been tried in Chromium.

    stet run --watch    # serves the page, and prints its address
    stet release        # writes the site to site/dist

## Using it

- **Choose** the number of copies, and the level that keeps them apart. Hatched space is stranded.
- **Build** in the outline. Pick a part to rename it, add to it, duplicate it or size its drives.
- **Switch off** any branches, to see what's lost and whether the rest has room to recover.
- **Drag** a machine or a rack on the floor, to see how many copies must move before you drop it. Escape cancels. Those and single drives also move in the outline, or by a field such as "In rack".
- **Pick a square** of the sample data to find that item's copies.

The plan is saved in the browser, and can be downloaded and opened as a file. Ctrl+Z undoes a change.

## The rules

These are **proved**, for every cluster:

| Rule | In site/src |
|-|-|
| Two copies of one item never share a zone at the chosen level, even after a move or a rebuild. | layout.stet |
| No drive is overfilled. | layout.stet |
| Each item that lacks copies is listed once, with how many it lacks, and no other item is. | layout.stet |
| A stored item is reported lost exactly when all its copies are under branches that are off. | outage.stet |
| Each part is in one of the level above it, and a drive's zones are the branches that it's really in. | cluster.stet, drives.stet |
| Given the zones' sizes, the usable amount is the largest whose copies they have room for, with no zone holding more than one. No way of sharing out the copies stores more. | capacity.stet |

The proofs are about what the rules return, and don't rule out a panic. They would also hold if nothing were ever placed. These are **only tested**:

- On generated clusters, that as many copies are placed as could be, that the verdict on recovery is right, and that a move's count is right and is what then happens.
- On examples, adding up the zones' sizes, stranded space and the advice.
- By page tests, what's drawn, and editing, dragging, saving and undo.

## Where the brief was silent

- **An item with no copy placed is "never stored", and not "lost".** Read to the letter, the brief would call it lost with everything switched on. It's listed among the copies that can't be placed.
- Usable space treats data as divisible, to the gigabyte. Sample items are all one size and aren't split over drives, so fewer of them may fit. A terabyte is 1,000 GB.
- If the sample doesn't fit, the first items get all their copies, and the rest get what's left.
- To recover is to give each surviving item as many copies as it had. Healthy copies may move to make room, and are counted.
- A moved part takes its data along. A copy must move if it arrives in a zone that has its item already. Others move only to make room, and are counted apart. Any other change to the drives or the settings spreads the sample afresh.
- Switching off is a drill. Usable space and moves are worked out with everything on.
- The limits are 5 copies, 2,000 items, 1,500 parts and 1,000 TB a drive. Near them, a change can take a second or two.

## The code

The rules are in the files that have no vars or views, which read best in this order: cluster, drives, capacity, space, layout, placing, outage and moves. The state is in saving, model, editing and moving, and the views are in site/src/views.

The page uses Stet's look, tree_view, data_table, undo, uploads, icons, menus, toasts, tooltips and shortcuts. It leaves these:

- **sortable's boards,** since the floor has lists within lists and a drop lands on a whole rack. It does use sortable's `dragging`.
- **panes,** since the page scrolls as one, and its columns stack on a narrow screen.
- **dialog,** since every change can be undone, and nothing needs confirming.
- **tabs,** since a list of lost items shouldn't be hidden behind another list.
