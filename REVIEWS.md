# Reviews

## 2027-01-08, at 8356abb

No wrong placement, count or size was found, and no panic. There are four bugs in the controls, and none of them loses a plan.

### What was tried

All but the second of these used the built page, in Chromium.

- About 2,800 changes of size, 600 moves and 700 drills, mixed, on 489 drawn clusters with and without a cap. They were compared with a separate model, for the proved rules, the most copies placed, the fewest moved and the reports' figures, with an undo, a redo and a reload now and then. All agreed.
- 132,000 changes of size, eight in a row on each crowded cluster, against reference.tests. All agreed.
- About 1,800 changes of size on plans of over 1,000 items and up to 1,500 parts. No change, drill or load took over 2.6 s.
- Odd sizes and names, two tabs, a phone's screen, and a file that's opened twice, empty, cut short or lists drives that don't exist.

### Bugs

Each starts from "One big new rack", with a mouse, in a window of 1400 × 900.

1. **Ctrl+Z after entering a size looks like an undo, but makes a second change.**
   - Input: pick node-01, which holds 14 copies. Type 2 in "TB per drive", and press Enter, so 6 copies move. Press Ctrl+Z, and then pick another part.
   - Right: node-01 has its 16 TB drives and its 14 copies again. README.md says that Ctrl+Z undoes a change, and the ticket that a change of size is one step to undo.
   - Seen: the field goes back to 16 while the drives stay at 2 TB, and a second Ctrl+Z does nothing. Leaving the field then reports "node-01: 16 TB per drive" and "No copies need to move". The sizes look restored, but node-01 holds 8 copies. On Rack 4, whose sizes are mixed, entering 8 and pressing Ctrl+Z undoes nothing, and leaving the field brings up "Use 0.01 to 1000, with up to 2 decimals." The Undo button works.
2. **The suggestion can make a different move from the one that was pressed.**
   - Input: pick Rack 4, and type 8 in "TB per drive" without Enter. Click "Move node-01 to Rack 4: +32 TB".
   - Right: node-01 goes to Rack 4, as the button said, or else stays where it is.
   - Seen: it goes to Rack 2. The report reads "node-01 → Rack 2" and "11 copies must move".
3. **The click that follows a typed size is often lost.**
   - Input: pick Rack 1, and type 4 in "TB per drive" without Enter. Click Rack 2's power button.
   - Right: the size is entered and Rack 2 goes off, as it does if Enter is pressed first.
   - Seen: the size is entered and the page shifts, but nothing goes off. A click on Rack 2's name on the floor, on "Add machine" or on "Duplicate" is lost in the same way.
4. **Two racks read the same if their names differ only by a doubled space.**
   - Input: rename Rack 3 to `Rack  1`, with two spaces. Look at a machine's "In rack", and switch off both racks.
   - Right: they read differently, since README.md promises that for lists, fields and the drill.
   - Seen: "In rack" offers "Rack 1" twice, and the drill says "Off: Rack 1, Rack 1".

### For the owner to decide

- **Should a smaller size take an item's last copy while others keep several?** README.md says that it may, since the fewest moves come first. Choose Machine, press "Fill to the limit", and set Oslo to 1 TB per drive. 22 of the 120 items are left with no copy, while 17 keep two or three. The same drives could keep all but 4. The 22 then read "never stored", and once the report has gone, nothing says that they ever had a copy.
- **Should choosing an idle cap throw away the layout that moves and new sizes left?** Set node-01 to 2 TB per drive, so that it holds 8 copies, and choose "At most 1 in a rack". The page says "This cap changes nothing here.", but the sample is spread afresh, and node-01 holds 3. The cap's ticket says both that changing the cap spreads afresh and that an idle one changes only the other levels' buttons.
- **Should adding a part with no drives spread the sample afresh?** The ticket says that adding a part does. After a change of size, "Add site" leaves the copies and the report as they were, which README.md allows. That seems the kinder rule.

## 2027-01-08, at a47d373

This looked where the review above didn't. The code is unchanged since then, so its bugs and questions stand. No wrong placement or size was found, and no panic. There are three more bugs, which are numbered on from those.

### What was tried

All of these used the built page, in Chromium.

- About 6,300 states of 1,359 drawn clusters, reached by adding, duplicating, removing, switching off and taking the suggestion. 564 of the clusters were opened with a made-up record of each copy's drive. A separate model checked the placing rules, the levels' buttons, stranded space, "Store up to", the suggestion's gain, the reasons for unplaced copies and 3,000 drills. All agreed, but for the drill's reason in the question below.
- About 1,400 moves of racks, machines and drives, on plans of up to 2,000 items and 1,500 parts, with and without a cap. Each preview matched its report, and the floor matched what was saved. Nothing took over 2.9 s.
- Dragging by mouse and by touch, with Escape, scrolling or an undo partway, and moving in the outline by drags and keys.
- Double clicks, Ctrl+Z after each kind of change, a change made twice, a second tab, a full store, a list of nearly 2,000 rows and hand-edited files.

### Bugs

Each starts from "One big new rack", with a mouse, in a window of 1400 × 900.

5. **After an undo, the report can give the count of a change that was undone.**
   - Input: drag node-01 to Rack 4, which reports "4 copies must move". Drag it back to Rack 1, and then to Rack 4 again. Press Undo twice, so that only the first move stands.
   - Right: the first move's report, with its 4 copies and their list, or else no report. Counting the copies that must move is what SPEC.md asks of a drag.
   - Seen: "node-01 → Rack 4", "No copies need to move" and "It carries 10 copies". One more Undo and a Redo show the same, while node-01 goes from 14 copies to 10.
   - Sizes do it too. Set node-01 to 2, 16 and 2 TB per drive, and undo twice. It says "No copies need to move" for a change that moved 6, though the ticket says that the report "counts exactly those that moved". With Rack 4 at 8, 16 and 8 TB, it says "112 TB → 88 TB" for a change from 68 TB.
6. **A replaced plan can be gone for good while its tab is still open.**
   - Input: rename Rack 1 to "Mine". Choose the example "Five even racks", and "Replace it". Open the page in a second tab, and press one power button there. Go back to the first tab, and undo.
   - Right: the plan comes back, or the page had warned that it might not. README.md says that Ctrl+Z works "until the tab is closed or reloaded". The question before replacing gives that same limit and no other, and the toast says "Undo brings back the plan that you had."
   - Seen: Undo is disabled in the first tab, and the second can go back only to the example. The plan is no longer stored.
   - It's also lost in a single tab, after 200 presses of power buttons in the example, since Undo stops at 200 steps. Both limits look deliberate, but neither the page nor README.md gives them.
7. **Pressing a power button twice switches off a second part.**
   - Input: press Oslo's power button on the floor. Without moving the mouse, press again to switch it back on.
   - Right: everything is on again, as happens in a window of 1920 × 1080.
   - Seen: the floor jumps up by 34 pixels at the first press, and the drill ends at "Off: Oslo, Rack 2". Two presses on Rack 2 give "Off: Rack 2, node-05". It jumps back too, so switching Rack 2 on and then off again gives "Off: Oslo". Windows of 1366 × 650 and 1024 × 700 show the first two as well.

Bug 1 also happens in "Name" and "Items", and in "Items" it costs the layout. Set node-01 to 2 TB per drive, so that it holds 8 copies. Enter 60 items, and press Ctrl+Z. The field reads 48 beside "60 whole". Leaving it spreads 48 items afresh, and node-01 holds 3.

### For the owner to decide

- **Should the drill blame full racks when no larger drive would help?** README.md allows it, since the cap is blamed only where a drive has room. One site has one rack with a 6 TB drive, and a second has three racks with a 4 TB drive each. There are 6 items of 1 TB in 3 copies, apart by rack, with at most 2 in a site. With the first site off, the drill says "6 of 6 copies can't be rebuilt. Every rack that could take one is full." With 1,000 TB drives in the second site, the same 6 can't be rebuilt, and only then does it say "A site may hold only 2 copies." Someone could buy drives on the first answer.
