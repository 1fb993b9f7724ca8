# Reviews

## 2027-01-08, at 8356abb

No wrong placement, count or size was found, and no panic. There are four bugs in the controls, and none of them loses a plan.

### What was tried

All but the second of these used the built page, in Chromium.

- About 2,800 changes of size, 600 moves and 700 drills, mixed, on 489 drawn clusters with and without a cap. They were compared with a separate model, for the proved rules, the most copies placed, the fewest moved and the reports' figures, with an undo, a redo and a reload now and then. All agreed.
- 132,000 changes of size, eight in a row on each crowded cluster, against reference.tests. All agreed.
- About 1,800 changes of size on plans of over 1,000 items and up to 1,500 parts. No change, drill or load took over 2.6 s.
- Odd sizes and names, two tabs, a phone's screen, and a file that's opened twice, empty, cut short or lists drives that don't exist.

### Bugs

Each starts from "One big new rack", with a mouse, in a window of 1400 × 900.

1. **Ctrl+Z after entering a size looks like an undo, but makes a second change.**
   - Input: pick node-01, which holds 14 copies. Type 2 in "TB per drive", and press Enter, so 6 copies move. Press Ctrl+Z, and then pick another part.
   - Right: node-01 has its 16 TB drives and its 14 copies again. README.md says that Ctrl+Z undoes a change, and the ticket that a change of size is one step to undo.
   - Seen: the field goes back to 16 while the drives stay at 2 TB, and a second Ctrl+Z does nothing. Leaving the field then reports "node-01: 16 TB per drive" and "No copies need to move". The sizes look restored, but node-01 holds 8 copies. On Rack 4, whose sizes are mixed, entering 8 and pressing Ctrl+Z undoes nothing, and leaving the field brings up "Use 0.01 to 1000, with up to 2 decimals." The Undo button works.
2. **The suggestion can make a different move from the one that was pressed.**
   - Input: pick Rack 4, and type 8 in "TB per drive" without Enter. Click "Move node-01 to Rack 4: +32 TB".
   - Right: node-01 goes to Rack 4, as the button said, or else stays where it is.
   - Seen: it goes to Rack 2. The report reads "node-01 → Rack 2" and "11 copies must move".
3. **The click that follows a typed size is often lost.**
   - Input: pick Rack 1, and type 4 in "TB per drive" without Enter. Click Rack 2's power button.
   - Right: the size is entered and Rack 2 goes off, as it does if Enter is pressed first.
   - Seen: the size is entered and the page shifts, but nothing goes off. A click on Rack 2's name on the floor, on "Add machine" or on "Duplicate" is lost in the same way.
4. **Two racks read the same if their names differ only by a doubled space.**
   - Input: rename Rack 3 to `Rack  1`, with two spaces. Look at a machine's "In rack", and switch off both racks.
   - Right: they read differently, since README.md promises that for lists, fields and the drill.
   - Seen: "In rack" offers "Rack 1" twice, and the drill says "Off: Rack 1, Rack 1".

### For the owner to decide

- **Should a smaller size take an item's last copy while others keep several?** README.md says that it may, since the fewest moves come first. Choose Machine, press "Fill to the limit", and set Oslo to 1 TB per drive. 22 of the 120 items are left with no copy, while 17 keep two or three. The same drives could keep all but 4. The 22 then read "never stored", and once the report has gone, nothing says that they ever had a copy.
- **Should choosing an idle cap throw away the layout that moves and new sizes left?** Set node-01 to 2 TB per drive, so that it holds 8 copies, and choose "At most 1 in a rack". The page says "This cap changes nothing here.", but the sample is spread afresh, and node-01 holds 3. The cap's ticket says both that changing the cap spreads afresh and that an idle one changes only the other levels' buttons.
- **Should adding a part with no drives spread the sample afresh?** The ticket says that adding a part does. After a change of size, "Add site" leaves the copies and the report as they were, which README.md allows. That seems the kinder rule.
