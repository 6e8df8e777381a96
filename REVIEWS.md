# Reviews

## 2027-01-09, of acd1ec5

I ran the released page in Chromium, with a mouse and with emulated touch, but on no real phone. I
found three bugs, all in how a press is taken, and no wrong volume, grade, price or proposal.

These were fine:

- 200 random sales against a separate model in exact fractions: every row of the list, the worth and
  the best cuts' worth. They had the mean and the thinner end, every rounding, costs, and sizes and
  prices up to the limits.
- A4 PDFs in both languages, a list of 1,200 logs, and the tables on phones of 360 px and wider.
- Undo, two tabs, a killed browser, damaged saves, odd names and numbers, and 1,500 random actions.
- The search at 1 cm steps with the mean, which took 6 s for 40 trunks of 15 m.

### Bugs, worst first

Each starts from the example, on the trunk Sumur.

1. **By touch, a typed entry is lost without a word if she next taps the trunk.**
   - Input: at 390 × 800 with touch, choose Surface rot. Type 2.5 as the end of the heart rot, with
     no Enter. Scroll up, and tap the wood at 3.00 m.
   - Right: the heart rot ends at 2.50 m, since README.md says that an entry counts when its field
     is left. The same steps with a mouse give that: Rp 2,287,125, and Rp 3,698,510 at best.
   - Seen: the surface rot is added, and the heart rot is back at 0.40 m. The page says
     Rp 2,719,125, and Rp 5,078,510 at best, so it prices wood that she said was rotten.
   - A cut is lost too. With the Cut tool, type 6 over the cut at 6.30, and tap the wood at 1.00 m.
     It stays at 6.30, where with a mouse it moves to 6.00.
2. **A double click on a button that lies over the trunk also cuts the trunk, or marks it rotten.**
   - Input: at 1280 × 900, press Add a trunk, and double-click Cancel.
   - Right: Cancel changes nothing, so the logs stay at Rp 3,247,125.
   - Seen: Sumur has a new cut at 5.90 m, and the logs come to Rp 3,113,250, with no notice. If the
     Heart rot tool was chosen, it has heart rot at 5.80–6.00 m instead, and they come to
     Rp 2,924,250.
   - Double-clicking Add gives a new 6 m trunk a cut at 3.90 m, and New sale's Cancel cuts Sumur at
     5.00 m. Double-clicking the × on the cut at 4.20 m removes it and puts it back. With the Heart
     rot tool, that removes it and marks rot at 4.10–4.30 m.
3. **A dragged cut can move the other way.**
   - Input: at 1280 px wide, choose steps of 50 cm, and drag the cut at 4.20 m 4 px to the right.
   - Right: it stays, or goes to the right. README.md says that a cut never moves the other way.
   - Seen: it goes left to 4.00 m, and the logs fall from Rp 3,247,125 to Rp 2,961,225. The owner
     may want it to snap to the nearest step, and then it's the rule that should change.

### For the owner to decide

The first four are gaps that README.md names.

- **Rounding a girth down to the millimetre can cost a whole class.** Take a 4 m trunk with girths
  of 99 and 90 cm, cut at 2.10 m. An even taper is 30.009 cm across there, which is A3 and
  Rp 888,000. The page says 29 cm, A2 and Rp 483,000, and not that it's so close.
- **A band that no log can have is warned of only on the Buyer's table.** Change the example's two
  longer bands to exactly 2.05 and 3.05 m, and take the best cuts. The comparison and the paper say
  that the offer pays 98%, with no warning. If lengths are rounded to 5 cm, so that those bands
  count, the best cuts give Rp 5,339,400 in place of Rp 4,041,600.
- **A buyer who rounds lengths to the nearest gets proposals that lean on it.** At the nearest
  50 cm, three of Sumur's six proposed logs are 0.79 m long, and paid as 1.00 m. If he won't take
  them, they're already sawn.
- **A finer step can fetch more with no warning.** The example's best is Rp 4,791,780 at 50 cm,
  Rp 5,380,110 at 10 cm and Rp 5,533,680 at 1 cm.
- **Shortening a trunk takes its top girth along,** which thins the wood that's left. Make Sumur
  8.50 m long, and log 3 (6.31–8.40 m) falls from Rp 217,875 to Rp 75,600. That's right if she's
  mending a slip in the length, but not if she has sawn the top off.
- **The mean can't be checked from the paper,** since the thicker end isn't printed. The volume can.
- **"Rp. 9.000.000", "Rp9.000.000,-" and "9.000.000,00" are refused,** though Indonesians often write
  sums so. The message only asks for a number from 1 to 1,000,000,000,000.

## 2027-01-09, a second review, of d9e01d2

The code is the same as above, so those three bugs are still open. I ran the released page in
Chromium, with a keyboard, a mouse and emulated touch, but on no real phone. I found four more bugs,
all smaller than the first one above, and no wrong sum.

These were fine:

- 300 random actions on the Buyer's table (classes, bands, prices, Fill in and Undo) against a
  separate model, and the warning of missed bands for 120 random tables against a slow search.
- The browser's Back button, with and without its cache, a slow script, and blocked storage.
- By touch, a typed entry followed by a tap on a tab, a tile, a tool, a cut or the language.
- The list printed from dark mode and on A5, and the three screens at tablet widths.
- Speed. The search took 0.7 s for 200 trunks of 12 m, and 1.7 s for one of 40 m at 1 cm steps with
  161 girths.

### Bugs, worst first

Each starts from the example, on the trunk Sumur, at 1280 × 900.

1. **In a field, Ctrl+Z can skip her last change and take back an earlier one.**
   - Input: enter 110 as the girth at 4.00 m. Enter 8 as the trunk's length. The page says that
     Sumur lost what was marked beyond its new top, and that "Undo brings it back". Press Ctrl+Z,
     press it again, and click Log list.
   - Right: the last change goes first, as it does with the Undo button, or with Ctrl+Z outside a
     field. So the trunk is 10 m again with its cut at 8.40 m. If the key is only for typing here,
     it should leave what's saved in other fields alone.
   - Seen: the first press does nothing. The second jumps to the girth and puts 104 back, which is
     saved as she leaves. The trunk is still 8 m, and the logs fall from Rp 3,168,975 to
     Rp 3,019,350, with no notice. The Undo button still brings it all back.
   - One press can do it too. Enter that girth, press Use these cuts, click in the offer, and press
     Ctrl+Z. The cuts stay, and the girth goes back to 104.
2. **A click that slips a little marks no defect at all.**
   - Input: choose Heart rot. Press on the wood at 2.99 m, move 3 px to the right, and let go.
   - Right: rot is marked there, since a still click marks 2.90–3.10 m, and a drag of 5 px marks
     5 cm. Either way log 1 is rejected, and the logs come to Rp 2,287,125.
   - Seen: nothing is marked or said, and they stay at Rp 3,247,125. A slip of 3 px marked nothing
     at 13 of 30 places in a row, and one of 4 px at 8.
3. **The list can be printed with an old date.**
   - Input: open Log list on January 9, and leave the tab open. On January 12, enter a new offer and
     press Print. (I moved the page's clock.)
   - Right: January 12, which it says if she goes to Trunks and back first.
   - Seen: January 9, above the offer that she got three days later.
4. **With some browser languages, a sum is refused in the form that the page itself wrote.**
   - Input: with the browser in English (India), the offer shows as 40,00,000. Change its 4 to a 5,
     and press Enter.
   - Right: the offer is five million.
   - Seen: "type a number from 1 to 10,00,00,00,00,000", and it goes back to four million. English
     (South Africa), with 4 000 000, does the same. Indonesian and English (Indonesia) write
     4.000.000, so few growers would meet this.

### For the owner to decide

- **A girth beyond the top makes the trunk longer, with no notice.** Add 115 cm at 25 m, a slip for
  2.5 m. Sumur becomes 25 m long, and the best cuts go from Rp 5,380,110 to Rp 9,858,735. That row
  has no Remove button, as it's now the top.
- **On a phone, trying to scroll or zoom can change the sale.** A swipe up that starts on the mark
  at 2.10 m, and drifts 10 px, doesn't scroll, and moves the cut to 1.90 m. A pinch with the Heart
  rot tool marked 80 cm of rot. A tap that slips 2 px moves a cut that was typed at 4.11 m to
  4.10 m, which costs Rp 321,600, though a real phone may ignore so small a slip.
- **A new defect isn't kept until Enter or +.** Type heart rot from 2.5 to 3 m in the empty row, and
  choose another trunk. It's gone, with no notice. README.md says that an entry counts when its
  field is left, which holds only for the rows that are already there.
- **A blank price table clears more than its dialog says.** "This clears the trunks and the offer",
  but her name, her costs and the rounding go too. And she can't get a blank table for a second
  buyer while keeping her trunks.
- **The proposals leave no room for the saw to stray.** At 1 cm steps, Sumur's second cut is at
  3.50 m, and 1 cm lower costs Rp 61,200. The paper says "Cut at", but not that the saw has to run
  above the mark.
- **A browser that's set to Indonesian opens the page in English,** on a plain host, and does so
  again at the site's address after she has chosen ID.
