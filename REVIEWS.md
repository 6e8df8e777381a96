# Reviews

## 2027-01-09, of acd1ec5

I ran the released page in Chromium, with a mouse and with emulated touch, but on no real phone. I
found three bugs, all in how a press is taken, and no wrong volume, grade, price or proposal.

These were fine:

- 200 random sales against a separate model in exact fractions: every row of the list, the worth and
  the best cuts' worth. They had the mean and the thinner end, every rounding, costs, and sizes and
  prices up to the limits.
- A4 PDFs in both languages, a list of 1,200 logs, and the tables on phones of 360 px and wider.
- Undo, two tabs, a killed browser, damaged saves, odd names and numbers, and 1,500 random actions.
- The search at 1 cm steps with the mean, which took 6 s for 40 trunks of 15 m.

### Bugs, worst first

Each starts from the example, on the trunk Sumur.

1. **By touch, a typed entry is lost without a word if she next taps the trunk.**
   - Input: at 390 × 800 with touch, choose Surface rot. Type 2.5 as the end of the heart rot, with
     no Enter. Scroll up, and tap the wood at 3.00 m.
   - Right: the heart rot ends at 2.50 m, since README.md says that an entry counts when its field
     is left. The same steps with a mouse give that: Rp 2,287,125, and Rp 3,698,510 at best.
   - Seen: the surface rot is added, and the heart rot is back at 0.40 m. The page says
     Rp 2,719,125, and Rp 5,078,510 at best, so it prices wood that she said was rotten.
   - A cut is lost too. With the Cut tool, type 6 over the cut at 6.30, and tap the wood at 1.00 m.
     It stays at 6.30, where with a mouse it moves to 6.00.
2. **A double click on a button that lies over the trunk also cuts the trunk, or marks it rotten.**
   - Input: at 1280 × 900, press Add a trunk, and double-click Cancel.
   - Right: Cancel changes nothing, so the logs stay at Rp 3,247,125.
   - Seen: Sumur has a new cut at 5.90 m, and the logs come to Rp 3,113,250, with no notice. If the
     Heart rot tool was chosen, it has heart rot at 5.80–6.00 m instead, and they come to
     Rp 2,924,250.
   - Double-clicking Add gives a new 6 m trunk a cut at 3.90 m, and New sale's Cancel cuts Sumur at
     5.00 m. Double-clicking the × on the cut at 4.20 m removes it and puts it back. With the Heart
     rot tool, that removes it and marks rot at 4.10–4.30 m.
3. **A dragged cut can move the other way.**
   - Input: at 1280 px wide, choose steps of 50 cm, and drag the cut at 4.20 m 4 px to the right.
   - Right: it stays, or goes to the right. README.md says that a cut never moves the other way.
   - Seen: it goes left to 4.00 m, and the logs fall from Rp 3,247,125 to Rp 2,961,225. The owner
     may want it to snap to the nearest step, and then it's the rule that should change.

### For the owner to decide

The first four are gaps that README.md names.

- **Rounding a girth down to the millimetre can cost a whole class.** Take a 4 m trunk with girths
  of 99 and 90 cm, cut at 2.10 m. An even taper is 30.009 cm across there, which is A3 and
  Rp 888,000. The page says 29 cm, A2 and Rp 483,000, and not that it's so close.
- **A band that no log can have is warned of only on the Buyer's table.** Change the example's two
  longer bands to exactly 2.05 and 3.05 m, and take the best cuts. The comparison and the paper say
  that the offer pays 98%, with no warning. If lengths are rounded to 5 cm, so that those bands
  count, the best cuts give Rp 5,339,400 in place of Rp 4,041,600.
- **A buyer who rounds lengths to the nearest gets proposals that lean on it.** At the nearest
  50 cm, three of Sumur's six proposed logs are 0.79 m long, and paid as 1.00 m. If he won't take
  them, they're already sawn.
- **A finer step can fetch more with no warning.** The example's best is Rp 4,791,780 at 50 cm,
  Rp 5,380,110 at 10 cm and Rp 5,533,680 at 1 cm.
- **Shortening a trunk takes its top girth along,** which thins the wood that's left. Make Sumur
  8.50 m long, and log 3 (6.31–8.40 m) falls from Rp 217,875 to Rp 75,600. That's right if she's
  mending a slip in the length, but not if she has sawn the top off.
- **The mean can't be checked from the paper,** since the thicker end isn't printed. The volume can.
- **"Rp. 9.000.000", "Rp9.000.000,-" and "9.000.000,00" are refused,** though Indonesians often write
  sums so. The message only asks for a number from 1 to 1,000,000,000,000.
