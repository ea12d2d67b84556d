# Reviews

## 2027-01-08, at 6d22bed

I found three bugs, all outside the counting. I found no fault in marks.

### What I tried

All of it was on the built page, in Chromium, with a mouse or an emulated touch screen.

- Six random meetings, of 1,120 steps with 107 closed votes and 221 taps on marks, against a model written from README.md. The running count, the results and the spreadsheet always agreed with it.
- Double taps on marks, questions and the door's buttons, and marking by keyboard.
- Two tabs, with menus, forms and questions left open. Full storage. Saving a copy, erasing the meeting and opening the copy, and opening one that's cut short.
- Odd names and labels (`__proto__`, `=SUM(A1)`, `007`, Hebrew and Arabic), some 30 odd imports, shares and fractions with decimals, and printing in dark mode.
- 800 shares of about a billion, whose quorum was exact. With 800 apartments and 15 votes, a hand or an Undo takes about 0.1 s, and the minutes 7 s.

"The ticket's building" below is this list, with Cy's and Dov's slips naming Ben, and with Ana, Ben and Finn checked in.

    1,Ana Ruiz,10
    2,Ben Cole,15
    3,Cy Dorn,14
    4,Dov Stern,25
    5,Eva Holm,12
    6,Finn Ward,18
    G1,Cy Dorn,6

### Bugs, worst first

1. **An import that was left open overwrites another tab's correction, and drops a slip.**
   - Input: in the ticket's building, open "Import a list" in one tab, and paste that list with Eva's share as 13. In a second tab, correct the name Dov Stern to Dov Stein. In the first, tap "Use this list".
   - Right answer: it's refused, with the notice about another tab. README.md says so of any form, once another tab has changed the building.
   - What happened: it was taken, with no notice. Apartment 4 is Dov Stern's again, his slip is gone, and "By proxy" falls from 45 to 20. The journal's last line still says that his name was corrected. Only an Undo in the first tab would bring the slip back.

2. **Two ditto marks in an imported list lose an apartment.**
   - Input: import these lines, where `"` means "the same owner". Tabs in place of the commas do the same.

         1,Ana Ruiz,10
         2,",15
         3,",14
         4,Dov Stern,25

   - Right answer: the list is refused at line 2, as it is when it has just one ditto mark. It has four apartments and 64 shares, and every quorum depends on that total.
   - What happened: the preview says "3 apartments, 3 owners and 49 shares", with no warning, and the list can be used. Apartment 3 is missing, and apartment 2 has its share of 14. With tabs, its owner is called "15 3".

3. **A slip on file is drawn backward if both names are in Hebrew or Arabic.**
   - Input: import `1,דוב שטרן,25` and `2,שרה כהן,12`. Record a slip with 1 as the absent owner and 2 as the proxy, and look under "On file".
   - Right answer: the arrow points from the owner to the proxy, as in "Cy Dorn → Ben Cole". Nothing else on that line says in words who named whom.
   - What happened: the proxy is on the left, the owner is on the right, and the arrow points at the owner. The slip itself is saved and counted correctly.

### For the owner to decide

I saw each of these. They're deliberate, or a gap that README.md names, or could fairly be wanted.

- **Should rewording an item ask about its instructions?** Dov's slip says For on "Repair the roof". Edit that item to "Sell the garden", and his 25 shares count For on that. Nothing warns, and before the first closed vote the journal doesn't note the edit.
- **Should an import say which slips it drops?** In a single tab, import the ticket's list again with "Dov Stein" for "Dov Stern". His slip goes, and neither the preview nor the journal says so.
- **Should "Start the next meeting" be refused if another tab has moved on?** Save a copy, and leave that question open. Close a vote in another tab, and then tap "Clear". That vote is erased, it isn't in the copy, and there's no Undo.
- **Should a half-filled slip be refused once another tab corrects its proxy's name?** With Ben Cole typed as the proxy and then corrected to Ben Kohl, the slip goes to a new guest, Ben Cole. Only the sentence under the field changes.
- **Should the minutes say "Ben Cole left without voting" when he voted one apartment?** In the ticket's case 5, three lines say that, beside one where he votes For on apartment 4.
- **Should a vote be valid with nobody in the room?** A guest holds 63 of 100 shares, all instructed For. He leaves once the vote has opened, and it's carried with "63 of 100 shares represented".
- **Are Weiß and Weiss one name?** An import makes Anna Weiß and Anna Weiss one owner, with one hand. README.md's spellings don't mention ß.
- **Should a withdrawn or altered result leave a trace?** Undoing a vote's close also takes its line out of the journal. A saved copy with marks added by hand to a closed vote opens without a word, and turned Carried into Rejected.
- **Should only one tab make changes?** With 800 apartments and 14 closed votes, two tabs that tapped a hand 50 ms apart lost one of them without a notice, 4 times of 4. At 100 ms, none was lost.

## 2027-01-08, second review, at b684c48

I looked where the review above didn't, and found three small bugs, none of them in the counting. The code hasn't changed since that review, so its three bugs are still open. "The ticket's building" is the one above.

### What I tried

All of it was on the built page, in Chromium, with a mouse, a keyboard or an emulated touch screen.

- Killing the browser as little as 0.1 s after a tap, seven times. The meeting always came back whole. Also a frozen tab, a tab reached by Back, blocked storage, and full storage with a second tab.
- Double taps on the buttons that open, restart, cancel and close a vote, at four screen sizes. Enter held or repeated, and Ctrl+Z in fields and dialogs.
- Parts of names in the search and on a slip. Shares and fractions typed in five locales, where "1,5" and "1.500" are always refused.
- Imports from files in other encodings, and with other separators. Dragging items that have instructions, sorting the tables, and a spreadsheet of labels that look like dates.
- Small and sideways phones, and printing long motions and names.
- 500 apartments with 25 votes and 168 slips to one proxy, where no tap at the door or in a vote took a second. With 2,000, pasting the list takes 9 s, and after some 20 votes the browser can't save, and the page says so.

### Bugs, worst first

1. **In part of a name, a stray space or a zero-width space changes whom Enter takes.**
   - Input: import `1,Ivy van Dam,10`, `2,Jan van Dam,15` and `3,Ben Cole,14`, with a zero-width space (U+200B) after Jan's "van". Record Ivy's slip, naming Ben. When Jan arrives, type `van Dam` in the door's search, and press Enter.
   - Right answer: both are listed, and Enter checks in nobody, as happens without that character. README.md says that stray spaces and invisible characters make no difference, in the door's search and on a slip.
   - What happened: only Ivy is listed. Enter checks her in, and her slip is gone. `Jan van D` finds nobody, though his whole name does.
   - The same with two spaces: in the ticket's building, start a slip from 5, type `Ben  C` as the proxy, and press Enter. With one space, that picks Ben Cole. With two, it records the slip to a new guest, "Ben C".

2. **On a phone that's held sideways, the announcement opens with the result out of sight.**
   - Input: in the ticket's building, on a screen of 844 by 390, open "Paint the hall", tap "Everyone else: For", and close the vote.
   - Right answer: it shows "Carried", since announcing the result is its job.
   - What happened: it opens scrolled to its foot. The figures and "Done" show, but neither the motion nor the word "Carried" does until you scroll up. An upright phone is fine.

3. **"Reopen" does nothing, and doesn't say so, once another tab has changed the building.**
   - Input: in the ticket's building, close a vote, tap Undo, and leave "Reopen the last vote?" open. Rename the building in another tab, and then tap "Reopen" in the first.
   - Right answer: it's refused with a notice. README.md says that a tap "is refused, and says so" if another tab has changed the building since its question showed.
   - What happened: the question closes with no notice, and the result stays in the minutes.

### For the owner to decide

I saw each of these. They're deliberate, or a gap that README.md names, or could fairly be wanted.

- **Should a rejected item be allowed again from the floor, with no warning?** In the ticket's building, "Repair the roof" needs Two thirds, and Dov's slip says Against. With Ana Against and everyone else For, it's rejected by 53 to 35. The same words from the floor get Simple majority and no instructions, and the same hands carry them by 78 to 10, with Dov's 25 shares For.
- **Should a pasted item's number count as part of its words?** Paste "1. Repair the roof", and it's listed as "1. 1. Repair the roof". "Repair the roof" is then accepted from the floor while that item is undecided, and Dov's instructed Against is counted For by Ben's hand.
- **Should a check-in say when it ends a slip?** Tap "Check in" on Dov by mistake, and then "Leave" and "Just leave". His slip and its instructions are gone, "By proxy" has fallen from 45 to 20, and only the journal says why. Undo brings them back, but not after a reload.
- **Should Enter twice undo a handover?** As Ben leaves, pick Finn from the list, and press Enter twice. The first hands over, and the second checks Ben back in, so he's counted as present after he has gone.
- **Should an import notice a line of totals?** The ticket's list, followed by `Total,6 owners,100`, is taken as 200 shares. With every owner in the room, there's then no quorum. A total with an empty owner's cell is refused.
- **Should each vote in the minutes have its date?** If a meeting goes on two weeks later, the minutes are headed January 8, and the vote of January 22 says only "opened at 3:21 PM". Only the journal has its day.
- **Should the door say "4 by proxy" too?** Ben's row there still reads "for 3", "for 4" and "for G1". The ticket asked only about his row in a vote.
- **Should two copies of the page on one host share a meeting?** In two folders they do, so a manager can't keep two buildings apart that way.
