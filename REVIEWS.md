# Reviews

## 2027-01-08, at 6d22bed

I found three bugs, all outside the counting. I found no fault in marks.

### What I tried

All of it was on the built page, in Chromium, with a mouse or an emulated touch screen.

- Six random meetings, of 1,120 steps with 107 closed votes and 221 taps on marks, against a model written from README.md. The running count, the results and the spreadsheet always agreed with it.
- Double taps on marks, questions and the door's buttons, and marking by keyboard.
- Two tabs, with menus, forms and questions left open. Full storage. Saving a copy, erasing the meeting and opening the copy, and opening one that's cut short.
- Odd names and labels (`__proto__`, `=SUM(A1)`, `007`, Hebrew and Arabic), some 30 odd imports, shares and fractions with decimals, and printing in dark mode.
- 800 shares of about a billion, whose quorum was exact. With 800 apartments and 15 votes, a hand or an Undo takes about 0.1 s, and the minutes 7 s.

"The ticket's building" below is this list, with Cy's and Dov's slips naming Ben, and with Ana, Ben and Finn checked in.

    1,Ana Ruiz,10
    2,Ben Cole,15
    3,Cy Dorn,14
    4,Dov Stern,25
    5,Eva Holm,12
    6,Finn Ward,18
    G1,Cy Dorn,6

### Bugs, worst first

1. **An import that was left open overwrites another tab's correction, and drops a slip.**
   - Input: in the ticket's building, open "Import a list" in one tab, and paste that list with Eva's share as 13. In a second tab, correct the name Dov Stern to Dov Stein. In the first, tap "Use this list".
   - Right answer: it's refused, with the notice about another tab. README.md says so of any form, once another tab has changed the building.
   - What happened: it was taken, with no notice. Apartment 4 is Dov Stern's again, his slip is gone, and "By proxy" falls from 45 to 20. The journal's last line still says that his name was corrected. Only an Undo in the first tab would bring the slip back.

2. **Two ditto marks in an imported list lose an apartment.**
   - Input: import these lines, where `"` means "the same owner". Tabs in place of the commas do the same.

         1,Ana Ruiz,10
         2,",15
         3,",14
         4,Dov Stern,25

   - Right answer: the list is refused at line 2, as it is when it has just one ditto mark. It has four apartments and 64 shares, and every quorum depends on that total.
   - What happened: the preview says "3 apartments, 3 owners and 49 shares", with no warning, and the list can be used. Apartment 3 is missing, and apartment 2 has its share of 14. With tabs, its owner is called "15 3".

3. **A slip on file is drawn backward if both names are in Hebrew or Arabic.**
   - Input: import `1,דוב שטרן,25` and `2,שרה כהן,12`. Record a slip with 1 as the absent owner and 2 as the proxy, and look under "On file".
   - Right answer: the arrow points from the owner to the proxy, as in "Cy Dorn → Ben Cole". Nothing else on that line says in words who named whom.
   - What happened: the proxy is on the left, the owner is on the right, and the arrow points at the owner. The slip itself is saved and counted correctly.

### For the owner to decide

I saw each of these. They're deliberate, or a gap that README.md names, or could fairly be wanted.

- **Should rewording an item ask about its instructions?** Dov's slip says For on "Repair the roof". Edit that item to "Sell the garden", and his 25 shares count For on that. Nothing warns, and before the first closed vote the journal doesn't note the edit.
- **Should an import say which slips it drops?** In a single tab, import the ticket's list again with "Dov Stein" for "Dov Stern". His slip goes, and neither the preview nor the journal says so.
- **Should "Start the next meeting" be refused if another tab has moved on?** Save a copy, and leave that question open. Close a vote in another tab, and then tap "Clear". That vote is erased, it isn't in the copy, and there's no Undo.
- **Should a half-filled slip be refused once another tab corrects its proxy's name?** With Ben Cole typed as the proxy and then corrected to Ben Kohl, the slip goes to a new guest, Ben Cole. Only the sentence under the field changes.
- **Should the minutes say "Ben Cole left without voting" when he voted one apartment?** In the ticket's case 5, three lines say that, beside one where he votes For on apartment 4.
- **Should a vote be valid with nobody in the room?** A guest holds 63 of 100 shares, all instructed For. He leaves once the vote has opened, and it's carried with "63 of 100 shares represented".
- **Are Weiß and Weiss one name?** An import makes Anna Weiß and Anna Weiss one owner, with one hand. README.md's spellings don't mention ß.
- **Should a withdrawn or altered result leave a trace?** Undoing a vote's close also takes its line out of the journal. A saved copy with marks added by hand to a closed vote opens without a word, and turned Carried into Rejected.
- **Should only one tab make changes?** With 800 apartments and 14 closed votes, two tabs that tapped a hand 50 ms apart lost one of them without a notice, 4 times of 4. At 100 ms, none was lost.
