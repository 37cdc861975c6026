# Reviews

Each review is of the commit that it names. The first one's bugs 1 to 4, and the second's typo that turns the decimal mark, have since been fixed. The owner has decided that the other findings stay, and README.md gives them under Limits.

## 2027-01-09, of 021ccd9

The built page was driven in Chromium, with pastes, keys and opened files. ⏎ is a line break and → is a tab. "The even list" is the 900 amounts 10^(1 + i/300) for i from 0 to 899, rounded to cents.

- **120 random exports** were checked against a separate model, with and without a value set aside. They had all three separators, both marks, credits, dashes, quoted memos, 299 and 300 amounts, and amounts of up to 18 whole digits. Every digit count, verdict, deviation, spike, comparison, count of a spike's rows and net total agreed.
- **Also tried:** titles, short rows, one export twice, files that were cut short or UTF-16, the gaps under README.md's Limits, edits and second pastes, Undo, paging, two tabs, a reload, the controls of chapters 1 to 4 at their ends, and three files of 5 MB. Nothing panicked.

### Bugs, worst first

1. **With tabs or semicolons, a row that fills a column which most rows leave off is dropped, and that can turn the verdict.**
   - Input: `Supplier→Amount→Note`, the even list as `Acme→10.00` and so on, and 132 of `Bolt→59.00→licence`.
   - Right: 1,032 tested, "Doesn't match Benford's law" and a spike at 5, as the page gives for the same rows with commas. Bolt's rows have just as many cells as the headings, and README.md makes such a row unreadable only if it has a doubtful comma.
   - Seen: 900 tested, 133 unreadable and "Close to Benford's law". A short case is `Supplier;Amount;Note⏎Ann;5.00⏎Bo;600.00;paid⏎Cy;7.00⏎Di;8.00`, whose net total is 20.00 and not 620.00.

2. **Pasting a ledger again with two corrections loses her choices, and tests another column without a word.**
   - Input: under `Supplier,Net,Gross`, the even list and then 132 of 59.00 as Acme's Net, with Gross 1.2 times that. Choose Net, and set aside 59.00. Select all, and paste the same text with Acme changed to Bolt on lines 101 and 801.
   - Right: still Net, with 132 set aside and "Close to Benford's law". README.md says that choices "outlast any edit or paste that keeps most of the text", and this changes 8 of 19,431 characters. They do last if only line 101 is changed.
   - Seen: Gross is tested, nothing is set aside, and it's "Doesn't match Benford's law". There's no notice and no Undo.

3. **A number in a title above the headings is tested as an amount.**
   - Input: `Year,2026⏎Date,Amount,Supplier⏎2026-01-02,100.00,Acme⏎2026-01-03,250.00,Bolt`.
   - Right: 2 tested and a net total of 350.00. README.md allows titles above the headings, and the year is no row's amount.
   - Seen: 3 tested and a net total of 2,376.00, though the page did find the headings on line 2. With 299 invoices under that title it tests 300 and gives a verdict, which SPEC.md says to withhold.

4. **A title that has a number, and as many cells as the headings, hides them, and the balance is tested.**
   - Input: `4000,Purchases,Q4⏎Supplier,Amount,Balance⏎Acme,100.00,100.00⏎Bolt,250.00,350.00`.
   - Right: Amount is tested, with Supplier for Names and a net total of 350.00. README.md's headings are "the fullest row near the top that has no number for a cell", which is line 2.
   - Seen: "Column 3" is tested, Names is None, and the net total is 450.00.

5. **A credit with both brackets and a minus sign is unreadable.**
   - Input: `(-50.00)⏎100`.
   - Right: 2 tested and a net total of 50.00. README.md says that a credit "has a minus sign, brackets or CR, and is subtracted once, however many of those it has".
   - Seen: 1 tested, 1 unreadable and a net total of 100.00.

6. **A Turkish name in capitals is another supplier.**
   - Input: `IŞIK,50` and `Işık,50` under `Supplier,Amount`, and open the rows of 50.00.
   - Right: one name with 2 rows and 100.00, since README.md says that names which differ only in case are the same.
   - Seen: two names, with 1 row and 50.00 each. `İPEK` and `ipek` are split too.

### For the owner to decide

Each of these was seen. README.md names it or allows it, but it could mislead an auditor.

- **The net total can be wrong with no warning.** A row of totals doubles it: 100.00, 250.00 and `Total,350.00` give 700.00. `$50` and `€50` are added together, and the reference `R-1042` is a credit of 1,042.00. `50 Fr.-` and `Fr. -.50`, which in Switzerland are ordinary prices, are credits.
- **A row can give the wrong amount with no warning.** `Ann,1,200.50` among rows of three cells is 1.00. With no headings, `2,300.00` is 2,300.00. `Invoice, Amount⏎1001,250` is 1,001.25, and a plain list under the title `Purchases,Q4` has 1,200.50 read as 200.50.
- **A memo or an address can become an amount with no warning.** The cell `"⏎1041, 1042⏎"` adds 1,041.00. A last line of `End of report` makes `"Acme⏎12, High St"` add 12.00. Spreadsheet rows that end in an address of three lines are guessed to be a plain list, so the postcodes are tested and the amounts aren't.
- **The guess takes Running total, Discount amount or Sales tax amount over a plain Amount** to its left. The choice is shown, and can be changed.
- **Another row can be taken for the headings.** The title `Purchases,Ledger,Q4` over `Supplier,Amount,Balance` has the balance tested as "Q4". So does an early row such as `Cole,VOID,n/a,cancelled`, as "n/a", if its last column has no heading.
- **Two exports in one paste** are read by the first one's headings, so if the second swaps Amount and VAT, its VAT is tested.
- **Copy these rows** passes on `=A1` as written, which a spreadsheet may run. The ledger comes from the people who are being audited.
- **The largest lists are slow to edit.** With 680,000 bare amounts in 5 MB, loading took 19 s, and each key took 15 s once a value was set aside. A 5 MB ledger of 74,000 rows took 3 s, and 1.3 s a key.

### Not the page's fault

In Chromium 156, Ctrl+Z can garble the box. Paste `12⏎34⏎56`, `78⏎90` and `11⏎22` over each other, and undo twice: the first line is `7812`, which is then tested. A bare textarea on an empty page does the same.

## 2027-01-09, of c71dfc1

This looked where the review above didn't, again in Chromium, and uses its ⏎ and "even list". The code hasn't changed since, so its six bugs are still open.

- **70 random exports** were checked against a separate model of what follows a spike: its causes, crowd, small repeats and the sentences that single out a name. All 102 spikes agreed. So did the copied lines and cells of their 302 tables, and each name's spelling, count, order and net total.
- **Also tried:** about 140 odd pastes, numbers for headings, other encodings, dropped files, 16,384 columns, 140,000 rows of stray quotes, how long Undo lasts, sorted tables, damaged or blocked storage, each fee, each limit in each currency, a phone's width and dark mode. Nothing panicked, and a paste left nothing in local or session storage, cookies, history state or requests.

### Bugs, worst first

1. **Opening a large file uses up the time for Undo, so the list that it replaced is lost.**
   - Input: paste `12⏎34`. Then open a file that has the even list 750 times over, which is 4.7 MB.
   - Right: an Undo that she can press for ten seconds, as README.md says. It's the only way back to her list, her corrections and her choices.
   - Seen: the page froze for 11 to 13 s. Undo was then there for two frames, about a second, and Ctrl+Z didn't bring the list back. It lasted 1.7 s with 400,000 amounts, 5.8 s with 200,000, and 7.5 s with a ledger of 135,000 rows. These times are of one machine.

2. **A column headed Imported or Importer ID is tested in place of Amount, if the amounts are whole.**
   - Input: `Supplier,Amount,Imported⏎Acme,100,20260102⏎Bolt,250,20260103`.
   - Right: Amount is tested, with a net total of 350.00, as it is when the last heading is Posted. README.md's headings that name money are Amount, Total, Gross, Betrag, Montant and Importe, and Imported is none of those.
   - Seen: the dates are tested, and the net total is 40,520,205.00. The choice is shown, and can be changed.

### For the owner to decide

Each of these was seen. README.md allows it or is silent, but it could mislead an auditor.

- **One typo can turn the decimal mark, and give a verdict that should be withheld.** The 450 amounts `500`, `510` and so on to `4,990`, with commas between the thousands, are too narrow. Add a line `12,50`, and `4,990` is read as 4.99. It's then "Doesn't match Benford's law", and the net total falls from 1,235,250.00 to 38,460.50. Nothing is unreadable and the first three amounts still look right, so Written as is the plainest sign.
- **One heading that's a number hides them all, and is tested as an amount.** `Supplier,2025,2026` over 299 rows tests 300 and gives a verdict. An aged list under `Supplier,Amount,30,60,90` has "Column 5" tested, with its heading as 90.00, and no Names.
- **Of two files dropped together, only the first is read,** and nothing says so. An auditor who drops twelve months gets a verdict on one.
- **A stray key and Ctrl+Z bring back the text without its choices.** In the ledger of the first review's bug 2, choose Net and set aside 59.00. Select all, type a letter and press Ctrl+Z. The text is as it was, but Gross is tested, nothing is set aside, and "Close" has become "Doesn't match".
- **Chapter 4 can contradict itself.** With £ and the $2,500 limit, both lessons say "The pattern survives it", beside "Doesn't match Benford's law". Each badge judges its habit alone, but only the other badges say "Alone". The currency is said to only turn the wheel, yet going back to $ makes it "Close".
- **A title or a last line can have a comma file's memos tested,** if most of them have a semicolon and nothing is quoted. `Supplier,Amount,Memo⏎Acme,12.50,1041;1042⏎Bolt,7.25,1043;1044⏎Cy,3.00,1045;1046` comes to 22.75. Under the title `Purchases; Q4`, or over `End of report`, it comes to 3,132.00.
- **With Debit and Credit, only one side is tested and totalled.** If the other is filled with `0.00`, the guess takes Credit, even for 900 debits and one credit.
- **A file's encoding can drop amounts, with only the count of unreadable entries to show it.** In Mac Roman, with no-break spaces between the thousands, the even list loses every amount from 1,000 up and is called too narrow. One Windows-1252 `é` in a UTF-8 file makes all its 900 amounts in £ unreadable.
