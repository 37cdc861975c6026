# Why Ones Come First

In a typical ledger, about three amounts in ten begin with a 1, and fewer than one in twenty with a 9. That's Benford's law. This page is for junior auditors who've been told to check first digits, but not why.

In its first four chapters you invent twenty amounts, grow one invoice round a number wheel, grow a thousand, and see what a new currency, a monthly fee and an approval limit do to them. In the fifth you test a ledger of your own. The page says whether the test suits it, and which repeated values make a digit too common.

## Start it

The page runs in the browser, with no server. It's written in Stet, whose pages are experimental, and it has only been tried in Chromium.

    stet run --watch    # serves it at http://127.0.0.1:8080 (needs Node 22.15 or later)
    stet prove          # proves the claims
    stet test           # runs the tests, some of them in Chromium
    stet release        # writes the site to site/dist

## Test a ledger

Press **Test yours** at the top of the page, and paste this into **Your amounts**:

```
Supplier,Amount
Acme,120.00
Bolt,59.00
Bolt,59.00
Cole,(18.50)
Dale,0.00
Eve,n/a
```

The page counts 4 tested, 1 zero and 2 unreadable, which are the heading and `n/a`. It says "No verdict: too few amounts", since it takes 300. Under Repeated values, press **Show** beside 59.00, and it says "2 rows, 0 credits and a net total of 118.00."

For a longer list, press **A year of supplier invoices**. The page says "Doesn't match Benford's law", and that "206 begin with 5, where about 94 would be expected." It goes on: "59.00 appears 132 times, which explains all of the excess." Press **Set aside 59.00** and **Set aside 850.00**, and the rest are "Close to Benford's law".

For your own ledger, paste a column of amounts or rows from a spreadsheet, or open a CSV file of up to 5 MB. The page guesses how to read it, and shows its guesses under the box, with the first amounts as it read them. Check those, and change any guess that's wrong. When you're done, press **Copy a note for the audit file**.

## The words used here

- The **layout** is one amount to a line, or columns that are separated by tabs, semicolons or commas. The **mark** is the decimal point or comma.
- An **entry** is what one row gives to the test, which is normally its cell in the tested column.
- The **headings** are the row that labels the columns. A **title** is a line above them, such as `Year,2026`.
- A **ditto mark** is a lone `"` that means "the same as above".
- **Names** is the column that says whose each amount is.
- The **verdict** says whether the first digits follow the law. It goes by two statistics. The **deviation** (the mean absolute deviation) is the average gap between a digit's share and the law's. The **chi-square** says how unlikely those gaps are by chance.
- A **spike** is a digit that comes first far too often, and its **excess** is its count less what the law expects.
- Three things can explain a spike. A **cause** is one value that repeats often, such as a monthly fee. A **crowd** is many amounts with the same first two digits, as there are just under an approval limit. **Small repeats** are many values that each repeat a little.
- A **finding** is a spike, a repeated value, a crowd or a spike's small repeats.
- To **set aside** a repeated value is to leave it out, and test the rest. The **comparison** then says what that changed.

## What is proved, and what is only tested

What's proved holds for every input, whenever the call returns. What's only tested has been tried on examples, many of them drawn at random. In short, the digits, the counts, the verdict, a finding's rows and the totals are proved, with two gaps:

- **Finding the right entries is only tested.** That covers decoding a file, splitting rows into cells, refusing a row, picking a row's amount and its name, and all the guesses. So a proved count or total is true of the entries, and can still be wrong for your ledger. [Limits](#limits) has the known cases.
- **The page around the proved functions is only tested:** that it gives them your current list and choices, and shows their answers.

Below, what must always hold is in bold, followed by the other rules that SPEC.md doesn't give. **A rule is only tested unless it's said to be proved.**

## How a paste is read

### Entries

**No row vanishes, and zeros and unreadable entries are counted separately.**

Blank lines and blank rows aren't entries. Headings that aren't numbers, empty cells, dates, references such as INV-1042, a lone dash, unknown currencies and anything with ¢ are unreadable. So is 1.2E+05, which a spreadsheet has already rounded.

It's proved that no digit is lost in splitting a paste into lines, that each line with a digit begins one entry or is listed as joined to an earlier line, that every entry is counted once, and that a zero has a 0 and no other digit.

### The layout and quotes

**A well-formed CSV export gives each row's own amount once,** whatever its other cells hold, ditto marks apart. That takes the right layout, headings and column.

- Text is well-formed CSV if it has commas or semicolons, headings, and as many cells in every later row that isn't blank. Its quotes are read as CSV's, except that two which stand alone in cells on different lines are ditto marks.
- In other text, quotes make a cell too, even over several lines. But any two that each stand alone in a cell are ditto marks. A quote doesn't run over what looks like another row with a number, unless its own line is plainly unfinished.
- Whenever quotes join lines, the page and the note say so.
- The guess at the layout takes well-formed CSV first. Otherwise it goes by the separator that most lines have, and the titles that are described below get no vote. If most rows stop at their first cell, headings with tabs or semicolons still decide, provided that a longer row has an amount.
- Another layout can pass for CSV by chance, as `Betrag, EUR` over `12,50` does. So where nothing is quoted, the layout of most lines wins if it finds amounts, and either it fits the headings or a title too, or the headings have a comma and then a space.

### Headings and titles

**No title is tested or totalled above headings that name money.** It's counted once, as unreadable.

- A heading names money if it has Amount, Total, Gross, Betrag, Montant or Importe in it, in any case of letters, even as part of a word.
- The headings are the fullest of the first 20 rows that have no number for a cell, or the first of several that are as full. If they fill several cells, and one names money and has a number under it, every row above them is a title.
- In any other paste, the headings also have to be fuller than every row above them, and those rows are read like the rest.

### The length of a row

**With tabs or semicolons, a row with no more cells than the headings gives its own amount,** however few the other rows have.

- Each heading is offered as a column.
- A row with too many cells is unreadable, since an unquoted comma may have shifted its columns. Spare cells that are empty are allowed if most rows have them, or if tabs separate them.
- Where commas separate the cells and most rows leave off their last ones, a longer row is unreadable if one of its commas looks like part of a name or an amount.

It's proved that every heading that's found has a column.

### The column and Names

- The guess at the column prefers a heading that names money over some numbers, and then the column with the most numbers that are more than bare digits. Any column can be chosen instead.
- It passes over a tax or a balance if a column of another kind holds money. That's a heading whose first word is VAT or Tax, or that has the word Balance. A column holds money if its first 200 rows have a number under a heading that names money, or a number with a mark, a sign or a currency.
- Names is any column but the tested one, or None. The guess is the first whose heading has the word Supplier, Vendor, Payee or Customer, and otherwise None.
- In those two rules, a word is a run of letters in any case. So VAT_amount and Vendor_name count, and Taxable and Suppliers don't.

### Amounts and the mark

**First digits are read exactly from the text.**

- An amount may have a sign, a currency, grouped thousands or a mark before its digits, as in `.50`.
- A point straight after Rs, kr or Fr is the currency's, so `Rs.50` is fifty with either mark. `Rs .50` and `Rs -.50` are halves with the point, and unreadable with the comma, as `-.50` is.
- Hyphens or en dashes can stand for the decimals, as in `50.-`, `50.--` and `1.200,–`, which are whole with either mark. `1.200.-` and `12.50.-` are unreadable.
- The guess at the mark outlasts a few typos. It's the point if the list has a whole amount such as 850, and its entries like 4,990, which each mark reads at a different size, are over twenty times as many as those that only the comma can read. The same goes for 4.990, with the marks swapped.
- If both of those apply, or neither, the guess is the mark that reads more entries. Where they read as many, 1.200 is twelve hundred if the list has a whole amount and nothing like 4,990, and otherwise it's 1.20.

It's proved that an amount's first digit is the first character from 1 to 9 in its entry, and that its later digits are the entry's. Its size is proved too, unless a mark comes straight after a letter, as in `Rs.50`. A plain number, such as 1234.5 or 1,234.50, is proved to be readable with its own mark.

### Credits and totals

**Totals are exact, and signs never change a first digit, a count or a verdict.**

A credit has a minus sign, brackets or CR, and a dash for the decimals isn't a sign. It's tested by its size, so (49.00) repeats 49.00. In a net total it's subtracted once, even if it has CR and one of the others. Totals are written as amounts are, with a minus sign if they're negative.

It's proved that a net total is exact at any length, with each credit subtracted once. Which entries are credits is only tested.

### Your choices and Undo

**Sorting a list, or correcting under half of its lines, keeps your choices.**

- Your choices are the layout, the column, Names, the mark and what's set aside. They outlast an edit, a paste or an opened file if over half of the shorter list's lines are in the other too, in any order. Blank lines don't count, and each copy of a line does.
- They also outlast an edit or a paste, but not a file, whose start and end together keep most of the shorter text. A made-up example starts afresh.
- Choosing a layout has the column and Names guessed again. Testing the column that you chose for Names has Names guessed again.
- Undo is offered for ten seconds when a button replaces your own list or clears your invented amounts, and it brings a list back with its choices. If it replaces newer amounts, that can be undone too.

## What the page says about it

### The verdict

**There's no verdict on too few amounts or too narrow a range, and any other list gets the verdict that its figures call for.**

- A verdict takes 300 amounts, not counting zeros, unreadable entries or what's set aside. Their middle 90% have to span a factor of 100, so that a few strays can't widen the range. Without a verdict, there are no spikes and no statistics.
- A list is close to the law if its deviation is at most 0.012. It's a mismatch if that's over 0.012 and its chi-square is over 20.09, since the first alone would flag most short lists, and the second most long ones. Any other list is put down to chance. These limits are rules of thumb.
- Neither statistic is rounded onto the wrong side of its limit.

The digits' counts, the law's shares (to five decimals) and the limits on the count and the statistics are proved. It's also proved that there's a verdict just when the page's checks of count and range both say Yes, that there's none if 95% of the amounts span less than a factor of 100, and that the range passes if over 5% are at least 100 times another group of over 5%. The formulas for the two statistics, and how they're printed, are only tested. But it's proved that a list is never a mismatch if every digit is within 1 percentage point of the law, and never close if one is 11 points out.

**A mismatch is never called proof of fraud.** It's proved that the advice on one begins "A mismatch is not proof of fraud", and that no verdict's headline or advice has the word "fraud" otherwise. For the rest of the page and the note, that's only tested.

### Repeated values and spikes

**Repeated values are counted correctly, and spikes are traced to them.**

- A spike is over 3 standard deviations, and at least 1 percentage point, above the law.
- Up to three values are named as its causes, if each appears at least five times and makes up a tenth of the excess.
- Its other amounts that share their first two digits are a crowd if they make up half of the excess.
- Small repeats are named if it has no crowd, and its causes explain no more than half of the excess. They're its digit's 20 most frequent values that appear at least five times, causes included. Their copies after the first of each have to be over half of the excess.

It's proved that each repeated value is listed once with its true count, the most frequent first, that the spikes, causes and small repeats follow these rules, and that their counts and a crowd's are true. The formulas behind those rules are only tested. So are the spikes' order, which crowd is named if any, an amount's first two digits, and that an amount's different spellings are equal.

### Setting values aside

**Setting a value aside takes out that value alone, and the comparison is of one list with and without all that's set aside.**

- The comparison follows "This leaves out every …" on the page, and the Set aside line in the note, in the same words. It follows edits and choices, and changes no other figure.
- It reads "Setting aside 184 of the 1,187 takes the mean absolute deviation from 0.0291 to 0.0039.", whether that falls or rises. The deviations are written as in the statistics.
- "It removes the spikes at 5 and 8." then names any spikes that have gone, and "It uncovers the spike at 3." any that are new, in rising order. One that has only shrunk or grown is in neither.
- There's a comparison just when something is set aside and both lists get a verdict.

It's proved that just the chosen values go, that the four counts above the verdict add up to the entries, and that the comparison is there when it's due, with true figures and spikes. Its wording is only tested.

### The rows behind a finding

**A finding's rows are exactly those that it counted, each once, with its own line and cells.**

- Each finding has a button that opens a table of its rows, and one table is open at a time. It takes the focus, and Close or Escape gives that back to the button.
- The rows are in pasted order and in pages. Each has the line where it begins, and its cells as written under their whole headings. The table gives its counts of rows and credits, and its net total.
- A spike's rows leave out what's set aside, and a crowd's leave out the spike's causes too. A repeated value, such as a cause, has its rows for as long as it repeats, even if it's set aside or there's no verdict.
- The table follows edits and choices. It closes when its finding goes, and doesn't come back by itself, even on Undo. A crowd that moves to other digits is another finding.
- **Copy these rows** copies the headings and every page, with Line first and tabs between cells. A cell with a tab, a quote or a line break is quoted, with its quotes doubled.

It's proved that a finding has just its own rows, each once and in pasted order, and as many as its figures say. What the table shows and copies is only tested.

### Whose the rows are

**The names' counts and totals add up to the table's, and names never change a first digit, a count or a verdict.**

- Beside the table is each name's count and net total. The most rows come first, and ties go by their first row in the table. Empty cells go together as "(no name)".
- Names are the same if they differ only in case of letters, or in spaces at their ends. So Straße is STRASSE, and é is the same typed as one character or two. Each is shown without those spaces, as it's first written in its column. That can be in a row that isn't tested, but never in the headings.
- A name with over half the rows of a cause, a crowd or the small repeats gets a sentence at the end of the spike's text, on the page and in the note. That gives its count among all that's tested too. The sentences are in the order of their findings, and "(no name)" never gets one.

It's proved that each name is listed once under its first spelling, with just its own rows and the most rows first, that the counts and totals add up, and that a name that's singled out has over half of the rows and its own counts. Which spellings are one name, and that the sentence is there when it's due, are only tested.

### The note

**The note names the column and the mark that its figures came from,** whether they were guessed or chosen.

Above its counts it gives the layout and the mark. If there are several columns, it gives the heading and place of the tested one, and of any Names column. Its net total is of all the amounts, including any that are set aside.

### Privacy

**Pasted amounts are never saved or sent.** Only the twenty that you invent are kept in the browser.

The compiler checks, from package.stet, that no code makes a request or loads an address, and that only the first chapter uses storage. That chapter can't read the paste, and the code that can read it can't call that chapter. This doesn't cover links, or what you choose to copy. It's only tested that the box tells the browser not to keep its text for restoring tabs, and not to check its spelling, and it's up to the browser to obey.

## The first four chapters

- Invoices grow in whole cents. If the thousand start on your amounts and any is under 0.50, chapter 3 says that rounding can keep such tiny invoices from spreading evenly.
- The monthly fee can be billed by itself, or added to every invoice. The two break the pattern in different ways.

## Limits

⏎ is a line break. Unless a line says otherwise, the page gives no warning beyond showing its guesses and listing what it couldn't read.

**Titles and headings**
- A title's number is still tested if the headings don't name money, as in `Year,2026⏎Date,Net`, or fill just one cell, as in `2026⏎Amount`.
- An earlier row that's as full as the headings, or a later one that's fuller, is taken for them if it has no number. So the title `Purchases,Ledger,Q4` or the row `Cole,VOID,n/a,cancelled` can have a balance, or a title's number, tested.
- Invoices are taken for titles if an early row looks like headings that name money. `Acme,100⏎Bolt,Total disputed⏎Cy,7` tests 7.00 alone. Such a row can also split a plain list at its commas, so `12,50⏎Total,EUR⏎3,10` tests 3.00.
- One heading that's a number, as in `Supplier,2025,2026`, hides them all and can be tested as an amount.
- Two exports in one paste are read by the first one's headings.

**The mark**
- One typo such as `12,50` still turns the mark if the list has no whole amount such as 850, or no more than twenty like 4,990.
- A list with three decimals can be read a thousand times too large. Beside `12` and 21 amounts like `4.991`, one `0.085` is taken for the typo.

**The column**
- The guess can take Running total, Discount amount or Sales tax amount over a plain Amount to its left. It can take Imported or Importer ID too, if the amounts are whole.
- The guess looks for a word that names money only in a heading's first 40 characters. So `Value of the goods and services invoiced (amount)` can lose to a Fee on its right.
- Under a heading such as Net, whole amounts can lose the guess to a column that few rows fill. `Supplier;Net;Discount⏎Ann;100⏎Bo;250;1.50⏎Cy;70` tests Discount.
- With Debit and Credit, only one side is tested and totalled. If the other is filled with `0.00`, the guess takes Credit.

**The layout and the cells**
- Two stray quotes that happen to make well-formed CSV join the lines between them. `Item,Amount⏎"Acme,10⏎Bolt,20⏎Pipe 5",30` tests 30.00 alone, and the page says that lines 2 to 4 count as one entry.
- A cell such as `"⏎1041, 1042⏎"` is taken for ditto marks. In text that isn't well-formed CSV, an address of several lines can be split too, if it has a number beside a separator. Either adds a false amount.
- Spreadsheet rows that end in an address of three lines can be guessed to be a plain list, so the postcodes are tested.
- A comma file's memos can be tested if most have a semicolon, nothing is quoted, and there's a title such as `Purchases; Q4` or a last line such as `End of report`.
- A row that an unquoted comma has shifted can be misread if it's no longer than most rows. Under Who,Amount,Note, `Ann,1,200.50` is read as 1.00 if rows of three cells are the usual ones. A plain list under the title `Purchases,Q4` has 1,200.50 read as 200.50.
- With no headings, `2,300.00` is one amount, even if the 2 was a row number. `Invoice, Amount⏎1001,250` is 1,001.25.

**Amounts and names**
- A row of totals counts as an amount, and so it's in the net total too.
- Currencies aren't told apart, so $50 repeats €50, and they're added together.
- A reference such as `R-1042` is read as a credit in rand.
- Dashes stand for the decimals only straight after the digits and their mark. Any other is a minus sign, so `50 Fr.-` and `Fr. -.50` are credits.
- `(-50.00)`, with both brackets and a minus sign, is unreadable. So is Excel's `$ -`, which isn't counted as a zero.
- IŞIK and Işık are two names, and so are İPEK and ipek. A ditto mark under Names is a name of its own.
- Cells are copied as written, so a spreadsheet may run one such as `=A1` as a formula.

**Files, edits and Undo**
- Of several files that are dropped together, only the first is read.
- A file's encoding can make amounts unreadable, as Mac Roman does with no-break spaces, or one Windows-1252 letter does with every £ in a UTF-8 file.
- The largest lists are slow. With 5 MB of bare amounts, opening the file or typing a key can freeze the page for over ten seconds. The time that a file takes to open comes out of Undo's ten seconds, so they can be used up, and then the list that was replaced is lost.
- After you type over your whole list, Ctrl+Z brings back its text without your choices. In Chromium, Ctrl+Z after several pastes can also garble the text, as it does in any text box.

**Chapter 4**
- The badges for the currency, the fee and the limit each judge that change alone. So with £ and the $2,500 limit, both say "The pattern survives it" beside "Doesn't match Benford's law".

## The code

In site/src, rules/ has the plain functions and their claims, chapters/ has the state and the views, and parts/ has the shared views. AGENTS.md has a map.

The page uses Stet's look, icons, toasts, uploads and extra/data_table. It leaves out the combobox, since the invented amounts have no options to pick from and may repeat, and extra/zoomable, since a drag on the wheel turns its hand. It leaves out the dialog for a finding's rows, since you can go on editing while they're open, and data_table's clipboard_text, which puts a ' before some cells. There's no part for charts, so those are drawn here. The csv library decides whether a paste is well-formed. It doesn't split the rows, since it takes those between two ditto marks for one cell.
