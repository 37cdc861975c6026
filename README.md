# Why Ones Come First

A page for junior auditors who've been told to check first digits, but not why. It explains Benford's law on a logarithmic wheel, in five short chapters:

1. **Invent** twenty amounts.
2. **Grow** one invoice, by dragging it round the wheel or letting it run.
3. **Compare** your twenty with a thousand invoices that grow by random percentages.
4. **Disturb** those with a new currency, a monthly fee and an approval limit, to see what survives.
5. **Test yours.** Paste amounts or spreadsheet rows, or open a CSV file of up to 5 MB. The page says whether the test suits them, and which repeated values cause the spikes. You can open the rows behind each finding, see whose they are and what they come to, set repeated values aside and see what that changed, and copy a note for the audit file.

It has no server. The invented twenty are kept in the browser, and pasted amounts are never saved or sent. It's written in Stet, whose pages are experimental, and it has only been tried in Chromium.

    stet run --watch    # serves it at http://127.0.0.1:8080 (needs Node 22.15 or later)
    stet prove          # proves the claims
    stet test           # runs the tests, some of them in Chromium
    stet release        # writes the site to site/dist

In site/src, rules/ has the plain functions and their claims, chapters/ has the state and the views, and parts/ has the wheel, the chart and other shared views.

## The rules that it keeps

Each row of a paste gives one *entry*, which is normally its cell in the tested column. The proofs are of the functions in rules/, for calls that return, and all of them share two gaps:

- **Finding the right entries is only tested.** That covers decoding a file, splitting rows into cells, refusing a row as too long or as a title, picking a row's amount and its name, and the guesses at the layout, the headings, the column and the decimal mark. So a proved count or total is true of the entries, and can still be wrong for your ledger. Limits, below, has the known cases.
- **The page around those functions is only tested:** that it gives them your current list and choices, and shows their answers.

**First digits are read exactly from the text.**
- Proved: an amount's first digit is the first character from 1 to 9 in its entry, and its later digits are the entry's. Its size follows the decimal mark in use, and it's a whole number if a dash stands for its decimals. With either mark, it's less than one if a point or a comma comes straight before its digits and not straight after a letter. Each digit's count is the number of amounts that begin with it.
- Proved: an entry that's just a number, written with the mark in use, is always read. That's 1234, 1234.5 or 1,234.50 with a point, and 1234, 1234,5 or 1.234,50 with a comma.
- Only tested: that signs, currencies, other groupings, one dash or several for the decimals and a leading mark (.50) are accepted, and that dates, references such as INV-1042 and entries with ¢ aren't. The size of an amount such as Rs.50, whose mark comes straight after a letter, is only tested too.

**Zeros and unreadable entries are counted separately, and no row vanishes.**
- Proved: splitting a paste into lines loses no digit. In any layout, each line that has a digit begins one entry, unless quotes join it to an earlier line, and then it's listed as joined. Every entry is counted once, as an amount, a zero or unreadable. An entry that's counted as a zero has a 0 in it, and no other digit.
- Only tested: which quotes join lines, and that lines without digits are counted too.

**A well-formed CSV export with headings gives each row's own amount once,** whatever its other cells hold, ditto marks apart. That takes the right layout, headings and column, and Limits says when those are guessed wrongly.
- Only tested, on exports whose other cells are drawn from separators, quotes, line breaks, digits and letters.

**With tabs or semicolons, a row with no more cells than the headings gives its own amount,** however many the other rows have.
- Proved: there are at least as many columns as the headings that were found have cells.
- Only tested: that each row gives its amount, on runs of rows of every length.

**No title is tested or totalled above headings that name money,** and it's still counted once, as unreadable.
- Only tested, on up to 19 titles with a number in any cell. The rule for finding such headings is under "What was decided", and Limits says where it fails.

**Sorting a list, or correcting under half of its lines, keeps her choices.**
- Only tested, on drawn orders and corrections, and on each side of the half.

**There's no verdict on too few amounts, or on too narrow a range.**
- Proved: a list is called too short exactly when it has under 300 amounts. There's no verdict if 95% of the amounts span less than a factor of 100. The range is no objection if more than 5% of them are at least 100 times another group of more than 5%. There's a verdict exactly when the page's checks of count and range both say Yes. Without one, there are no spikes and no statistics.

**A suitable list gets the verdict that its figures call for.**
- Proved: it's close exactly when its mean absolute deviation is at most 0.012, and a mismatch exactly when that's over 0.012 and its chi-square is over 20.09. The law's shares match the published ones to five decimals. A list is never a mismatch if each digit's share is within 1 percentage point of the law, and one with a digit that's 11 points out is never close.
- Only tested: the formulas for the two figures, against a plain model and with lists on each side of both limits, and that they're printed on the right side of those.

**A mismatch is never called proof of fraud.**
- Proved: the advice on a mismatch begins "A mismatch is not proof of fraud", and no verdict's headline or advice has the word "fraud" apart from that.
- Only tested: that the rest of the page and the copied note don't use the word otherwise.

**Repeated values are counted correctly, and spikes are traced to them.**
- Proved: every amount that appears twice or more is listed just once with its true count, the most frequent first. Every value that's named for a spike begins with the spike's digit, and has its true count among the amounts tested.
- Proved: given a verdict, the spikes, their causes and the small repeats that are named together are just those that the rules under "What was decided" call for. A spike's digit is always more common than the law expects. If a crowd of amounts with the same first two digits is named, its count is true.
- Only tested: the formulas for a digit's expected count, excess and standard deviations, and for the share that repeats explain, with lists on each side of every limit. So are the order of the spikes, whether there's a crowd and which one, taking an amount's first two digits, the wording of a cause, and that different spellings of an amount are taken as equal.

**Setting a value aside takes out that value alone.**
- Proved: all its copies go, and all copies of every other value stay. Tested, set aside, zeros and unreadable add up to the entries.
- Only tested: that the buttons and checkboxes choose the right values.

**The comparison is of one list, with and without everything that's set aside.**
- Proved: there's one exactly when something is set aside and both lists get a verdict. It gives the true counts of what's set aside and of the whole list, and the deviations before and after. The spikes that it calls removed are just those that have gone, and those that it calls uncovered are just the new ones, each once and in rising order.
- Only tested: its wording, that the page and the note have the same words, that it follows edits and choices, and that it changes no other figure.

**A finding's rows are exactly those that it counted, each once, with its own line and cells.**
- Proved: each amount is traced to an entry of its own, which has its row's line. A finding is a spike, a repeated value, a crowd or a spike's small repeats. Its rows are those whose amounts belong to it, each once and in pasted order. A spike, each of its causes, its crowd and its small repeats have just as many rows as their figures say. A value has rows exactly when it repeats.
- Only tested: the lines and cells that the table shows and copies, its pages, and that it closes when its finding goes.

**Totals are exact, and the names' counts and totals add up to the table's.**
- Proved: a net total is the sum of the amounts that were read, with each credit subtracted once, at any length and with no rounding. Each name is listed once with just its own rows, the most rows first, and their counts and sums add up to the table's. Each row goes under the first spelling of its name. A name that's singled out in a spike's text has over half of that finding's rows and isn't empty, and both counts given for it are of its own rows.
- Only tested: which entries are credits, how a total is written, which spellings are one name, the order of ties, and the guess at Names. So is the sentence that singles out a name: that it's there when it's due, leaves out what's set aside, and has the right words.

**Names and signs never change a first digit, a count or a verdict.**
- Only tested, beyond what's proved of first digits above. The test is given the amounts' sizes alone.

**The note names the column and the mark that its figures came from,** whether guessed or chosen.
- Only tested.

**Pasted amounts are never saved or sent.**
- Checked by the compiler, from package.stet: no code makes a request or loads an address, and only the first chapter uses storage. It can't read the paste, and the code that can read it can't call that chapter. That doesn't cover links, or the note and the rows that you choose to copy.
- Only tested: that the box tells the browser not to keep its text for restoring tabs, and not to check its spelling. It's up to the browser to obey.

## Following a finding back to its rows

- **Rows open** from a spike, each of its causes, its crowd, its small repeats together, and each line of Repeated values. One table is open at a time. It takes the focus, and Close or Escape gives that back to the button that opened it.
- **The table has the rows that the figure counted,** in pasted order and in pages. So a spike's rows leave out what's set aside, and a crowd's leave out the spike's causes too. Each row has the line where it begins, and its cells as written under their whole headings.
- **It follows edits and choices,** and closes when its finding goes. It doesn't come back by itself, even on Undo. A crowd that moves to other digits is another finding. A cause is a repeated value, and a repeated value's rows are there for as long as it repeats, even if it's set aside or there's no verdict.
- **Copy these rows** copies every page: headings and then rows, with Line first and tabs between cells. A cell with a tab, a quote or a line break is quoted, with its quotes doubled.
- **A credit** has a minus sign, brackets or CR, and is subtracted once, even if it has CR and one of the others. The dashes in `50.-` and `50.--` aren't signs.
- **The table gives its counts of rows and credits, and its net total.** The note gives the net total of all amounts, including any set aside. Totals are exact at any length, and are written as amounts are, with a minus sign if negative.
- **Names** is any column but the tested one, or None. The guess is the first of those whose heading has the word Supplier, Vendor, Payee or Customer, in any case of letters, and otherwise None. A word is a run of letters, so Vendor_name has one and Suppliers doesn't. If she tests the column that she chose for Names, Names is guessed again.
- **Names are the same** if they differ only in case of letters or in spaces at their ends, apart from Turkish ı and İ. So Straße is STRASSE, and é is the same typed as one character or two. Each is shown without those spaces, as it's first written in its column, even in a row that isn't tested. Empty cells go together as "(no name)".
- **With the table comes each name's count and net total.** The most rows come first, and ties go by their first row in the table.
- **A name with over half the rows** of a cause, a crowd or the small repeats gets a sentence at the end of the spike's text, on the page and in the note. It gives the name's count among all that's tested too. The sentences are in the order of their findings, and "(no name)" never gets one.

## What setting aside changed

- **The whole list is compared with what's left:** "Setting aside 184 of the 1,187 takes the mean absolute deviation from 0.0291 to 0.0039." The counts are of the rows set aside, and of those and the tested ones together. The deviations are written as in the statistics, and the words are the same whether it falls or rises.
- **"It removes the spikes at 5 and 8."** names the whole list's spikes that have gone, and then "It uncovers the spike at 3." names any that are new. Each is left out if it has none to name, and digits go in rising order. A spike that has only shrunk or grown is in neither.
- **Both sides are of one paste, read one way,** with and without everything that's set aside. The comparison follows edits and choices, goes when nothing is set aside, and changes no other figure.
- **The page and the note give it in the same words.** It follows "This leaves out every …" on the page, and is one line after the Set aside line in the note.
- **There's no comparison unless both lists get a verdict.** A list that's too short or too narrow has no statistics and no spikes, so there's no deviation to give, and no telling which spikes have gone or are new.

## What was decided where the brief is silent

- **The range** is that of the middle 90%, so that a few stray amounts can't widen it. Zeros, unreadable entries and values that are set aside don't count towards the 300.
- **A mismatch** takes both a mean absolute deviation over 0.012 and a chi-square over 20.09. The first alone would flag most short lists, and the second most long ones. All these limits are rules of thumb.
- **A spike** is a digit that's over 3 standard deviations and at least 1 percentage point above the law. Up to three values are named as its causes, if each appears at least five times and makes up a tenth of the excess. Other amounts that share their first two digits are called a crowd if they make up half of it.
- **Many small repeats** are named together where a spike has no crowd, and its causes explain no more than half of its excess. They're its digit's 20 most frequent values that appear at least five times, causes included, and their copies after the first of each have to be over half the excess.
- **Credits** count by their size, so (49.00) repeats 49.00.
- **Unreadable** covers headings that aren't numbers, titles above headings that name money, dates, empty cells, a lone dash, unknown currencies, any entry with ¢, and 1.2E+05, which a spreadsheet has already rounded. Blank lines and blank rows aren't entries.
- **Well-formed CSV is read as CSV,** once its layout is guessed or chosen. That's text with commas or semicolons that has headings, and as many cells in every later row that isn't blank. The exception is two quotes that stand alone in cells on different lines, which are ditto marks.
- **In any other text,** quotes make a cell too, even over several lines. But any two that each stand alone in a cell are ditto marks, and a quote isn't taken to run over what looks like another row with a number in it, unless its own line is plainly unfinished. Whenever quotes join lines, the page says so.
- **Another layout can pass for CSV by chance,** as `Nr;Betrag, EUR⏎1;12,50` and `Betrag, EUR⏎12,50` do at their commas. So where nothing is quoted, the guess stays with the layout of most lines if that finds amounts, and either it fits the headings or a title too, or the headings have a comma and then a space.
- **A heading names money** if it has Amount, Total, Gross, Betrag, Montant or Importe in it, in any case of letters, even as part of a word.
- **The headings** are the fullest of the first 20 rows that have no number for a cell, or the first such if several are as full. If that row fills several cells, and one of them names money and has a number under it, every row above it is a title. A title counts as unreadable, and doesn't outvote the rows in the guess at the layout. In any other paste, the headings also have to be fuller than every row above them, and those rows are read like the rest.
- **With tabs or semicolons, a row may have as many cells as the headings,** however few the other rows have, and each heading is offered as a column. If most rows stop at their first cell, the layout is still guessed from the headings, provided that a longer row has an amount.
- **A row with too many cells** is unreadable, since an unquoted comma may have shifted its columns. Spare cells that are empty are allowed only if most rows have them, or if tabs separate them. Where commas separate them and most rows leave off their last cells, a longer one is unreadable if it has a comma that looks like part of a name or an amount. A shifted row can still be misread if it's no longer than most rows.
- **A point straight after Rs, kr or Fr** is the currency's, so Rs.50 is fifty with either mark. Rs .50 and Rs -.50 are halves with the point, and unreadable with the comma, as -.50 is.
- **A dash for the decimals,** as in `50.-` or `1.200,–`, makes a whole amount whichever mark is chosen. It's a hyphen or an en dash, and several in a row count as one, so `50.--` is fifty. The mark before it can't also be between the thousands, so `1.200.-` is unreadable, as `12.50.-` is.
- **The layout, the column and the decimal mark are guessed.** The page shows its guesses and how the first amounts were read, and each guess can be changed.
- **A few typos don't turn the decimal mark.** The guess is the point if the list has a whole amount such as 850, and its entries like 4,990, which each mark reads at a different size, are more than twenty times as many as those that only a decimal comma can read. The same goes for 4.990, with the marks swapped. If both apply, or neither, it's the mark that reads more entries. Where they read as many, 1.200 is twelve hundred if the list has a whole amount and nothing like 4,990, and otherwise it's 1.20.
- **The guess passes over a tax or a balance** when another column holds money. That's a heading whose first word is VAT or Tax, or that has the word Balance, in any case of letters. A word is a run of letters, so VAT_amount is passed over and Taxable isn't. A column holds money if its first 200 rows have a number under a heading that names money, or one with a decimal mark, a sign or a currency. If only taxes and balances hold money, none is passed over. Any column can still be chosen.
- **Choices last as long as their list.** The layout, the column, Names, the mark and what's set aside outlast an edit, a paste or an opened file if over half of the shorter list's lines are in the other too, in any order. Blank lines don't count, and each copy of a line does. They also outlast an edit or a paste whose start and end together keep most of the shorter text. A made-up example starts afresh. The page's Undo brings choices back with their list. Choosing a layout has the column and Names guessed again.
- **Undo** is offered for ten seconds when a button replaces the reader's own list or clears her invented amounts. If it replaces newer ones, that can be undone too. The time that a file takes to open comes out of those seconds.
- **The copied note says how the paste was read.** Above its counts it gives the layout, the decimal mark and, if there are several columns, the tested one's name and place, and the same for any Names column. If quotes joined lines, it says so as the page does.
- **Invoices grow in whole cents.** When the thousand start on the reader's amounts and any is under 0.50, chapter 3 says that rounding can keep such tiny invoices from spreading evenly.
- **The monthly fee** can be billed by itself, or added to every invoice. The two break the pattern in different ways.

## Limits

⏎ is a line break. Unless a line says otherwise, the page gives no warning beyond showing its guesses and listing what it couldn't read.

**Titles and headings**
- A title's number is still tested if the headings don't name money, as in `Year,2026⏎Date,Net`, or fill just one cell, as in `2026⏎Amount`.
- An earlier row that's as full as the headings, or a later one that's fuller, is taken for them if it has no number. So the title `Purchases,Ledger,Q4` or the row `Cole,VOID,n/a,cancelled` can have a balance, or a title's number, tested.
- Invoices are taken for titles if an early row looks like headings that name money. `Acme,100⏎Bolt,Total disputed⏎Cy,7` tests 7.00 alone. Such a row can also split a plain list at its commas, so `12,50⏎Total,EUR⏎3,10` tests 3.00.
- One heading that's a number, as in `Supplier,2025,2026`, hides them all and can be tested as an amount.
- Two exports in one paste are read by the first one's headings.

**The decimal mark**
- One typo such as `12,50` still turns the mark if the list has no whole amount such as 850, or no more than twenty like 4,990.
- A list with three decimals can be read a thousand times too large. Beside `12` and 21 amounts like `4.991`, one `0.085` is taken for the typo.

**The column**
- The guess can take Running total, Discount amount or Sales tax amount over a plain Amount to its left. It can take Imported or Importer ID too, if the amounts are whole.
- The guess looks for a word that names money only in a heading's first 40 characters. So `Value of the goods and services invoiced (amount)` can lose to a Fee on its right.
- Under a heading such as Net, whole amounts can lose the guess to a column that few rows fill. `Supplier;Net;Discount⏎Ann;100⏎Bo;250;1.50⏎Cy;70` tests Discount.
- With Debit and Credit, only one side is tested and totalled. If the other is filled with `0.00`, the guess takes Credit.

**The layout and the cells**
- Two stray quotes that happen to make well-formed CSV join the lines between them. `Item,Amount⏎"Acme,10⏎Bolt,20⏎Pipe 5",30` tests 30.00 alone, and the page says that lines 2 to 4 count as one entry.
- A cell such as `"⏎1041, 1042⏎"` is taken for ditto marks. In text that isn't well-formed CSV, an address of several lines can be split too, if it has a number beside a separator. Either adds a false amount.
- Spreadsheet rows that end in an address of three lines can be guessed to be a plain list, so the postcodes are tested.
- A comma file's memos can be tested if most have a semicolon, nothing is quoted, and there's a title such as `Purchases; Q4` or a last line such as `End of report`.
- Under Who,Amount,Note, `Ann,1,200.50` is read as 1.00 if rows of three cells are the usual ones. A plain list under the title `Purchases,Q4` has 1,200.50 read as 200.50.
- With no headings, `2,300.00` is one amount, even if the 2 was a row number. `Invoice, Amount⏎1001,250` is 1,001.25.

**Amounts and names**
- A row of totals counts as an amount, and so it's in the net total too.
- Currencies aren't told apart, so $50 repeats €50, and they're added together.
- A reference such as `R-1042` is read as a credit in rand.
- Dashes stand for the decimals only straight after the digits and their mark. Any other is a minus sign, so `50 Fr.-` and `Fr. -.50` are credits.
- `(-50.00)`, with both brackets and a minus sign, is unreadable. So is Excel's `$ -`, which isn't counted as a zero.
- IŞIK and Işık are two names, and so are İPEK and ipek. A ditto mark under Names is a name of its own.
- Cells are copied as written, so a spreadsheet may run one such as `=A1` as a formula.

**Files, edits and Undo**
- Of several files that are dropped together, only the first is read.
- A file's encoding can make amounts unreadable, as Mac Roman does with no-break spaces, or one Windows-1252 letter does with every £ in a UTF-8 file.
- The largest lists are slow. With 5 MB of bare amounts, opening the file or typing a key can freeze the page for over ten seconds. That can use up the time for Undo, and then the list that was replaced is lost.
- After she types over her whole list, Ctrl+Z brings back its text without her choices. In Chromium, Ctrl+Z after several pastes can also garble the text, as it does in any text box.

**Chapter 4**
- Each habit's badge judges it alone. So with £ and the $2,500 limit, both say "The pattern survives it" beside "Doesn't match Benford's law".

## Stet's parts

The page uses the look, icons, toasts, uploads and extra/data_table. It leaves out the combobox, since the invented amounts have no options to pick from and may repeat, and extra/zoomable, since a drag on the wheel turns its hand. It leaves out the dialog for a finding's rows, since she goes on editing while they're open, and data_table's clipboard_text, which puts a ' before some cells. There's no part for charts, so those are drawn here. The csv library decides whether a paste is well-formed. It doesn't split the rows, since it takes those between two ditto marks for one cell.
