# Why Ones Come First

A page for junior auditors who've been told to check first digits, but not why. It explains Benford's law on a logarithmic wheel, in five short chapters:

1. **Invent** twenty amounts.
2. **Grow** one invoice, by dragging it round the wheel or letting it run.
3. **Compare** your twenty with a thousand invoices that grow by random percentages.
4. **Disturb** those with a new currency, a monthly fee and an approval limit, to see what survives.
5. **Test yours.** Paste amounts or spreadsheet rows, or open a CSV file of up to 5 MB. The page says whether the test suits them, and which repeated values cause the spikes. You can set those aside, and copy a note for the audit file.

It has no server. The invented twenty are kept in the browser, and pasted amounts are never saved or sent. It's written in Stet, whose pages are experimental, and it has only been tried in Chromium.

    stet run --watch    # serves it at http://127.0.0.1:8080 (needs Node 22.15 or later)
    stet prove          # proves the claims
    stet test           # runs the tests, some of them in Chromium
    stet release        # writes the site to site/dist

In site/src, rules/ has the plain functions and their claims, chapters/ has the state and the views, and parts/ has the wheel, the chart and other shared views.

## The rules that it keeps

The proofs are of the functions in rules/, for calls that return. That the page shows their answers is only tested.

**First digits are read exactly from the text.**
- Proved: an amount's first digit is the first character from 1 to 9 in its entry. A plain run of digits is never called unreadable. Each digit's count is the number of amounts that begin with it.
- Only tested: which other notations count as amounts, an amount's size and later digits, and how a paste is split into entries.

**Zeros and unreadable entries are counted separately.**
- Proved: every entry is counted once, as an amount, a zero or unreadable. An entry that's counted as a zero has a 0 in it, and no other digit.

**There's no verdict on too few amounts, or on too narrow a range.**
- Proved: a list is called too short exactly when it has under 300 amounts. There's no verdict if 95% of the amounts are within a factor of 100. The range is no objection if more than 5% of them are at least 100 times another group of more than 5%. Without a verdict, there are no spikes and no statistics.
- Only tested: which verdict a suitable list gets, and the statistics behind it.

**A mismatch is never called proof of fraud.**
- Proved: the advice on a mismatch begins "A mismatch is not proof of fraud", and no verdict's headline or explanation has the word "fraud" apart from that.
- Only tested: that the rest of the page doesn't use the word otherwise.

**Repeated values are counted correctly.**
- Proved: every amount that appears twice or more is listed with its true count, the most frequent first.
- Only tested: that different spellings of an amount are taken as equal, which digits are spikes, which repeats are blamed for them, and setting values aside.

## What was decided where the brief is silent

- **The range** is that of the middle 90%, so that a few stray amounts can't widen it. Zeros, unreadable entries and values that are set aside don't count towards the 300.
- **A mismatch** takes both a mean absolute deviation over 0.012 and a chi-square over 20.09. The first alone would flag most short lists, and the second most long ones. All these limits are rules of thumb.
- **A spike** is a digit that's over 3 standard deviations and at least 1 percentage point above the law. Up to three values are named as its causes, if each appears at least five times and makes up a tenth of the excess.
- **Credits** count by their size, so (49.00) repeats 49.00.
- **Unreadable** covers headings, dates, empty cells, a lone dash, unknown currencies, and 1.2E+05, which a spreadsheet has already rounded. Blank lines aren't entries.
- **The layout, the column and the decimal mark are guessed.** The page shows its guesses and how the first amounts were read, and each guess can be changed.
- **The monthly fee** can be billed by itself, or added to every invoice. The two break the pattern in different ways.

## Stet's parts

The page uses the look, icons, toasts, uploads and extra/data_table. It leaves out the combobox, since the invented amounts have no options to pick from and may repeat, and extra/zoomable, since a drag on the wheel turns its hand. There's no part for charts, so those are drawn here.
