# Reviews

## 9 January 2027, at 19f3561

Three bugs, all seen in the built page in Chromium, and all in code that isn't proved.

### Bugs

**1. Two ditto marks in pasted cells lose an entry, and give its neighbor's date and page to someone else.** Paste this into *Load transcriptions*, with a tab for each `|`, and open it as new books:

    kind|book|page|date|place|name
    birth|Births|1|1800-03-01|Westerveen|Jan Smit
    birth|Births|1|1800-04-02|"|Eva Kok
    birth|Births|2|1800-05-03|"|Kees Visser

- Right: three entries, or a refusal that names the line. A ditto mark is ordinary in a transcribed register, a spreadsheet doesn't escape it, and SPEC.md says that transcriptions are never altered.
- Seen: "Read 2 entries", with no warning. Eva Kok isn't among the people. Kees Visser's export has him born on 2 April 1800, citing "Births, p. 1", in a place that reads "Eva Kok birth Births 2 1800-05-03". His row says 3 May, on page 2. With the marks in a last column, `note`, the later of the two rows vanishes into the earlier one's note.

**2. Different surnames are said to agree, and F links those people.** Load this, and press F on the two Jans:

    kind,book,page,date,name,sex,age,father,mother
    birth,Births,1,1800-03-01,Jan Smit,m,,"de Boer, Piet","van Dijk, Anna"
    death,Deaths,2,1856-06-01,Jan Smit,m,56,"de Vries, Piet","van Dam, Anna"

- Right: "Names differ" for both parents, and F disabled. De Boer isn't de Vries, and the ticket lets F link only relatives whose names agree. Nothing tells the clerk to write names another way.
- Seen: "Names agree" twice, and "Strong likeness". The page offers both parents by name, and F leaves three people. De Vries and van Dam are gone from People.
- A suffix does the same: `Piet Smit Sr.` agrees with `Piet Bos Sr.`, and `Anna Bos (?)` with `Anna Kok (?)`, and F links them. Yet `Piet Smit Sr.` and `Piet Smit` get "Names differ".

**3. *Export all life histories* freezes the page for minutes while many pairs are waiting.** Load 1,000 births of Jan Smit (m) to Piet Smit and Anna Bos, each on its own page, with ten in each bare year from 1800 to 1899. Export from People.

- Right: seconds. The file is 0.7 MB, and the same books load in 6 seconds and take an answer in under 4.
- Seen: 295 seconds, in which the page doesn't respond.
- It also happens with books that are more like real ones. These had 3,000 births, marriages and deaths of generated families, and hardly any answers. The timings are single runs.

| Given names of each sex | Surnames | Pairs waiting | An answer | The export |
|-|-|-|-|-|
| 8 | 15 | 46,000 | 0.4 s | 13 s |
| 4 | 4 | 102,000 | 0.6 s | 34 s |
| 3 | 3 | 215,000 | 2 s | 227 s |
| 2 | 2 | 871,000 | 4 s | stopped after 8 minutes |

### For the owner to decide

README.md or an earlier closing note allows each of these. I saw each happen, and each could hurt a clerk.

- **The comparison can show "Anna Bos", "Anna Bos" and "Names differ".** Link a mother who's written as Anna Smit in 1800, and as Anna Bos in 1825 and 1835. Compare her son's 1825 entry with an 1856 one that also names Anna Bos. She's shown by her usual spelling and judged by her first, so F leaves her out. Should any linked spelling count?
- **Only "unknown", "N.N." and "NN" count as blank.** Two fathers written `?` and two mothers written `N. N.` get "Names agree", make a "Strong likeness" and are linked by F.
- **Some impossible lives are accepted.** Births to one mother on 20 August 1819, in "February 1820" and on 5 August 1820 pass, though no day suits all three. If a marriage leaves the sex blank, both of the couple can be linked to men. One man can marry two women on the same day, which README.md doesn't mention.
- **Some unlikely lives are accepted.** A man can have two mothers, and his export carries a caution. A brother and sister can be linked as a couple.
- **Answers can be lost.** When storage is full the page says so, and a backup still has everything, but a reload lost the five answers given since. When a script answered in two tabs at the same instant, one answer was lost every time, with no notice.

### What else I tried, and found sound

- The proved rules, against a separate model written from "What counts as possible". Over 1,656 pairs in 81 random books, with vague dates and presses of S, F, D and Z, the page agreed on every refusal, every range and how many relatives F would link.
- F held down, in a dialog and in two tabs, Enter held on a button, and a double click on *Undo last answer*.
- Correcting a linked entry, replacing the work, restoring its backup, and undoing a press from another tab. A backup that's cut short, one from an older edition, and restoring over unreadable work.
- Sheets with a byte order mark, semicolons, a cut row or a second header. Cyrillic names, a no-break space in a name, markup in a reason, and addresses that name nobody.
- Every screen with 3,000 entries, the queue at a phone's size, and a life history in its print style.

I didn't try another browser, a real phone, withdrawing an entry, or README.md's cases of five million pairs and of the correction that takes 6 seconds to refuse.

## 9 January 2027, a second review, at 77b1710

Four more bugs, all seen in the built page in Chromium, and all in code that isn't proved. The last two are small. The code hasn't changed since the review above, so I didn't try its bugs again.

### Bugs

**1. A life history cites a death entry for the death of the wrong person.** It happens whenever a death entry names the spouse's parents. Load this, and export from People:

    kind,book,page,date,name,sex,age,spouse,spouse_father,spouse_mother
    death,Deaths,2,1856-06-01,Jan Smit,m,56,Eva Kok,Hendrik Kok,Maria Bos
    death,Deaths,9,1870-02-01,Eva Kok,f,68,late Jan Smit,,

- Right: Hendrik Kok is named as the wife's father at the death of Jan Smit. Page 2 records Jan's death, and Eva outlives him by 14 years. The sheet is accepted, and these cited histories are what SPEC.md asks the page to produce.
- Seen: "1 June 1856: Named as the father at the death of Eva Kok. Source: Deaths, p. 2", in the export and on his page. Maria Bos's export says the same of her. There's no caution, and neither history mentions Jan. Once the two Evas are linked, Hendrik's also says "Child: Eva Kok (born 1799–1804, died 1870)", so it gives her two deaths.

**2. Books within the limit can crash the tab, and then crash it on every visit.** Answer one pair of the sample. Then add 2,000 of these rows to the open books, each on its own page, with twenty in each year from 1800 to 1899, and go to Queue:

    kind,book,page,date,name,sex,age,father,mother,spouse,spouse_father,spouse_mother
    marriage,M,1,1800-05-01,Jan Smit,m,25,Jan Smit,Anna Bos,Anna Bos,Jan Smit,Anna Bos

- Right: a queue, or a refusal before anything is saved. README.md says that the limit is 3,000 entries "however many pairs they make", and gives a minute and a half for one name of each sex.
- Seen: the rows are added and saved in 2 seconds, with no warning. Queue then freezes for 158 seconds, and the tab crashes. In a new tab, the page's own address crashes after 127 seconds, and People after 174. Typing /books still works and gives a backup, but that holds the new rows too, and adding them can't be undone.
- With one name of each sex, 3,000 births, marriages and deaths of generated families crashed the tab as they loaded. 3,000 births of Jan Smit to Piet Smit and Anna Bos loaded and took an answer, and then crashed it on Ruled out.
- A real book is unlikely to have so few names. With two given names of each sex and two surnames, 3,000 entries loaded in 7 seconds. The timings are single runs.

**3. "Replace your work?" can say that no answers will be lost, and then lose some.** Load the books of the ticket's case 1. In one tab choose *Invent books*, then *A hamlet*, and leave the question open. In another tab press F. Go back to the first, and choose *Replace*.

- Right: the question counts the three answers, or is asked again. README.md says that a tab doesn't change work that it hasn't shown, and the count is what she decides by.
- Seen: it still says "Its 2 entries and 0 answers will be gone". *Replace* then discards the three answers, and the other tab gives no notice.

**4. A withdrawn entry can be corrected.** Open *Correct* on an entry of a pair, and withdraw that entry in another tab. In the first tab, change the date, give a reason and save.

- Right: a refusal. README.md says that you have to put an entry back before you correct it.
- Seen: the dialog marks the entry "Withdrawn", but saves the correction, which is in force once the entry is put back. Nothing is lost.

### For the owner to decide

README.md allows each of these. I saw each happen, and each could hurt a clerk.

- **A plain match can go unasked, and unmentioned.** Jan Smit is born on 1800-03-01 to Piet Smit and Anna Bos. Jan Smit dies eight days later, with no age given, son of Piet Smit and Anna Smit, which is her married name. The page says "The queue is clear", and the export has him dying in "1800–1910", with no caution.
- **A second twin can't be added from another sheet.** Load the death of a stillborn "N.N.", and later paste the twin's equal row by itself. The page finds "0 that the open books don't have". It takes the twin only from a sheet that has both rows.
- **An age beside "late" is printed as if it counted.** "late Piet Smit", aged 30, is the father at a birth in 1850. He can be linked to a Piet Smit who was born in 1775. His export then says "Born: 1775" and "Stated age 30", and doesn't say that the age wasn't used.
- **A row that's mended in the sheet is added beside the old one.** Give a loaded row a note, and paste it again. The page counts it as new, and doesn't say that it has the book, page, date and name of a loaded entry.

### What else I tried, and found sound

- Withdrawing a doubled row: undoing a press's answers from the dialog, the entry's old addresses, adding its sheet again, and putting it back. Opening other books while that dialog is open, or while a tab is frozen.
- About 7,500 random keys and clicks in two tabs, over 64 small books with few names and vague dates, with corrections and withdrawals among them. Nothing panicked, no answer that the page offered was then refused as impossible, and no export cited a withdrawn entry.
- 600 invented hamlets, 600 villages and 150 towns, through a test that I didn't commit. The rules accept what really happened in each.
- 3,000 entries with 4,300 to 7,000 links, with full dates and with bare years. Restoring, answering, undoing, each list, the export and pasting the sheet again all took under 3 seconds.
- Sheets with a column named twice, a cell too many, huge numbers, a line break in a cell, or commas in pasted cells.
- Enter held on *Undo*, on Answers and in the margin. The queue's keys with Ctrl, and S with Alt, Meta, Shift or Caps Lock. Long names at a phone's size, upright and on its side.

I didn't try another browser, a real phone, paper, or the correction that takes 6 seconds to refuse.
