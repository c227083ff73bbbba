# Reviews

## 9 January 2027, at 19f3561

Three bugs, all seen in the built page in Chromium, and all in code that isn't proved.

### Bugs

**1. Two ditto marks in pasted cells lose an entry, and give its neighbor's date and page to someone else.** Paste this into *Load transcriptions*, with a tab for each `|`, and open it as new books:

    kind|book|page|date|place|name
    birth|Births|1|1800-03-01|Westerveen|Jan Smit
    birth|Births|1|1800-04-02|"|Eva Kok
    birth|Births|2|1800-05-03|"|Kees Visser

- Right: three entries, or a refusal that names the line. A ditto mark is ordinary in a transcribed register, a spreadsheet doesn't escape it, and SPEC.md says that transcriptions are never altered.
- Seen: "Read 2 entries", with no warning. Eva Kok isn't among the people. Kees Visser's export has him born on 2 April 1800, citing "Births, p. 1", in a place that reads "Eva Kok birth Births 2 1800-05-03". His row says 3 May, on page 2. With the marks in a last column, `note`, the later of the two rows vanishes into the earlier one's note.

**2. Different surnames are said to agree, and F links those people.** Load this, and press F on the two Jans:

    kind,book,page,date,name,sex,age,father,mother
    birth,Births,1,1800-03-01,Jan Smit,m,,"de Boer, Piet","van Dijk, Anna"
    death,Deaths,2,1856-06-01,Jan Smit,m,56,"de Vries, Piet","van Dam, Anna"

- Right: "Names differ" for both parents, and F disabled. De Boer isn't de Vries, and the ticket lets F link only relatives whose names agree. Nothing tells the clerk to write names another way.
- Seen: "Names agree" twice, and "Strong likeness". The page offers both parents by name, and F leaves three people. De Vries and van Dam are gone from People.
- A suffix does the same: `Piet Smit Sr.` agrees with `Piet Bos Sr.`, and `Anna Bos (?)` with `Anna Kok (?)`, and F links them. Yet `Piet Smit Sr.` and `Piet Smit` get "Names differ".

**3. *Export all life histories* freezes the page for minutes while many pairs are waiting.** Load 1,000 births of Jan Smit (m) to Piet Smit and Anna Bos, each on its own page, with ten in each bare year from 1800 to 1899. Export from People.

- Right: seconds. The file is 0.7 MB, and the same books load in 6 seconds and take an answer in under 4.
- Seen: 295 seconds, in which the page doesn't respond.
- It also happens with books that are more like real ones. These had 3,000 births, marriages and deaths of generated families, and hardly any answers. The timings are single runs.

| Given names of each sex | Surnames | Pairs waiting | An answer | The export |
|-|-|-|-|-|
| 8 | 15 | 46,000 | 0.4 s | 13 s |
| 4 | 4 | 102,000 | 0.6 s | 34 s |
| 3 | 3 | 215,000 | 2 s | 227 s |
| 2 | 2 | 871,000 | 4 s | stopped after 8 minutes |

### For the owner to decide

README.md or an earlier closing note allows each of these. I saw each happen, and each could hurt a clerk.

- **The comparison can show "Anna Bos", "Anna Bos" and "Names differ".** Link a mother who's written as Anna Smit in 1800, and as Anna Bos in 1825 and 1835. Compare her son's 1825 entry with an 1856 one that also names Anna Bos. She's shown by her usual spelling and judged by her first, so F leaves her out. Should any linked spelling count?
- **Only "unknown", "N.N." and "NN" count as blank.** Two fathers written `?` and two mothers written `N. N.` get "Names agree", make a "Strong likeness" and are linked by F.
- **Some impossible lives are accepted.** Births to one mother on 20 August 1819, in "February 1820" and on 5 August 1820 pass, though no day suits all three. If a marriage leaves the sex blank, both of the couple can be linked to men. One man can marry two women on the same day, which README.md doesn't mention.
- **Some unlikely lives are accepted.** A man can have two mothers, and his export carries a caution. A brother and sister can be linked as a couple.
- **Answers can be lost.** When storage is full the page says so, and a backup still has everything, but a reload lost the five answers given since. When a script answered in two tabs at the same instant, one answer was lost every time, with no notice.

### What else I tried, and found sound

- The proved rules, against a separate model written from "What counts as possible". Over 1,656 pairs in 81 random books, with vague dates and presses of S, F, D and Z, the page agreed on every refusal, every range and how many relatives F would link.
- F held down, in a dialog and in two tabs, Enter held on a button, and a double click on *Undo last answer*.
- Correcting a linked entry, replacing the work, restoring its backup, and undoing a press from another tab. A backup that's cut short, one from an older edition, and restoring over unreadable work.
- Sheets with a byte order mark, semicolons, a cut row or a second header. Cyrillic names, a no-break space in a name, markup in a reason, and addresses that name nobody.
- Every screen with 3,000 entries, the queue at a phone's size, and a life history in its print style.

I didn't try another browser, a real phone, withdrawing an entry, or README.md's cases of five million pairs and of the correction that takes 6 seconds to refuse.
