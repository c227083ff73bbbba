# One Life, Several Records

This is a web page for a clerk who's indexing old books of births, marriages and deaths, in which the same few names recur for generations. It shows you two entries at a time, and asks whether a name in each is the same person. Each link that you make tightens the possible birth years, brings up the relatives, and rules out pairs that no longer fit. In the end you have a life history for each person, citing book and page.

The page has no server, and keeps your work in the browser. It's written in Stet, whose pages are experimental, and has only been tried in Chromium.

## From a sheet to a life history

1. Run `stet run --watch`, which needs Node 22.15 or later, and open http://127.0.0.1:8080. The page starts with a sample village.
2. Go to **Books**, choose *Load transcriptions*, paste this sheet, and choose *Open as new books*.

   ```
   kind,book,page,date,name,sex,age,father,mother,spouse
   birth,Births I,14,1800-03-01,Jan Smit,m,,Piet Smit,Anna Bos,
   marriage,Marriages I,3,1825-05-01,Jan Smit,m,25,Piet Smit,Anna Bos,Eva Kok
   death,Deaths II,27,1856-06-01,Johannes Smit,m,56,late Piet Smit,late Anna Bos,Eva Kok
   ```

3. **Queue** shows the marriage beside the death, and asks "Is this the same Jan Smit?" Press **F** to link him along with his parents and his wife.
4. It then shows the birth beside the marriage. Press **F** again, and the queue is clear.
5. Go to **People**, choose Jan Smit, and choose *Export life history*. You get this file:

   ```
   Jan Smit
   ========
   Born: 1800
   Died: 1856
   Father: Piet Smit (born 1720–1787, died 1799–1856)
   Mother: Anna Bos (born 1745–1787, died 1800–1856)
   Spouse: Eva Kok (born 1715–1813, died 1825–1923)

   1 March 1800: Born.
     Source: Births I, p. 14

   1 May 1825: Married Eva Kok. Stated age 25.
     Source: Marriages I, p. 3

   1 June 1856: Died. Stated age 56. Written as “Johannes Smit”.
     Source: Deaths II, p. 27
   ```

The queue's keys are **S** for *Same person*, **F** for *Same, with family*, **D** for *Different*, **U** for *Unsure* and **Z** to undo. The likeliest pair comes first, but a likeness is only a guide, so read the entries' notes too.

From a life history you can also print, or compare that person with anyone, such as someone with a nickname or a married name. Type a whole name to see all who have it. **Ruled out** says why each pair can't be. **Answers** lists your answers, and can mark them if the books are invented. **Books** can invent a hamlet, a village or a town, and makes and restores backups.

## The rules

### Loading a sheet

- The books hold up to 3,000 entries, from a CSV file or from cells pasted out of a spreadsheet. [The sample](site/src/books/westerveen.csv) shows the columns. What you've typed is kept until it's loaded, a file takes its place or the tab is closed.
- Each pasted row, with tabs, becomes one entry that says what its cells do, or the sheet is refused. A pasted cell never holds a tab, so quotation marks that would join pasted cells are refused at the line where they open.
- A ditto mark (") that's a whole cell is refused, whatever the separator. The page names the first such line, and asks for the words.
- A quoted cell may hold commas, line breaks and quotation marks. One that begins or ends with a separator or a line break is only taken for a ditto mark if its row doesn't fit the header, or could be hiding another row.
- When you add a sheet again, each loaded entry, withdrawn or not, accounts for at most one row. That's a row that equals its transcription or, failing that, one that equals it as corrected.

### What counts as possible

The page refuses a link that would break one of these rules, apart from the cases under "Limits". The brief leaves the numbers open, so they're the page's own.

- Nobody has two births or two deaths, is their own ancestor, or is both male and female. If an entry gives its subject's sex, the spouse is of the other.
- Two names in one entry are two people, and so are two that you've judged different, whatever else is linked.
- No entry names someone and their own parent as a couple, or as the two parents of a child, whichever entry names that parent.
- A stated age may be out by two years, by one if it's under 20, and not at all under 5. It changes on the birthday. An age beside "late" isn't used.
- Nobody lives over 110 years, or marries under 12 or after dying, so each of a couple lives until both are 12. A parent is at least 13, a mother at most 55 and a father at most 80. These ages are counted in calendar years.
- A mother is alive at a birth, and a father ten months before it, whichever entry names them as the parent. Any other relative may already be dead unless their age is stated, and has died if they're called "late".
- A mother's children are born within a month of each other, or at least six months apart, whichever entries name her.
- An entry names nobody who's yet to be born, or was born over 330 years before it.
- Each entry happened on one day within its written date, which is the day of the birth or death that it records. That day has to suit everyone in the entry, and it narrows their ranges. The page works in days, with 31 to every month, but shows ranges in years and dates as written.

### Names

- Names are always shown as written, but are judged alike by how they read. Question marks, round and square brackets (but not the words in them), and "Sr." and "Jr." are ignored, in any capitals, with or without the dot. What stands before the first comma goes last, so "Boer, Piet de" reads as "Piet de Boer", and any later comma only parts two words.
- Then the first and the last words have to sound alike. Some forms of a given name, such as Jan and Johannes, count as one.
- A name is unknown if it reads as "unknown", "N.N." or "NN", in any capitals, or has no letter of any alphabet. So "?", "[unknown]" and a lone "Sr." are unknown too.
- An unknown father, mother or spouse counts as a blank cell in other people's pairs, but is still a person whom the queue may ask about. Two who are linked only to each other are a relative in common. For anyone else, such as a stillborn child, the word counts as a name.
- **A pair is compared by linked names.** Two relatives agree if any real name of one, in any entry that's linked to them, is like any of the other's, so the order of loading and linking never matters. A child written "N.N." goes by that only until a link gives a real name. This decides the comparison, the likeness, whom F links, and whether the queue asks if two of someone's partners or children are one.
- **Any other pair is chosen by the names in its own two entries.** Only an unknown relative counts there by the real names that links have given them.

### Answering and undoing

- *Same person* links only the pair. *Same, with family* then also links the father, the mother, and the spouse or co-parent, in that order, if both entries on screen name them and their names agree. It goes no further, to children or to relatives' relatives.
- It leaves out relatives who are already one person, judged different or set aside as unsure, and any whose link couldn't stand with those before it. The page names the rest, and one press links the pair and just those, or changes nothing. If there are none, or the pair can't be linked, the button and F are disabled.
- Each of those links is an ordinary answer, and gives the same people, ranges and queue as it would by itself. The margin says who was linked or unlinked, and what that changed in all.
- Any one answer, however old, can be undone on Answers, or in a dialog that it's in the way of. Z takes back the last answer with all that still stands of its press, and brings back that pair, even if the pair's own link is already undone. Each press takes a Z of its own, even after a reload or in a restored backup.
- No key answers from inside a dialog, and a key that's held down answers only once.

### Correcting and withdrawing

A transcription is never altered. A correction or a withdrawal is kept beside it, and needs a reason. People, comparisons, ranges, refusals and the queue are then just what they'd be if the books had been loaded as corrected, without the withdrawn entries. Undo leaves both alone, and Books can list just those entries.

- You can **correct** an entry from Books, or from any pair, even one that's ruled out, and the pair stays before you. You can change the date, the subject's sex, and each name, its age and whether it's "late". An age or a sex may be filled in or blanked, but no name can be added or removed.
- An entry has one correction at most, which you can change or remove. It has to differ from the transcription, and pass every check that a sheet's row does.
- Making, changing or removing a correction is refused if your answers couldn't all stand afterwards. The page names the first that couldn't stand with those before it, offers to undo it, and keeps what you typed.
- For any other slip, such as a doubled row or a wrong page, **withdraw** the entry on Books and load a mended row. That's refused while any answer is about one of the entry's own names. The page lists those answers, and offers to undo each.
- A withdrawn entry's names are in no pair, answer, person, count of names, search for people or export, and everyone else keeps their address. It stays on Books with its reason, and counts towards the 3,000. You can always put it back, with any correction that it had, and *Correct* isn't offered until you do.

### Life histories

- An entry is always quoted as transcribed, with any changes and their reason beside it. A history goes by the corrected facts, and gives the changes and the reason with the citation, on screen, in print and in exports. Its "Written as" is the name in the transcription.
- A history goes by a real name if any link has given the person one.
- Two people are spouses only if a marriage or a death entry names them as a couple. If they're only named as a child's parents, a history says "Had a child with". Each is listed once, and both kinds count alike towards a likeness.
- A history names only the birth, marriage or death that the cited entry records. So a widow's father is "Named as the father of Eva Kok at the death of Jan Smit".

### Saved work

- Your entries, answers, corrections and withdrawals are saved in the browser and held in backups, and the page asks before it replaces them. A tab that has missed another's changes shows them before it changes the open books or their answers.
- Each sheet, backup and saved copy is checked against the rules as it's read. Blank names and rows that make no sense are only looked for in a sheet or a typed correction, and only a sheet is held to the 3,000.
- If the saved work can't be read, the page shows the sample and takes no answers until you agree to replace it. A backup then holds that work as it was saved.
- Work that was saved under looser rules still opens. Any link that's now refused is taken back, and listed until you dismiss it, except while one of its entries is withdrawn. An entry whose own ages are now refused is kept as written, and says that its ages aren't used, unless it's corrected.

## Limits

**Some work can be lost, or be too much.**

- Books within 3,000 entries can still make too many pairs. After 2,000 marriages with one name of each sex are added, Queue stops responding on every visit, though Books still gives a backup. With 3,000 entries, an answer takes about 0.2 seconds while 15,000 pairs are waiting, and a second with 215,000. A correction that missed by two days, among dates that were all bare years, has taken 6 seconds to refuse.
- When the browser's storage is full, closing the tab loses the answers that weren't saved.
- "Replace your work?" keeps its old count while another tab answers, and then discards those answers. An open *Correct* dialog still saves after another tab has withdrawn its entry. Two tabs that save within a few milliseconds can lose one change.

**Some rows load differently than you may mean.**

- Between commas, `" Kok` in one row and `Kees "` in the next make a proper quoted cell, and are read as one.
- A twin's equal row is only added from a sheet that has both, and a row that's mended in the sheet is added beside the old one.
- Adding a sheet again can add a spare row, if a doubled entry has two different corrections and a third entry is corrected to equal one of them.

**Some matches are missed or misjudged.**

- Real books may hold matches that the queue doesn't offer. A birth and a death aren't asked about if the mother has her married name in one and the death gives no age.
- "N. N.", with a space, counts as a name. Sr. agrees with Jr., and any other closing word is taken for the surname, so "Piet Smit senior" agrees with "Piet Bos senior" and not with "Piet Smit".
- A history gives an age beside "late" without saying that it wasn't used.

**Some unlikely lives are accepted.**

- A mother's births are only spaced two at a time, and that never narrows a range. So 20 August 1819, "February 1820" and 5 August 1820 pass, though no day in February suits both of the others.
- Someone can have two weddings on one day.
- Someone can have two fathers or two mothers, since a book may name a step-parent. That counts against the pair, the history carries a caution, and both are held to a natural parent's ages.
- Only a parent and child are refused as partners. A brother and sister are yours to judge, and so are a child's father and mother if no one entry names them together.
- The page doesn't guess a sex that an entry leaves blank, so both of that entry's couple can be linked to men.

## What's proved and what's only tested

The proofs hold for any entries, corrections, withdrawals and answers. They begin after a sheet or a backup has been read, and end before anything is saved, put into words or drawn. They don't cover the queue, or show that anything finishes. An entry counts as it's corrected, and every month has 31 days.

| Subject | What's proved | What's only tested |
|-|-|-|
| Possible lives | The accepted answers can all be true at once under every rule of "What counts as possible", though births are only spaced two at a time. Two names that were linked are always one person, and only links join names. | |
| Refusals | The final check on an answer, a press or a set of books refuses nothing that's possible, unless it's about a withdrawn entry or holds a correction that isn't allowed. | A quicker check comes first, which rules pairs out, gives the reasons and disables the buttons. So it isn't proved that the page lets you make every possible link. |
| Ranges | A range leaves out no possible year, and its first and last years are possible, apart from the spacing of births. More answers never widen it. | |
| Undoing | Giving an answer and undoing it restores the answers, who is who and every range. An older answer can always be undone, which leaves the ranges that the others alone would give. Undoing the last takes back all that stands of its press, and nothing else. | Restoring the queue and bringing back the pair are only tested. |
| Linking with family | A press gives all of its links, in order, or changes nothing. Who is who and every range are what the same links would give one at a time. | Choosing and showing the relatives, and the queue afterwards, are only tested. |
| Transcriptions | Every name in an entry is listed once, with the date, age, sex, spouse, co-parent and child that the entry gives it. No answer, undo, correction or withdrawal changes a transcription, and no answer or undo changes a correction or a withdrawal. | Reading a sheet is only tested, so it isn't proved that the entries say what your sheet did, or that every row became one. |
| Adding a sheet | The earlier entries stay as they were, and each answer is about the same two names. No transcription is doubled. A row is only left out for a loaded entry that reads like it, as transcribed or as corrected, and two equal rows need two such entries. | That a corrected entry accounts for its mended row, and then for no other, is only tested. |
| Corrections | A correction differs from its transcription, changes no kind, book, page, place or note, adds or removes no name, and has its ages used. Making, changing or removing one keeps every answer, and gives the ranges of the corrected entries. If the answers couldn't all stand, nothing changes, and the first in the way is found. | Reading what you type, allowing every such correction, and the refusals and queue afterwards are only tested. |
| Withdrawals | An entry can be withdrawn just if no answer is about its names, and otherwise all of those answers are found. It can always be put back. Neither step changes an answer, a correction or a range. Its names are in no answer and no person. | That they're in no pair, count, search or export is only tested. |
| People | Each person has the years that were worked out for them, and all of their own entries and nobody else's. Nobody is listed as their spouse unless one of those entries names the two as a couple. No entry in a life is earlier than one above it on every day that their dates could be, none comes before their birth, and after their death they don't marry, give birth or have an age. | Listing every spouse, parent, co-parent and child, and just where an entry with a vague date goes, are only tested. |
| Saved work | Older work that opens has lost no entry, correction or withdrawal, and each of its answers stands or is recorded as taken back. The compiler also checks that the function that replaces your work has just one caller. | Saving, asking first, the guards between tabs, keeping unreadable work and typed rows, and that older work always opens and loses no more links than it must, are only tested. |
| Names and the queue | | Which names are alike, how an unknown one counts, which pairs are asked about, their order, and the search for people are only tested. |
| Screens and exports | | All that's drawn or exported, and every key and button, is only tested. Printing isn't tested at all. |

Most of the claims are in [promises.stet](site/src/rules/promises.stet), and the rest are in [registry.stet](site/src/rules/registry.stet), [people.stet](site/src/matching/people.stet), [adding.stet](site/src/books/adding.stet) and [work.stet](site/src/books/work.stet). "Possible" is defined in [possible.stet](site/src/rules/possible.stet), and what an entry says of a name in [faithful.stet](site/src/rules/faithful.stet). Neither calls the code, so a change to a limit fails the proof until it's made there too.

Besides worked cases, the tests compare the page with plain models on random [sheets](site/src/books/quotes.tests), [names](site/src/matching/evidence.tests), [presses](site/src/matching/presses.tests), [corrections and withdrawals](site/src/rules/amendments.tests), and [sessions in three tabs](site/src/screens/sessions.tests). They compare [the quicker check](site/src/matching/obstacles.tests) with the proved one. A clerk who's never wrong has to find everyone in the sample and in four invented hamlets, and [a script](test/export_time.mjs) checks that exporting 3,000 entries takes about as long as loading them, or less.

## Working on the code

    stet test       # with --scripts, also times the built page in Chromium
    stet prove
    stet release    # writes the site to site/dist. Have the host send index.html for any path.

The code is in site/src. rules/ has the proved registry, matching/ makes the queue, words/ writes sentences and histories, and books/ reads or invents entries and reads corrections. desk.stet and asking.stet hold the state, and screens/ and parts/ draw it. The page's tests in screens/ are divided by subject, and share the steps in steps.tests. If you make a rule stricter, raise `current_edition` in [work.stet](site/src/books/work.stet).

The page uses Stet's look, data_table, dialog, menus, combobox, shortcuts, toasts, tooltips, uploads and icons. It leaves these parts out:

- The side-by-side comparison isn't a data_table, since it's a few facts about two people, with nothing to sort or search.
- diff_view isn't used, since entries are compared and corrected by their facts, and not by their wording.
- tree_view isn't used, since a family isn't a tree. Cousins marry, and someone has several fathers until those are linked.
- extra/undo isn't used, since it only takes back the latest change.
