# One Life, Several Records

A web page for a clerk who's indexing old registry books, in which the same few names recur for generations. It shows two entries at a time and asks whether a name in each is the same person. Each link tightens the possible birth years, brings up the relatives, and rules out pairs that no longer fit. It has no server, and keeps the work in the browser.

It's written in Stet, whose pages are experimental. It has only been tried in Chromium.

    stet run --watch    # serves it at http://127.0.0.1:8080, and needs Node 22.15 or later
    stet test           # with --scripts, also times the built page in Chromium
    stet prove
    stet release        # writes the site to site/dist. Have the host send index.html for any path.

## Using it

- **Queue** opens on a sample village. Answer *Same person* (S), *Same, with family* (F), *Different* (D) or *Unsure* (U), and undo with Z. The likeliest pair comes first. A likeness is only a guide, so read the notes too.
- **People** has a life history for each person, citing book and page, to print or export as text. From there you can compare them with anyone, such as someone with a nickname or a married name. Type a whole name to see all who have it.
- **Ruled out** says why each pair can't be, and **Answers** can undo any answer, however old. If the books are invented, it can also mark your answers.
- **Books** loads up to 3,000 entries from a CSV file or pasted cells, invents a hamlet, a village or a town, corrects or withdraws an entry, and makes a backup. [The sample](site/src/books/westerveen.csv) shows the columns. What's typed there is kept until it's loaded, a file takes its place or the tab is closed.

## Quotation marks in a sheet

Each row that's pasted from a spreadsheet, with tabs, becomes one entry that says what its cells do, or the sheet is refused.

- A sheet in which a bare quotation mark (") is a whole cell is refused, whatever the separator. The page names the first such line, and asks for the words that the ditto mark stands for.
- A pasted cell never holds a tab. So any other quotation marks that would join pasted cells are refused too, at the line where they open.
- Otherwise a quoted cell may hold commas, line breaks and quotation marks. One that begins or ends with a separator or a line break is only taken for a ditto mark if its row doesn't fit the header, or could be hiding another row.
- Between commas, marks such as `" Kok` in one row and `Kees "` in the next make a proper quoted cell, and are still read as one.

## Linking with family

*Same person* links only the pair. *Same, with family* links the pair, and then the relatives whom both entries on screen name for them: the father, the mother, and the spouse or co-parent, in that order. It goes no further, to children or to relatives' relatives.

- The comparison has to find that those two relatives' names agree. So it goes by any correction, and by every real name that links have given them.
- Relatives who are already one person, judged different or set aside as unsure are left alone. So are any whose link couldn't stand with the pair's and those before it. The others are still linked.
- The page names the relatives whom it will link. One press links the pair and just those, or changes nothing. With none to link, or where *Same person* can't be given, the button is disabled and F does nothing.
- Each link is an ordinary answer about the names in those two entries, and people, ranges and the queue are what the same links would give one at a time. Each can be undone by itself, on Answers or in a dialog.
- Z and *Undo last answer* take back all that still stands of one press, and bring back its pair, even if that pair's own link is already undone. A second press on the same pair takes a Z of its own. That holds after a reload, and in a restored backup.
- The margin says who was linked, or unlinked, and what all the links together changed.
- F is guarded as S is: in dialogs, when held down, and between tabs.

## Correcting and withdrawing

A transcription is never altered. A correction or a withdrawal is kept beside it, with the clerk's reason. People, ranges, refusals and the queue are just what the same answers would give if the books had been loaded as corrected, without the withdrawn entries.

- **Correct** an entry from Books, or from either entry of a pair, even one that's ruled out. The pair stays before you. You can change the date, the subject's sex, and each name, its age and whether it's "late". An age or a sex may be filled in or blanked, but no name can be added or removed.
- A correction needs a reason. It has to differ from the transcription, and pass every check that a sheet's row does. An entry has one at most, which you can change or remove. An older entry whose ages weren't used has them used while it's corrected.
- An entry is always quoted as transcribed, with the changes and the reason beside it. A life history goes by the corrected facts, and gives every change and the reason with the citation, on screen, in print and in exports. Its "Written as" is the name in the transcription.
- Answers come first. Making, changing or removing a correction is refused if they couldn't all stand afterwards. The page names the first, in the order given, that couldn't stand with those before it. It offers to undo that one, and keeps what you typed for you to save again.
- Corrections aren't answers. Undo leaves them alone, and any answer can still be undone.
- **Withdraw** an entry from Books for any other slip, such as a doubled row or a wrong page, and load a mended row. That needs a reason, and is refused while any answer is about one of the entry's own names. The page lists those answers, and offers to undo each.
- A withdrawn entry's names are in no pair, person, count of names, search for people or export, and can't be answered about. It stays on Books, marked with its reason, and counts towards the 3,000. You can always put it back, with any correction that it had, and have to before you correct it. Everyone else keeps their address.
- Books can list just the corrected and withdrawn entries.
- When a sheet is added again, each loaded entry, withdrawn or not, accounts for one row: one that equals its transcription or, failing that, one that equals it as corrected.
- Corrections and withdrawals are your work, as answers are. They're saved, held in backups, guarded between tabs, and not replaced without asking.

## Names

Names are always shown as written. Wherever two are judged alike, in choosing pairs too, they're read by one rule:

- Question marks, round and square brackets (but not the words in them), and the words "Sr." and "Jr." are ignored, in any capitals, with or without the dot.
- What stands before the first comma goes last, so "Boer, Piet de" reads as "Piet de Boer". Any later comma only parts two words.
- Then the first and the last words have to sound alike. Some forms of a given name, such as Jan and Johannes, count as one.

No rule can read every name. Any other closing word is taken for the surname, so "Piet Smit senior" agrees with "Piet Bos senior" and not with "Piet Smit". And Sr. agrees with Jr.

## Relatives

- Two people are spouses only if a marriage or a death entry names them as a couple. If they're only named as the two parents of a child, life histories and exports say "Had a child with". Each is listed once, under one of the two, and both kinds count alike towards a pair's likeness.
- Two relatives' names agree if any real name of one, in any entry that's linked to them, agrees with any of the other's, going by corrections. So the order in which their entries were loaded or linked never matters. That holds for the comparison, the likeness and F, and for asking whether two of someone's partners or children are one. Other pairs are still chosen by the names in their own two entries.
- Where a history names a birth, marriage or death, it's the one that the cited entry records. So a widow's father is "Named as the father of Eva Kok at the death of Jan Smit".
- A father, mother or spouse whose whole name is "unknown", "N.N." or "NN", in any capitals, counts as a blank cell in choosing, ordering and comparing other people's pairs. So does one whose name has no letter of any alphabet, such as "?". Both go by the name as it's read above, so "[unknown]" and a lone "Sr." count too. The word is still shown as written. For anyone else, such as a stillborn child, it counts as a name. As someone's child, they go by it only until a link gives them a real one.
- An unknown relative is still a person, whom the queue may ask about. Once linked, they count by any real name that they have, and their history goes by it. Two who are linked only to each other count as a relative in common.

## What counts as possible

The brief leaves the limits open, so these are the page's own.

- A stated age may be out by two years, by one if it's under 20, and not at all under 5. It changes on the birthday. An age beside "late" isn't used.
- Nobody lives over 110 years or marries under 12, so each of a couple lives until both are 12. A parent is at least 13, a mother at most 55 and a father at most 80. These are counted in calendar years.
- A mother is alive at a birth, and a father ten months before it, whichever entry names them as the parent. Any other relative may already be dead unless their age is stated, and has died if they're called "late".
- A mother's children are born within a month of each other, or at least six months apart, whichever entries name her.
- Two names in one entry are two people, and nobody is both male and female. If an entry gives its subject's sex, the spouse whom it names is of the other.
- No entry names as a couple, or as the two parents of a child, two people of whom one is the other's father or mother. Whichever link would bring that about is refused.
- An entry names nobody who's yet to be born, or was born over 330 years before it.
- Each entry happened on one day within its written date, and that day decides for all of its names who was alive, who was late and how old they were. In a birth entry it's the child's day of birth, and in a death entry the day of death. A link that leaves an entry no such day is refused, and the day narrows the ranges. Dates are still shown as written.

The registry works in days, with 31 to every month, and the page shows years.

## Limits

- A mother's births are spaced in pairs, and that never narrows a range. So 20 August 1819, "February 1820" and 5 August 1820 pass, though no day in February suits both of the others.
- Someone whose entries name two different fathers or mothers isn't refused, since a book may name a step-parent. It counts against the pair, and the life history carries a caution. Both are held to a natural parent's ages.
- Only a parent and child are refused as partners. Other kin, such as a brother and sister, are the clerk's to judge. So are a child's father and mother if no one entry names them together.
- The page doesn't guess a sex that an entry leaves blank, so both of that entry's couple can be linked to men.
- The limit is 3,000 entries, however many pairs they make. With only one name of each sex they make five million, and loading them and giving one answer has taken a minute and a half.

## Saved work

If the saved work can't be read, the page shows the sample and takes no answers until you agree to replace it. A backup then holds that work as it was saved. A tab that has missed another's changes shows them before it makes any of its own.

Work that was saved under looser rules still opens. Any link that they now refuse is taken back, and listed until the clerk dismisses it, except while one of its entries is withdrawn. An entry whose own ages they now refuse is kept as it was written, and says that its ages aren't used. If you make a rule stricter, raise `current_edition` in [work.stet](site/src/books/work.stet).

## What's proved

These hold for any entries, corrections, withdrawals and answers, once they've been read from a sheet or a backup. An entry counts as it's corrected. "Certainly" means on every day that a vague date, such as "1850", could be.

**Lives**

- Nobody has two births or two deaths, or is both male and female.
- Nobody is their own ancestor, through any number of generations.
- No entry names someone and their own parent as a couple, or as the two parents of a child, whichever entry names that parent.
- Each entry has one day within its date that suits everyone in it: who was born or died on it, who married, who was late, and each age that's used, within its allowance.
- Nobody certainly dies before their own wedding, or before someone whom that wedding calls late.
- Each of a couple lives until the year in which the younger turns 12.
- Nobody is certainly born after their mother's death, or over ten months after their father's.
- No two of a mother's children are certainly born over a month and under six months apart.
- A stated age under 5, if it's used, fits the child's birth entry to the day.
- The accepted answers can all be true at once, under every rule in "What counts as possible" but the spacing of births. That's only kept for two children at a time.
- A range leaves out no year that's possible. Its first and last years are possible too, apart from the spacing of births.

**Answers**

- Two names that were judged different are never one person, whatever else is linked. Two that were linked always are, and only links join names.
- More answers never widen a range.
- Giving an answer and undoing it restores the answers, who is who and every range. An older answer can always be undone too, and the ranges are then those that the other answers alone would give.
- *Same, with family* gives all of its links, in order, or changes nothing. Who is who and every range are what the same links would give one at a time. Choosing the relatives is only tested.
- Undoing the last answer takes back all that stands of its press, and nothing else. Bringing back the pair is only tested.
- The final check on an answer, a press or a set of books refuses nothing that's possible, unless it's about a withdrawn entry or holds a correction that isn't allowed. The page can still rule a pair out before that check, as "Where the proofs stop" says.

**Transcriptions, corrections and withdrawals**

- Every name in an entry is listed once, with the date, age, sex, spouse, co-parent and child that the entry gives it.
- No answer, undo, correction or withdrawal changes a transcription, and no answer or undo changes a correction or a withdrawal.
- Adding entries leaves the earlier ones as they were, and each answer about the same two names.
- A correction differs from its transcription, and changes no kind, book, page, place or note. It adds or removes no name, and its ages are used. That every such correction is allowed is only tested.
- Making, changing or removing a correction keeps every answer, about the same two names, and the ranges are then those of the corrected entries. If the answers couldn't all stand, nothing changes, and the first that's in the way is found.
- An entry can be withdrawn if no answer is about its names. Otherwise it's refused, and all of those answers are found. It can always be put back. Neither step changes an answer, a correction or a range.
- A withdrawn entry's names are in no answer and no person. That they're in no pair, count, search or export is only tested.
- Adding a sheet again doubles no transcription. A row is only left out for a loaded entry that reads like it, as transcribed or as corrected, and two equal rows need two such entries. That a corrected entry accounts for its mended row, and then for no other, is only tested.
- Older work that opens has lost no entry, correction or withdrawal. Each of its answers either stands or is recorded as taken back. That no more are taken back than have to be is only tested.

**People**

- Each person has the years that were worked out for them, and all of their own entries and nobody else's.
- Nobody is listed as a person's spouse unless one of that person's entries names the two as a couple. That every spouse is listed, and who is listed as a parent, co-parent or child, are only tested.
- A person's entries are in order: none is certainly earlier than one above it, nothing comes before their birth, and after their death they don't marry, give birth or have an age. Just where a vague entry goes is only tested.

Most of these are stated in [promises.stet](site/src/rules/promises.stet), and the rest in [registry.stet](site/src/rules/registry.stet), [people.stet](site/src/matching/people.stet), [sheet.stet](site/src/books/sheet.stet) and [work.stet](site/src/books/work.stet). "Possible" is defined in [possible.stet](site/src/rules/possible.stet), and what an entry says of a name in [faithful.stet](site/src/rules/faithful.stet). Neither calls the code, so a change to a limit fails the proof until it's made there too.

### Where the proofs stop

- They begin after a sheet or a backup has been read. So it isn't proved that the entries say what your sheet did, or that every row became one.
- They end before anything is saved, put into words or drawn, and don't cover the queue. That an undo restores the queue, or that a press leaves the same queue as its links would, is only tested.
- A quicker check, which is only tested, rules pairs out and disables the buttons and keys. What it refuses never reaches the proved check. So it's proved that no answer breaks the rules under "Lives", but not that the page lets you make every link that's possible.
- The spacing of births refuses a link once two children's ranges leave it no room, but it never narrows a range. So a range may end in a year that only this rule forbids, and three vague births may pass in pairs though they couldn't all be spaced.
- Every month has 31 days in the proofs, so "February 1850" runs to the 31st.
- They don't show that anything finishes, or how long it takes.

Each sheet, backup and saved copy is checked against the rules as it's read. Blank names and rows that make no sense are only looked for in a sheet or a typed correction, and only a sheet is held to the limit of 3,000. The compiler checks that the function that replaces the clerk's work has just one caller. That this asks her first, and that nothing else overwrites her work, are only tested.

## What's only tested

- Reading a sheet, and what's typed as a correction. [Sheets of random cells](site/src/books/quotes.tests), with quotation marks among them, have to read back as those cells or be refused at the right line.
- That people, ranges, refusals and the queue are those of books loaded as corrected, without the withdrawn entries. [A clerk who acts at random](site/src/rules/amendments.tests) is compared with such books after each step, and every exported citation is checked for its changes and reason.
- Which relatives *Same, with family* links, and that they're those whom the page showed. [Another random clerk](site/src/matching/presses.tests) presses, answers and undoes, and is compared after each step with a model that gives one link at a time.
- That a quotation reads as transcribed, with its correction beside it, and that no key in a dialog answers a pair.
- That two relatives agree just if they share a real name. They're compared with [a model that only knows who is who](site/src/matching/evidence.tests), after random links and corrections.
- Which names are alike, how an unknown relative counts, which pairs are asked about, and their order. A clerk who's never wrong finds everyone in the sample and in four invented hamlets, but real books may hold matches that the queue doesn't offer.
- The "ruled out" list, its reasons and the disabled buttons. They come from a quicker check, which is compared with the proved one on generated books, some spread over a century, some crowded into two years and some among close kin. Every answer that it lets through still goes to the proved one.
- All that's drawn and exported. Over random answers and undos, the years, relatives, dates, books and pages in the comparison, the margin, the charts, the lives and the exports are compared with [a plain model](site/src/words/model.tests). [One such test](site/src/screens/sessions.tests) runs in the page, in three tabs.
- That a history names only the birth, marriage or death that its entry records, for every role in every kind of entry.
- Saving, that older work always opens and loses only the links that it has to, and that the page asks before it replaces your work.
- That a tab changes neither work that it hasn't shown nor work that it can't read, and that typed rows are kept. Two tabs that save within a few milliseconds can still lose one change.
- That *Export all life histories* takes about as long as loading the books, or less, however many pairs are waiting. [A script](test/export_time.mjs) times both in the built page, with 3,000 entries.
- That anyone can be found by their whole name, to compare.

Printing isn't tested. By hand, an answer took about 35 ms with 410 entries. With 1,650 it took 280 ms while 63,000 pairs were waiting, and 100 ms once most were linked. With 3,000 and 19,000 pairs it took 300 ms, or 370 ms if every date is a bare year. One that gives an unknown relative a name takes about twice that. F takes about as long as S, and so does the Z after it. With 3,000 entries and 6,800 answers, a correction is saved or refused in under 400 ms. One that missed by two days, among dates that were all bare years, took 6 seconds to refuse.

## The code

It's in site/src. rules/ has the proved registry, matching/ makes the queue, words/ writes sentences and histories, and books/ reads or invents entries and reads corrections. desk.stet and asking.stet hold the state, and screens/ and parts/ draw it.

The page uses Stet's look, data_table, dialog, menus, combobox, shortcuts, toasts, tooltips, uploads and icons. It leaves out these:

- data_table for the side-by-side comparison, which is a few facts about two people, with nothing to sort or search.
- diff_view, since entries are compared, and corrected, by their facts and not by their wording.
- tree_view, since a family isn't a tree: cousins marry, and someone has several fathers until those are linked.
- extra/undo, which only takes back the latest change.
