# One Life, Several Records

A web page for a clerk who's indexing old registry books, in which the same few names recur for generations. It shows two entries at a time and asks whether a name in each is the same person. Each link tightens the possible birth years, brings up the relatives, and rules out pairs that no longer fit. It has no server, and keeps the work in the browser.

It's written in Stet, whose pages are experimental. It has only been tried in Chromium.

    stet run --watch    # serves it at http://127.0.0.1:8080, and needs Node 22.15 or later
    stet test
    stet prove
    stet release        # writes the site to site/dist. Have the host send index.html for any path.

## Using it

- **Queue** opens on a sample village. Answer *Same person* (S), *Different* (D) or *Unsure* (U), and undo with Z. The likeliest pair comes first. A likeness is only a guide, so read the notes too.
- **People** has a life history for each person, citing book and page, to print or export as text. From there you can compare them with anyone, such as someone with a nickname or a married name.
- **Ruled out** says why each pair can't be, and **Answers** can undo any answer, however old. If the books are invented, it can also mark your answers.
- **Books** loads up to 3,000 entries from a CSV file or pasted cells, invents a hamlet, a village or a town, and makes a backup. [The sample](site/src/books/westerveen.csv) shows the columns.

## What counts as possible

The brief leaves the limits open, so these are the page's own.

- A stated age may be out by two years, by one if it's under 20, and not at all under 5. An age beside "late" isn't used.
- Nobody lives over 110 years or marries under 12. A parent is at least 13, a mother at most 55 and a father at most 80. These are counted in calendar years.
- A mother is alive at a birth, and a father ten months before it. Any other relative may already be dead unless their age is stated, and has died if they're called "late".
- A mother's children are born within a month of each other, or at least six months apart.
- Two names in one entry are two people, and nobody is both male and female.
- A date with no day or month gets the benefit of the doubt.

Someone whose entries name two different fathers or mothers isn't refused, since a book may name a step-parent. It counts against the pair, and the life history carries a caution.

An entry can't be corrected or removed once it's loaded. To mend a slip, load the mended sheet as new books, which starts the answers again.

## What's proved

These hold for any entries and any answers, including those read from a backup. Most are stated in [promises.stet](site/src/rules/promises.stet), and the rest in [registry.stet](site/src/rules/registry.stet).

- Nobody has two births or two deaths.
- Nobody's wedding is certainly later than their death entry.
- Nobody is their own ancestor, through any number of generations.
- Two names that were judged different are never one person, whatever else is linked. Two that were linked always are.
- Giving an answer and undoing it leaves everything as it was. An older answer can always be undone too, and the ranges are then those that the other answers alone would give.
- More answers never widen a range.
- No answer or undo changes an entry, and adding entries leaves the earlier ones as they were.
- A range of birth or death years leaves out no year that's possible, and both of its ends are possible. The registry refuses an answer only if it can't be true.

"Possible" in that last line is defined in [possible.stet](site/src/rules/possible.stet). It takes two things from the code, which are only tested: the years that one entry's ages and dates allow, and which two entries clash outright. The proofs cover calls that return, and don't show that they do.

## What's only tested

- Reading a sheet, putting dates in order, and that every name in an entry is listed.
- Which names are alike, which pairs are asked about, and their order. A clerk who's never wrong finds everyone in the sample and in four invented hamlets, but real books may hold matches that the queue doesn't offer.
- The "ruled out" list, its reasons and the disabled buttons. They come from a quicker check, which is compared with the proved one on generated books. Every answer still goes through the proved one.
- All that's drawn, exported and saved, and that the page asks before it replaces your work.

Printing isn't tested. By hand, an answer took about 40 ms with 430 entries, and 150 ms with 1,900.

## The code

It's in site/src. rules/ has the proved registry, matching/ makes the queue, words/ writes sentences and histories, and books/ reads or invents entries. desk.stet and asking.stet hold the state, and screens/ and parts/ draw it.

The page uses Stet's look, data_table, dialog, menus, combobox, shortcuts, toasts, tooltips, uploads and icons. It leaves out these:

- data_table for the side-by-side comparison, which is a few facts about two people, with nothing to sort or search.
- diff_view, since entries are compared by their facts and not by their wording.
- tree_view, since a family isn't a tree: cousins marry, and someone has several fathers until those are linked.
- extra/undo, which only takes back the latest change.
