// Quotation marks don't run one row into the next.
import test_tabs { css }
import ./steps { export_of_all, with_books, with_sheet }

with test_tabs

const header = "kind|book|page|date|place|name|note\n"

// Three births, with this place, name and note for each of the last two.
fn births(second: Str, third: Str, separator: Str = "\t") -> Text {
  rows = """
    {header}birth|Births|1|1800-03-01|Westerveen|Jan Smit|twin
    birth|Births|1|1800-04-02|{second}
    birth|Births|2|1800-05-03|{third}
    """
  rows.replace("|", separator)
}

fn refusal_of(rows: Str) -> List<Text> {
  tab = with_sheet(rows)
  expect tab.is_disabled("Open as new books") and tab.is_disabled("Add to the open books")
  tab.texts(css(".verdict li"))
}

test "a sheet with ditto marks is refused at the first" {
  rows = each(
    births(`"|Eva Kok|`, `"|Kees Visser|`),
    births(`"|Eva Kok|`, `"|Kees Visser|`, separator: ","),
    births(`Veen|Eva Kok|"`, `Veen|Kees Visser|"`),
  )
  expect refusal_of(rows)
    == [`Line 3: A cell has only a ditto mark ("). Write out the words that it stands for.`]
}

test "other quotation marks that would join pasted cells are refused where they open" {
  expect refusal_of(births(`Veen|" Kok|`, `Veen|Kees "|`)) == [
    "Line 3: A quotation mark opens here and would join several cells. Remove it, or write out the words that it stands for.",
  ]
}

test "a pasted note keeps its two lines, or its quotation marks" {
  rows = "{header}birth|B|1|1800||Jan|\"one\ntwo\"\nbirth|B|2|1801||Eva|called \"Evie\""
  text = export_of_all(with_books(rows.replace("|", "\t")))
  expect text.contains("Note in the entry: one\ntwo\n  Source: B, p. 1")
  expect text.contains("Note in the entry: called \"Evie\"\n  Source: B, p. 2")
}
