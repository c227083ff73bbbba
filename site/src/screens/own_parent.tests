// Nobody marries, or has a child with, their own parent.
import test_tabs { css }
import ./steps { link, refusal, with_books, with_older_work }

with test_tabs

// The Jans are mentions 0, 2 and 4, and the Annas are 1 and 3.
const son_and_groom = """
  kind,book,page,date,name,sex,age,mother,spouse
  birth,B,1,1820-03-01,Jan Smit,m,,Anna Bos,
  marriage,M,2,1845-05-01,Jan Smit,m,25,,Anna Bos
  death,D,3,1880-06-01,Jan Smit,m,60,,
  """

const married = "Ruled out. Paired with their own parent. Jan Smit and Anna Bos would be married (M, p. 2), though one is the other's parent (B, p. 1)."

test "a man can't be his mother's husband, whichever of them is linked first" {
  (first, second) = each(((0, 2), (1, 3)), ((1, 3), (0, 2)))
  tab = with_books(son_and_groom)
  link(tab, first.0, first.1)
  expect refusal(tab, second.0, second.1) == married
}

test "that's also refused if the link joins neither of the couple's names directly" {
  tab = with_books(son_and_groom)
  link(tab, 1, 3)
  link(tab, 2, 4)
  expect refusal(tab, 0, 4) == married
  tab.visit("/ruled-out")
  expect tab.texts(css("tbody td:nth-child(2)")) == ["Paired with their own parent"]
}

test "a man can't have a child with his mother, though his father can" {
  tab = with_books("""
    kind,book,page,date,name,sex,father,mother
    birth,B,1,1800-03-01,Jan Smit,m,Jan Smit,Anna Bos
    birth,B,2,1820-06-01,Kees Smit,m,Jan Smit,Anna Bos
    """)
  link(tab, 2, 5)
  expect refusal(tab, 0, 4)
    == "Ruled out. Paired with their own parent. Jan Smit and Anna Bos would have a child together (B, p. 2), though one is the other's parent (B, p. 1)."
  tab.visit("/")
  expect tab.texts(css(".why span"))
    == ["Strong likeness", "Suggested by your links. Both had a child with the same Anna Bos."]
  link(tab, 1, 4)
  expect tab.texts(css(".progress dd"))[1] == "2"
}

test "saved work in which a man married his mother opens without the later link" {
  tab = with_older_work(son_and_groom, [(0, 2), (1, 3), (2, 4)])
  tab.visit("/")
  expect tab.texts(css(".withdrawn a")) == ["Anna Bos"]
  expect tab.texts(css(".progress dd"))[1] == "2"
}
