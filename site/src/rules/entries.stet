// An entry in a book of births, marriages or deaths, as it was transcribed.
import ./dates { Date }

pub table Kind | title: Str {
  birth        | "Birth"
  marriage     | "Marriage"
  death        | "Death"
}

pub type Sex = male | female

pub const longest_life = 110

pub type Age = Int where 0 <= it <= longest_life

// Someone whom an entry names. `is_late` means that it says they had died by then.
pub data Named { name: Text, age: Age? = none, is_late: Bool = false }

// The subject is the child, the deceased or the first of a couple, and `sex` is theirs.
// `are_ages_doubted` marks an entry from older work whose ages the rules have since come to refuse.
// They're still shown, but don't date anyone's birth.
pub data Entry {
  kind: Kind,
  book: Text,
  page: Text,
  date: Date,
  place: Text = "",
  subject: Named,
  sex: Sex? = none,
  father: Named? = none,
  mother: Named? = none,
  spouse: Named? = none,
  spouse_father: Named? = none,
  spouse_mother: Named? = none,
  note: Text = "",
  are_ages_doubted: Bool = false,
}

// The part that someone has in an entry.
pub type Role = subject | father | mother | spouse | spouse_father | spouse_mother

// Whose parent someone in this role is.
pub table Role.child(self) -> Role? {
  :father or :mother               => :subject
  :spouse_father or :spouse_mother => :spouse
  else                             => none
}

// Whom someone in this role married, or had the child with.
pub table Role.partner(self) -> Role {
  :subject       => :spouse
  :spouse        => :subject
  :father        => :mother
  :mother        => :father
  :spouse_father => :spouse_mother
  :spouse_mother => :spouse_father
}

pub fn Entry.named(self, role: Role) -> Named? {
  match role {
    :subject => @subject
    :father => @father
    :mother => @mother
    :spouse => @spouse
    :spouse_father => @spouse_father
    :spouse_mother => @spouse_mother
  }
}

// The old books only married a man to a woman, so a spouse's sex follows from the subject's.
pub fn Entry.sex_of(self, role: Role) -> Sex? {
  match role {
    :subject => @sex
    :father | :spouse_father => :male
    :mother | :spouse_mother => :female
    :spouse => if try @sex == :male { :female } else { :male }
  }
}

pub fn Entry.citation(self) -> Text { "{@book}, p. {@page}" }

// What the entry calls someone in this role, such as "bride" or "groom's father".
pub fn Entry.title_of(self, role: Role) -> Text {
  if role.child() is some(child) {
    parent = if @sex_of(role) == :male { "father" } else { "mother" }
    if child == :subject and @kind != :marriage { return parent }
    return "{@title_of(child)}'s {parent}"
  }

  principal_title(@kind, role, @sex_of(role))
}

table principal_title(kind: Kind, role: Role, sex: Sex?) -> Str {
  :birth    | :subject | _             => "child"
  :death    | :subject | _             => "deceased"
  :marriage | _        | some(:male)   => "groom"
  :marriage | _        | some(:female) => "bride"
  _         | _        | some(:male)   => "husband"
  _         | _        | some(:female) => "wife"
  _         | _        | _             => "spouse"
}
