// What it means for the mentions to say what the entries do. Nothing here runs, and it calls none
// of the code that it judges.
import ./entries { Entry, Named, Role, Sex }
import ./mentions { Mention }

// Every name in the entries is listed once, in order, with all that its entry says of it.
pub spec fn are_faithful(mentions: [Mention], entries: [Entry]) -> Bool {
  (every mention in mentions { is_faithful(mention, mentions, entries) })
    and are_in_order(mentions)
    and leave_nobody_out(mentions, entries)
}

pub spec fn is_faithful(mention: Mention, mentions: [Mention], entries: [Entry]) -> Bool {
  if mention.entry >= entries.size { return false }
  entry = entries[mention.entry]
  mention.kind == entry.kind
    and mention.date == entry.date
    and mention.named == name_in(entry, mention.role)
    and mention.is_age_doubted == entry.are_ages_doubted
    and mention.sex == sex_in(entry, mention.role)
    and leads_to(mention.child, child_in(entry, mention.role), mention.entry, mentions)
    and leads_to(mention.spouse, spouse_in(entry, mention.role), mention.entry, mentions)
    and leads_to(mention.partner, partner_in(entry, mention.role), mention.entry, mentions)
}

// `at` is the position of whoever has `role` in that entry, or they're both none.
pub spec fn leads_to(at: Size?, role: Role?, entry: Int, mentions: [Mention]) -> Bool {
  position = at else return role is none
  position < mentions.size and mentions[position].entry == entry and mentions[position].role == role
}

// Where a name comes in the books. An entry has six roles.
pub spec fn place(entry: Int, role: Role) -> Int { 6 * entry + Int(role) }

pub spec fn are_in_order(mentions: [Mention]) -> Bool {
  every j in 0..mentions.size {
    every i in 0..j {
      place(mentions[i].entry, mentions[i].role) < place(mentions[j].entry, mentions[j].role)
    }
  }
}

pub spec fn leave_nobody_out(mentions: [Mention], entries: [Entry]) -> Bool {
  every index, entry in entries {
    every role: Role {
      if name_in(entry, role) is not none { is_listed(mentions, index, role) }
    }
  }
}

pub spec fn is_listed(mentions: [Mention], entry: Int, role: Role) -> Bool {
  any mention in mentions { mention.entry == entry and mention.role == role }
}

pub spec fn name_in(entry: Entry, role: Role) -> Named? {
  match role {
    :subject => entry.subject
    :father => entry.father
    :mother => entry.mother
    :spouse => entry.spouse
    :spouse_father => entry.spouse_father
    :spouse_mother => entry.spouse_mother
  }
}

pub spec fn sex_in(entry: Entry, role: Role) -> Sex? {
  if role is :father | :spouse_father { return :male }
  if role is :mother | :spouse_mother { return :female }
  if role == :subject { return entry.sex }
  match entry.sex {
    some(:male) => :female
    some(:female) => :male
    none => none
  }
}

pub spec fn child_in(entry: Entry, role: Role) -> Role? {
  if role is :father | :mother { return :subject }
  if role is :spouse_father | :spouse_mother and entry.spouse is not none { return :spouse }
  none
}

pub spec fn spouse_in(entry: Entry, role: Role) -> Role? {
  if role == :subject and entry.spouse is not none { return :spouse }
  if role == :spouse { return :subject }
  none
}

pub spec fn partner_in(entry: Entry, role: Role) -> Role? {
  if role == :father and entry.mother is not none { return :mother }
  if role == :mother and entry.father is not none { return :father }
  if role == :spouse_father and entry.spouse_mother is not none { return :spouse_mother }
  if role == :spouse_mother and entry.spouse_father is not none { return :spouse_father }
  spouse_in(entry, role)
}

// Answers name mentions by position, so adding entries must never move one.
pub proof fn more_entries_move_nobody(
  entries: [Entry],
  mentions: [Mention],
  more_entries: [Entry],
  more_mentions: [Mention],
) {
  require are_faithful(mentions, entries) and are_faithful(more_mentions, more_entries)
  require entries.is_prefix_of(more_entries)
  claim mentions.is_prefix_of(more_mentions)

  same_places(entries, mentions, more_entries, more_mentions, mentions.size)
}

// Each entry has a name in just the same roles in both lists, as far as the first one goes.
pub spec fn have_same_roles(entries: [Entry], others: [Entry]) -> Bool {
  entries.size <= others.size and every index, entry in entries {
    every role: Role {
      (name_in(entry, role) is none) == (name_in(others[index], role) is none)
    }
  }
}

// Each position is that of the same role in the same entry.
pub spec fn are_same_names(mentions: [Mention], others: [Mention]) -> Bool {
  mentions.size == others.size and every i, mention in mentions {
    mention.entry == others[i].entry and mention.role == others[i].role
  }
}

// Nor may correcting an entry move one.
pub proof fn corrections_move_nobody(
  entries: [Entry],
  mentions: [Mention],
  corrected: [Entry],
  corrected_mentions: [Mention],
) {
  require are_faithful(mentions, entries) and are_faithful(corrected_mentions, corrected)
  require entries.size == corrected.size and have_same_roles(entries, corrected)
  claim are_same_names(mentions, corrected_mentions)

  // Each name is in the same place among the corrected ones.
  same_places(entries, mentions, corrected, corrected_mentions, mentions.size)

  // The same holds the other way round, so neither list is the longer.
  same_places(corrected, corrected_mentions, entries, mentions, corrected_mentions.size)
}

// Both lists are in order and leave nobody out, so each next name is the same in both.
proof fn same_places(
  entries: [Entry],
  mentions: [Mention],
  more_entries: [Entry],
  more_mentions: [Mention],
  count: Int,
) {
  require are_faithful(mentions, entries) and are_faithful(more_mentions, more_entries)
  require have_same_roles(entries, more_entries) and 0 <= count <= mentions.size
  claim count <= more_mentions.size and every i in 0..count {
    mentions[i].entry == more_mentions[i].entry and mentions[i].role == more_mentions[i].role
  }

  if count > 0 {
    same_places(entries, mentions, more_entries, more_mentions, count - 1)
    mine = mentions[count - 1]
    prove is_listed(more_mentions, mine.entry, mine.role)
  }
}
