// What the clerk types to correct an entry, which is read and checked as a sheet's row is.
import unicode
import ../rules/amendments { Correction, Reason, is_correction_of }
import ../rules/dates { Date }
import ../rules/entries { Entry, Named, Role, Sex }
import ../words/changes { whose }
import ./sheet { Mistake }

// `title` says whose name it is.
pub data NameFields { role: Role, title: Text, name: Text, age: Text, is_late: Bool }

pub data Form { date: Text, sex: Sex?, names: List<NameFields>, reason: Text }

// The form starts from the entry's correction, if it has one.
pub fn Form.of(written: Entry, correction: Correction?) -> Form {
  entry = correction?.entry else written
  names = Role.all.filter_map(role => {
    named = try entry.named(role)
    age = named.age.map(it => "{it}") else ""
    NameFields { role, title: whose(entry, role), name: named.name, age, is_late: named.is_late }
  })

  Form { date: entry.date.in_digits(), sex: entry.sex, names, reason: correction?.reason else "" }
}

pub fn Form.read(self, written: Entry) -> Correction fails Mistake {
  entry = Entry {
    ..written,
    date: Date.parse(unicode.trim(@date))
      else fail Mistake { message: "“{@date}” isn't a date. {sheet.date_advice}" },
    sex: @sex,
    subject: @named(:subject) else panic("every entry has a subject"),
    father: @named(:father),
    mother: @named(:mother),
    spouse: @named(:spouse),
    spouse_father: @named(:spouse_father),
    spouse_mother: @named(:spouse_mother),
    are_ages_doubted: false,
  }

  if not is_correction_of(entry, written) {
    fail Mistake { message: "A correction has to differ from the transcription, and this doesn't." }
  }

  if sheet.fault_in(entry, age_advice: "If the true age isn't known, leave it blank.")
      is some(message) {
    fail Mistake { message }
  }

  Correction { entry, reason: reason(@reason) }
}

fn Form.named(self, role: Role) -> Named? {
  fields = try @names.first_where(it => it.role == role)
  name = unicode.trim(fields.name)
  if name.is_empty() {
    fail Mistake { message: "{fields.title}'s name is blank. No name can be removed." }
  }

  named = sheet.named_as(name, sheet.age(unicode.trim(fields.age)))
  Named { ..named, is_late: named.is_late or fields.is_late }
}

pub fn reason(typed: Str) -> Reason fails Mistake {
  Reason.of(unicode.trim(typed)) else fail Mistake { message: "Give a reason." }
}
