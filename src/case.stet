// A customer's problem, and who is answerable for it.
import unicode

pub type Severity = urgent | normal

pub type Label = Text
  where it.size <= 200 and not unicode.trim(it).is_empty(),
    "must have 1 to 200 bytes, and not be blank"

pub data Case {
  title: Label,
  customer: Label,
  severity: Severity,
  opened_at: Moment,
  due: Moment? = none,  // when the customer has been promised an update
}
