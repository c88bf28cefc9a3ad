// After a lost reply, Stet takes a call with the same arguments for another try, even if its form
// has been closed and opened since. So a mutation that can rightly be made twice takes a FormId,
// which it never reads. The page draws a new one for each opening of a form, and for each row's
// button, in site/src/form_fields.stet.
pub type FormId = Int
