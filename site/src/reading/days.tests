import ./reader { Unreadable }

fn date_in(text: Str) -> DateRule {
  var reader = Reader(text)
  date = read_date(edit reader)
  reader.finish()
  date
}

expect date_in(each("15 Jan", "jan 15", "15th of January")) == DateRule { yearly: :fixed(1, 15) }

expect date_in(each("3 Sept 2027", "September 3rd, 2027", "2027-09-03"))
  == DateRule { yearly: :fixed(9, 3), year: 2027 }

expect date_in(each("second Sunday of March", "2nd Sun in Mar")).yearly == :nth(2, :sunday, 3)
expect date_in("last Mon of May").yearly == :last(:monday, 5)

expect date_in("Good Friday").yearly == :easter(-2)
  and date_in("Easter Monday").yearly == :easter(1)

expect date_in("29 Feb").yearly == :fixed(2, 29)

test "a date that doesn't exist, or could be read two ways, is refused" {
  text = each("29 Feb 2027", "31 April", "0 May", "2027-13-01", "3/4", "1 Jan 2100", "May", "1 Ma")
  expect date_in(text) fails Unreadable { .. }
}
