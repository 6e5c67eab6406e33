// Reads the "(earlier)" or "(later)" that settles a repeated time.

// Which of a repeated time's two instants the person meant.
pub type Choice = earlier | later

pub fn choice_in(note: Str) -> Choice? { Choice.from_name(note.lower_ascii()) }
