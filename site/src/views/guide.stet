// What can be typed, by example.
import widgets/dialog
import ../answers/walk { days_looked_back }
import ../notepad
import ./pad { ColoredLine }

data Example { key line: Text, remark: Text }

fn Example.new(line: Str, remark: Str) -> Example { Example { line, remark } }

// The questions are about the person's own offices, so that they work when they're clicked.
fn example_questions(near: Str, far: Str) -> List<Example> {
  [
    Example("Friday 3pm in {far}", "The coming Friday there, which may be today."),
    Example("next Monday 9:30 to {far}", "From home’s time. “Next” never means today."),
    Example(
      "What time is it in {far} when it’s Monday 9am in {near}?",
      "Answered in the place that you ask about.",
    ),
    Example("tomorrow morning in {near}", "Or the afternoon, the evening or a whole day."),
    Example(
      "15 June noon in {near} + 36 hours",
      "Hours really pass, and days keep the clock time.",
    ),
    Example(
      "7 Jan 3pm in {near}",
      "A date may be up to {days_looked_back} days ago. Add the year for anything older.",
    ),
    Example("5 working days before 25 Dec in {near}", "Counted on that place’s calendar."),
    Example(
      "two {near} working days after noon in {far}",
      "Start in one place, and count in another.",
    ),
    Example("close of business next working day", "Or “opening”."),
    Example(
      "4 working hours after Friday 3pm in {far}",
      "Counted only while it’s open. Or “90 working minutes”.",
    ),
    Example(
      "{far} working hours between Monday 3pm and Wednesday 10am",
      "Or “from” and “to”, “until Friday” or “since Monday”.",
    ),
    Example("Is {far} open?", "Says until when. A time may follow, as in “at 4pm”."),
    Example("Is it open at 3pm in {far}?", "About the first office that you name, or else home."),
    Example("next shared 90 minutes with {near}", "“With” includes home, and “between” doesn’t."),
    Example("next shared hour with {far} after that", "“That” is the answer on the line above."),
    Example("first shared hour with {near} this week", "“First” may have gone by, unlike “next”."),
    Example(
      "next shared hour with {near} on the half hour",
      "Starts at :00 or :30. Or “on the hour”.",
    ),
    Example("shared hours with everyone next week", "Or “on Tuesday”, or “from 1 May”."),
  ]
}

const example_rules: List<Example> = [
  Example("Lisbon is UTC+0", "Every place needs one of these."),
  Example(
    "Lisbon is UTC+1 from last Sun of Mar 1:00 to last Sun of Oct 2:00",
    "Each time is what the clock shows just before it changes.",
  ),
  Example("Lisbon works Mon-Fri 9:00-13:00, 14:00-18:00", "List as many stretches as you need."),
  Example("Lisbon works Sat 22:00-6:00 overnight", "A shift belongs to the day that it starts on."),
  Example(
    "Lisbon closes 25 Apr (Freedom Day), Good Friday",
    "With no year, a date comes every year.",
  ),
  Example("Lisbon closes 24 Dec 2027 to 3 Jan (Break)", "With a year, it comes once."),
]

pub view Guide(on.close) {
  live names = notepad.setup.offices.filter(office => office.has_hours()).map(office => office.name)
  live near = @names.get(1) else @names.first() else "Auckland"
  live far = @names.get(2) else @near

  <dialog.Dialog class="guide" aria-label="What can I type?" on.close={on.close()}>
    <header>
      <h2>"What can I type?"</h2>
      <button type="button" class="small" on.click={on.close()}>"Close"</button>
    </header>
    <h3>"Questions " <small class="muted">"Click one to add it."</small></h3>
    for example in example_questions(@near, @far) {
      <button
        type="button"
        class="plain example"
        on.click={
          notepad.add_question(example.line)
          on.close()
        }
      >
        <ColoredLine line={example.line} section={:questions}/>
        <small class="muted">{example.remark}</small>
      </button>
    }
    <h3>"Offices"</h3>
    for example in example_rules {
      <p class="example">
        <ColoredLine line={example.line} section={:offices}/>
        <small class="muted">{example.remark}</small>
      </p>
    }
  </dialog.Dialog>
}
