# Date Line Notepad

Date Line Notepad is for someone who coordinates offices in several time zones, where Monday morning
in Apia is still Sunday in Honolulu. You type a question about a date or a time, and it answers in
every office's own day and draws where their working hours overlap. It runs in the browser with no
server, and keeps your notes there.

## Getting started

You need Stet, and Node 22.15 or later. Run this in the project's folder, and open the address that
it prints. Stet's pages are experimental, and this one has only been tried in Chromium.

    stet run --watch

The page opens with four sample offices at the top: Apia, Auckland, Honolulu and Seattle. Type
questions under them, one to a line, and each answer appears beside its line. These five have their
years, so they give the same answers on any day.

| Type this | The answer is | In |
|-|-|-|
| Monday 12 Jan 2026 9am to Honolulu | Sunday 11 Jan, 10:00 | Honolulu, 2026 |
| two working days after 16 Jan 2026 noon in Honolulu | Wednesday 21 Jan, 12:00 | Honolulu, 2026 |
| that in Apia | Thursday 22 Jan, 11:00 | Apia, 2026 |
| first shared hour with Honolulu from 12 Jan 2026 | Tuesday 13 Jan, 08:00–09:00 | Apia, 2026 |
| 5 Apr 2026 2:30 in Auckland | 02:30 happens twice | Auckland, 2026 |

Click an answer to see it on a strip of days for each office. Below the strips is its *working*,
which tells how it was worked out, and the office lines that it used light up. The second answer's
working shows that Monday was a holiday in Honolulu. The last answer is a *flag*: Auckland's clocks
go back that night, so the page asks which 2:30 you mean.

From day to day you can leave out the dates, as in "Friday noon in Honolulu", "next shared hour with
Auckland" or "Is Seattle open?" The button "What can I type?" has more examples.

To use your own offices, edit the lines at the top, or pick from "Add a city". The first office is
*home*, which is where a question is read if it names no place.

    Auckland is UTC+12
    Auckland is UTC+13 from last Sun of Sep 2:00 to first Sun of Apr 3:00
    Auckland works Mon-Fri 9:00-17:00
    Auckland closes 6 Feb (Waitangi Day), Good Friday, 24 Dec 2027 to 4 Jan

**The page only knows what these lines say.** The sample has just a few of each place's holidays. A
city that you add has none, and has 9:00 to 17:00 as a starting point for its hours.

## What is proved, and what is only tested

What's proved holds for every input, where a test only tries some. The brief, SPEC.md, has three
rules, and this much of each is proved.

1. **Converting a moment to another place and back returns the same minute.** "That in Apia" keeps
   the minute of a single moment on the line above, even in a repeated hour. A place's full date and
   time, typed back in and converted, give the minute that they were read at, unless its clock shows
   that time twice, which is flagged. Both hold within the notepad's years, 1970 to 2099, in the
   places named.
2. **A local time that a clock change skips or repeats is flagged, and never guessed.** A time that
   you type, or reach by moving days, is only taken for a moment if the clock shows it exactly once,
   or if it's repeated and the line says which is meant. Otherwise the reply is a flag, "that" is
   refused after it, and a clock change explains it. A time that's only passed on the way to another
   day isn't covered, unless you typed both its day and its time.
3. **Working days follow the calendar of the place named in the phrase.** A count is made in the
   place that's named beside it, or else the one that the phrase starts from. A count of n ends on
   the nth working day there, so never on a holiday or a weekly day off, and only fails if the place
   has no hours or the years run out. If a phrase names one place and doesn't start from "that", no
   other office's hours or holidays can change its answer, not even those of the place after "to".

Counts and measures of working time, "Is it open?", shared hours and the strips have proofs too.
Each section below says what is proved of its own rules, and anything else in it is at most tested.

The proofs start once your lines have been read, and end before an answer is put into words. So a
line that's misread gets the right answer to another question, which its working will show. These
parts are only tested, for every rule:

- Reading a question. That includes which kind it is, the part that each place plays, the order of
  its moves, the hours of "morning", and an answer that you type back in.
- Reading the office lines, and turning their dates into seasons and holidays. The clocks of the
  sample and the forty cities are compared with the IANA database, for 2027 to 2036.
- Which day a date or "Easter" is, and which weekday that is.
- The working, and which lines an answer used. A generated test deletes the others, and expects the
  same answer.
- Saving, copying, and everything that the page shows.

The claims cover calls that return. An index or a sum that isn't proved safe is checked as the page
runs.

## The rules

This part is for looking things up. A *known limit* is a case that can mislead, with no warning.

### Office lines

- The offices are in the order in which the lines in use first name them, whatever those lines say.
  Home has the top strip.
- A line that can't be read, or that contradicts another, is left out. The page says why, and warns
  of it above the strips.
- A season starts by the place's standard clock, even straight after another season, and ends by its
  own. A change for good can't be added while a yearly season is there.
- A closure or a season only runs over New Year if it ends in an earlier month than it starts, or
  both of its years are given. If it would end before it starts in any year, its line is left out.
- A holiday on a weekend isn't moved, so add the day that's observed. Easter is the Western one.
- No minute of an office's week can be given twice, night shifts included. A line that overlaps
  itself, as "Mon-Fri, Wed 9:00-17:00" does, is left out, and the page names a day to give only
  once. Otherwise a line that overlaps an earlier one in use is left out, and the page names that
  line and the day to take out of it. Hours that only touch, or lie apart, add up in any order.
- Hours such as "1:00-5:00pm" are left out, and the page asks for an "am" or a "pm". That's when the
  end has "pm", and the start has neither, is from 1:00 to 11:59, and would still come before the
  end if it were twelve hours later.

**Proved:** A line only changes the clock, hours and holidays of the office that it names, and one
that's left out changes none. No clock has two seasons at once. No two stretches of hours in use
overlap, that check only refuses hours that do, and a line that overlaps itself does so on the day
that's named. Which lines are otherwise left out is only tested, and so is the offices' order.

**Known limits:**

- "9:00-12:00, 1:00-5:00" has a stretch at night, since hours with no "pm" are on the 24-hour clock.
- "Closes 29 Feb to 3 Mar" only counts in leap years, so in other years 1 March is open.
- A missing ")" hides the next holiday, so "closes 25 Dec (Christmas, 28 Dec (Observed)" leaves the
  28th open.
- "Nadi is GMT (+12)" puts Nadi on UTC, since the parentheses are taken for a remark.

### Days, times and remarks

- Days are counted from today in the place where they're read. "Friday" may be today, and "next
  Friday" is the first one after today. A week starts on Monday.
- A date with no year, including "Easter" and "first Sunday of April", is its first occurrence from
  60 days before today on. So on 8 January 2027, "9 Nov" is in 2026, and "8 Nov" is in 2027.
- A weekday beside a date has to match. If it only matches the next occurrence from today on, that
  one is meant, and if it matches neither, the line is refused.
- A day with no time is the whole day. Morning, afternoon and evening start at 6:00, 12:00 and
  18:00. Such a stretch grows or shrinks with a clock change, and is flagged only if it vanishes.
- A time with no "am" or "pm" is on the 24-hour clock. "Midnight", "3/4" and a bare "9" are refused.
  "By noon" reads as "at noon".
- "That" is the answer on the line above. After a slot or a morning, it's the start.
- To settle a repeated time, add "(earlier)" or "(later)" to the line, or press the button that does
  so. An answer that falls in a repeated hour has the same note after its time.
- "(Honolulu)" and "(Honolulu time)" in a question read as "in Honolulu", and have that office's
  color. Anything else in parentheses is a gray remark, which a question ignores. On an office line,
  even an office's name in parentheses is gray. `#` starts a comment.

**Proved:** A date from today or the last 60 days, typed with no weekday, gives the same answer or
flag with or without its year, whatever moves and conversions follow. That holds after "since" too,
but not as a measure's end after "and" or "to". The working may differ, since only a date with no
year needs to know what day it is. Other dates are tested against a slow model.

**Known limits:**

- "9am (UTC)", "9am (PST)" and "9am (in Honolulu)" are all home's 9am, since those are remarks.
- Saved answers move with the clock, so a deadline from "Friday" jumps a week once Friday has gone.
- "30 minutes after that" under an hour's slot falls inside the slot, since it counts from the
  start.

### Converting

    Monday 9am to Honolulu
    What time is it in Honolulu when it's Monday 9am in Apia?

A time is read in the first place that its line names, and shown in a second, or in the one after
"to". So "What's Monday 9am in Honolulu?", "Monday 9am, the time in Honolulu" and "Monday 9am in
Honolulu in Apia" all start from Honolulu's 9am. The place after "to" doesn't count as named, so
"Monday 9am to Honolulu (Honolulu time)" starts there too. A whole day can't be converted, so "What
time is it in Honolulu tomorrow?" asks for a time of day.

These wordings, and no others, ask for the time in A. Each has the answer or the flag of the rest of
its line followed by "to A". With no other words, it's the time there now.

- The line has "what time is it in A", "what's the time in A", "what is the time in A" or "what time
  in A", at its start, in its middle or at its end.
- It begins "time in A" or "the time in A".
- It names A before "when it is", as in "Honolulu when it's Monday 9am", unless A belongs to a move,
  as in "2 Honolulu working days".
- It has other words for the question after "when it is", as in "When it's 9am, what is Honolulu
  time?"

"When it's" reads as "when it is", and "what's" as "what is", with either apostrophe.

**Proved:** Adding "to A" to a phrase keeps its minute and any flag. A phrase with no time of day
may be refused instead, as may a moment outside the notepad's years in A. A line that's just "that
to A" is only proved after a single moment. The four wordings are only tested, on generated lines.

**Known limits:**

- A wording that isn't listed can convert backwards. "What is Honolulu time at 9am Monday in Apia?"
  starts from Honolulu's 9am, and shows it in Apia.
- An office called IT is taken for the "it" of "when it is", so write "when it's".

### Moves and working days

    two working days after Friday noon in Honolulu
    Friday 3pm + 36 hours
    1 working day after Thursday, 1 hour before closing

- Days and weeks keep the time on the clock. Hours and minutes are time that passes.
- A count of working days leaves out its starting day, and keeps the time on the clock, even outside
  working hours. The last day's 24:00, or the end of its night shift, is shown under the next day's
  date. A weekday that a clock skips altogether, such as Samoa's 30 December 2011, is counted unless
  a line closes it.
- A count is made in the place beside it, as in "2 Honolulu working days" or "2 working days in
  Honolulu". With none, it's made where the phrase starts, even after a move somewhere else.
- A phrase starts in a place that's named apart from its moves, so "2 working days in Auckland after
  noon in Honolulu" starts from Honolulu's noon. Failing that, it starts where its first move with
  a place is made. With no place at all, it's home, the place of the line above for "that", or a
  search's first office.
- "Before" and "after" count from the day that follows them, even if that's "next working day", "in
  2 weeks" or "3 days ago". Other moves, such as "+ 2 days", are then made from left to right. So is
  "next working day" after a day that's named, as in "30 days after Friday, next working day".
- "1 hour before closing" after a day goes by the closing of the day that's reached, even if the
  starting day is closed. So do any hours or minutes, working or not, before or after any wording of
  opening or closing. But if a count starts from them, as in "1 working day after 1 hour before
  closing Thursday" or "Thursday, 1 hour before closing + 1 day", it's the starting day's closing.
- A comma, "at" or "by" after "after" keeps it from counting from the time that comes next. So
  "Thursday, the day after, 1 hour before closing" goes by Friday's closing.

**Proved:** Working days are the brief's third rule, above. That "1 hour before closing" after a day
is an hour before that day "at closing" is only tested, on generated lines.

**Known limits:**

- "Closing" moves with the day, so "3 days after closing Friday" is Monday's closing, even if that's
  at another hour. After midnight in a night shift, "closing" is the end of the next shift.
- A skipped time that's only passed on the way isn't flagged, unless both its day and its time were
  typed. So "13 Mar 2027 2:30 in Seattle + 1 day" is flagged, but with a second "+ 1 day" it gives
  Monday's 02:30. So does "that at 2:30 + 1 day" under "14 Mar 2027 in Seattle".

### Working time

Working time is the minutes that really pass while an office is open, as its bars show them.
"Business" may stand for "working". You can count it, measure it, or ask whether an office is open.
All three are refused for an office with no hours, or outside the notepad's years, and only a count
can be converted by "to A". It's proved of each that only the office's own clock, hours and holidays
decide its working time. Telling whether an end is within the notepad's years is only tested.

#### Counting it

    4 working hours after Friday 3pm in Honolulu

A count of working hours or minutes goes wherever "2 working days" goes. Its start needs a time of
day, and the office may be shut then. The answer may be closing time, or opening time in a count
back. In a repeated hour it has the usual note, and no flag. Zero is refused.

**Proved:** A count uses the office that a count of working days would. It ends at the nearest
moment with that many open minutes between it and the start, on any clock, so measuring between the
two gives the length counted. Once its start is settled, it's only refused if the office has no
hours or the years run out.

#### Measuring it

    How many Honolulu working hours from 11 Jan to 22 Jan?

A measure is "working hours between X and Y", "from X to Y", "until Y" or "since X". "Until" starts
now, and "since" ends now. It gives a length, so "that" is refused after it.

- The office is the one beside "working hours", or else the first that the line names. With none,
  it's home, or the place of the line above for "that".
- X and Y are each read in the place that they name, or else in that office, though "that" stays in
  the place of the line above. A day, or a part of one, is included whole.
- If Y is before X, the line is refused, and the message gives both. So is "from tomorrow to today",
  since a day that ends just as the measure starts is before it.
- After "since", a weekday or a date with no year is the latest one up to today.
- After "and" or "to", it's the first from X's day on. A time alone is on X's day, even if it's
  moved by hours or minutes, as in "and 1 hour before closing". But an end with "this", as in "this
  afternoon" or "this Friday", finds its day as any other question does.
- If the ends are in two places, X's day is the one that Y's clock shows as X begins. So from Monday
  9am in Apia, "5pm in Honolulu" is Sunday's. A whole day keeps its own date.
- After "and" or "to", an end that says "later", or "after" with nothing to count from, counts from
  X. So "to 2 weeks later" is what "2 weeks after that" gives on a line under X, in X's place, and
  "to the day after at noon" ends on the day after X. That's not so if the end names its own day, as
  "3 days from now", "in 3 days" and "2 hours ago" do.
- "(earlier)" and "(later)" settle the ends in order, the start first, wherever they stand. But one
  that's written before "and" or "to" never settles the end.

**Proved:** A measure gives the open minutes between its ends, in the office that it names. With
none, that's home, or the place of the line above for "that". A skipped or repeated time at either
end is flagged as in any phrase, and if the start is refused or flagged, the end isn't looked at.
The rules for a weekday, a date or a time alone after "since", "and" or "to" are proved, and so is
the meaning of "2 weeks later", flags included. Telling such an end by its words is only tested.

**Known limits:**

- A day or a year that's written once belongs to just that end. So "between 9am and 5pm on Monday"
  starts today, and "from 1 Mar to 31 Mar 2028" can start a year too early.
- If both ends are repeated times, a lone "(later)" settles the start, even beside the end.
- An end such as "+ 2 days", "2 days earlier" or "2 days after noon" counts from today, not from X.

#### Is it open?

    Is Seattle open?
    Is it open in Seattle at 9am Monday in Apia?

- The answer is "Open until" the office's next closing, or "Closed until" its next opening, and
  "that" on the next line is that time. Hours that touch are one stretch. At closing time the office
  is closed, and a closing at 24:00 is shown under the next day's date.
- If nothing changes for 366 days, the answer is just "Open" or "Closed", and "that" is refused. If
  the years run out first, the line is refused.
- A moment may follow, such as "at 4pm", "in 2 hours" or "2 days from now". It's read in the office
  unless it names another place, though "that" stays in the place of the line above. A part of a
  day, such as "morning", is refused.
- A day with no time, such as "Friday", "next working day" or "in 2 days", gives that day's opening
  time. "Seattle open" and "When is Seattle open?" give today's.
- After "when it's" or "when it is", the moment is read as in "Seattle when it's …". So it's home's
  time unless it names a place or uses "that", and "Is Seattle open when it's Monday 9am?" is about
  Seattle's Sunday. There a day with no time is refused, but "next working day" and "in 2 days" keep
  the present time of day.
- A line that begins "Is it open" is about the first office that it names, which may be one called
  IT. With none, it's home, or the place of the line above for "that". The rest is read as after "Is
  Seattle open", with that first name taken out, unless it follows "when it's" or belongs to a move.
  So "Is it open at 9am in Apia in Seattle?" is about Apia, at Seattle's 9am.

**Proved:** The office is open or closed as the answer says, for every minute up to the time given
and not at it, or for all of 366 days if none is given. A skipped or repeated time is flagged as in
any phrase. A question about a moment that names no office is about home, or the place of the line
above for "that". "Is A open when it's …" is about the very minute that "A when it's …" gives, and
has its flag, once both are read as the same phrase. That they are is only tested, on generated
lines. So is that "Is it open in A" and "Is A open" agree, and telling a moment from a day.

**Known limit:** On a day with no time, the opening time can be another office's. "On Monday in
Apia, is Seattle open?" gives the moment that Apia opens. "Is it open 2 Honolulu working days after
Monday in Apia?" counts from Apia's opening too, and so differs from "Is Honolulu open" with the
same words. Give a time of day.

### Shared hours

    next shared hour with Auckland on the half hour
    first shared 45 minutes between Mumbai and Apia next week
    shared hours with Seattle next week

A search finds a *slot* of some length, or lists all the "shared hours", within a period.

- With no places named, it's about every office with hours. It's answered in its first office, which
  is home unless the line says "between" or "for". It only takes "to A" after a day or a time, as in
  "next shared hour with Auckland after noon to Honolulu".
- The period is a day, a part of one, or a week from Monday to Sunday in the first office. If it has
  no end, a list covers seven days, and a slot is looked for through 366 from where the search
  starts. So "next shared hour from 1 Jan 2020" looks a year ahead from now.
- A "next" slot can start this minute, but no sooner, and the working says when its period is wholly
  or partly over. A "first" slot and a list cover the whole period, past or not. If nothing fits,
  the answer is "No shared time".
- A period that's just "on that" or "after that" takes the whole of a slot or a morning above.
- A starting time that's skipped or repeated is flagged, even in the past.
- A search has no deadline, so "by" is refused anywhere in one, unless it's part of an office's
  name. "On" picks a day, and a "next" slot is already the earliest.
- With "on the hour" a slot starts at :00, and with "on the half hour" or "on the half-hour" at :00
  or :30, on the first office's clock. A start that's already on such a *mark* is kept. The slot
  keeps its length, so it may have to wait for a later stretch. The working says which starts were
  allowed.
- Those words stand at the end of the line, where only "to A" may follow them, or just before its
  period. They're refused anywhere else, twice in a line, in a list and in any other question.

**Proved:** A list holds exactly those minutes of its period when all its offices are open. A slot
is the earliest that fits in its period and starts on an allowed mark, from now on if it's a "next"
one, and there's "No shared time" only if none does. The period and the marks are proved on any
clock. "To A" finds the same slot or list. A search that can be read is only refused if its starting
phrase is, if it's "on" a single moment, if an office has no hours, or if its period leaves the
notepad's years. Three slow models test the same from the typed words, two of them through clock
changes.

**Known limits:**

- "To A" doesn't move the marks, so a slot on Apia's hour is at half past when it's shown in Mumbai.
  For one on Mumbai's hour, ask "between Mumbai and Apia".
- "On the half hour" can give a slot at :00.
- "From next working day" keeps the present time of day, so it misses that day's earlier slots.
- If an office's clock goes back over midnight, as from 0:30 to 23:30, the working can leave out a
  holiday that was in the way. The answer is right, and none of the forty cities has such a clock.

### The strips, the working and Copy

- Tick offices to choose whose overlap is drawn in gold, and point at a strip to read that moment
  everywhere. Each strip has the numbers of the lines that set its clock.
- A bar gives its true opening and closing times. One that goes on for a week beyond the strip reads
  "From", "Until" or "The whole time" instead.
- A count or a measure of working time has both ends on every strip, and its stretches on its
  office's. If the ends don't fit in a week, the strips show a count's answer, or a measure's start.
  Above each strip, a count's answer is in bold, "counted from" its start is quieter, and each date
  stays on one row with its time.
- The working of such a count or measure gives both ends in full, the holidays in the way, and up to
  five stretches. With more, it gives the first and the last.
- A season counts as used if it's in force at a time that the working looks at, which includes now.
  A holiday counts if it was in the way, which for a slot on a mark means that one would have fitted
  there. A question about working time uses the lines whose hours fall within it, or else all of
  them. A line doesn't count just for making its office home.
- Beside its line, a date has its year if that isn't the current one in its office. So does a
  length, which goes by its start.
- Copy gives a line for each office, where a date has its year if that isn't the current one there.
  It gives a measure's length, and both ends of a count or a measure.

**Proved:** Every minute of a strip lies under its own day, with that day's holiday. It has a bar
just if the office is open, and a gold one just if all the compared offices are. A bar runs from a
real opening to a real closing, or for a week beyond the strip. Every clock change is listed and no
other, and each hour's tick is at that hour. Choosing the offices and the window, and labeling and
placing all this on the page, are only tested.

**Known limits:**

- If you click an answer whose line has the same words as the last one that you clicked, the strips
  stay moved and ticked as they were, and can miss the new answer.
- A long answer may be cut short beside its line, so click it to see it whole.
- Undo can't bring back deleted lines once a button, such as "New question", has added to that text.
- Saved notes that can't be read give way to the sample.

## The code

    stet test       # runs the tests
    stet prove      # proves the claims
    stet release    # writes the site to site/dist

| In `site/src` | What it does |
|-|-|
| `timekeeping/` | Clocks, calendars, overlaps, a slot's starts and working time, with their claims |
| `reading/` | Turns lines into offices and questions. Start at `setup.stet` and `questions.stet` |
| `answers/` | Works out each answer and its working, and words them. Start at `replies.stet` |
| `drawing/` | Works out what goes where on the strips |
| `notepad.stet`, `views/` | The page's state and views, which `site/styles` styles |
| `tests/` | Asks whole questions, with a file for each rule or kind of question |

Other tests are beside the code that they test. In the code, `rules` is the text of the office
lines, and `reasons` are the steps of the working.

In `answers/`, `meaning.stet`, `search_meaning.stet` and `working_time_meaning.stet` say what a
question means, and the code is proved to match them. From those, `promises.stet` proves the brief's
three rules, and `working_time_promises.stet` those of working time. They and the tests' slow models
may look like copies of the code that they check, and have to stay apart from it.

The page uses Stet's look, icons, combobox, dialog and toasts. It leaves these parts:

- `code_view`'s `CodeField` doesn't wrap, color by your own place names, or put an answer beside a
  line. The pads are plain textareas over a colored copy, so the browser's undo serves for typing.
  A textarea spaces all its rows alike, so an answer stays beside its question on a phone too.
- `zoomable` scales a fixed picture, but the strips are drawn afresh for any stretch of time.
- `data_table` has a column for each field of a record. The list of shared hours has a few rows in
  a fixed order, each with a reading for however many offices are ticked.
- `panes` would scroll the paper inside a box, where here it's the page itself, on a phone too.
- `sortable` isn't needed, since the offices are in the order of their lines.
