# Date Line Notepad

A notepad for date and time phrases. It answers each line in every office's own day, and draws where
their working hours really overlap. It runs in the browser with no server, and keeps your notes
there. It's written in Stet, whose pages are experimental, and has only been tried in Chromium.

    stet run --watch    # serves it, and prints the address (needs Node 22.15 or later)
    stet test           # runs the tests
    stet prove          # proves the claims
    stet release        # writes the site to site/dist

## Using it

Describe your offices at the top, or pick them from "Add a city". They're in the order in which the
lines in use first name them, whatever those lines say. The first is home, and has the top strip.

    Auckland is UTC+12
    Auckland is UTC+13 from last Sun of Sep 2:00 to first Sun of Apr 3:00
    Auckland works Mon-Fri 9:00-17:00
    Auckland closes 6 Feb (Waitangi Day), Good Friday, 24 Dec 2027 to 4 Jan

Then type questions below, one to a line. "What can I type?" has more of them.

    two working days after Friday noon in Honolulu
    that in Apia
    next shared hour with Auckland
    shared hours with Seattle next week
    What time is it in Honolulu when it's Monday 9am in Apia?

**A date with no year** is its first occurrence from 60 days before today on, so add the year for
anything older. Today is that of the place where the date is read. On 8 January 2027, "9 Nov" is in
2026, and "8 Nov" is in 2027. That goes for "Easter" and "first Sunday of April" too, in every
question, though a measure has its own rules after "since", "and" and "to". A weekday beside the
date has to match. If it only matches the next occurrence from today on, that one is meant, and if
it matches neither, the line is refused.

The wordings below all ask for the time in A, and have the same answer as the rest of the line
followed by "to A". With no other words, it's the time there now.

- A line that has "what time is it in A", "what's the time in A", "what is the time in A" or "what
  time in A", whether at its start, in its middle or at its end.
- A line that begins "time in A" or "the time in A".
- A line that names A before "when it is", as in "Honolulu when it's Monday 9am", unless A belongs
  to a move, as in "2 Honolulu working days".
- A line that has other words for the question after "when it is", as in "When it's 9am, what is
  Honolulu time?"

"When it's" reads as "when it is", and "what's" as "what is", with either apostrophe.

**No other wording asks for that.** In any other, the first place named is where the time is read.
So "What's Monday 9am in Honolulu?" is Honolulu's 9am, and so are "Monday 9am, the time in
Honolulu" and "Monday 9am in Honolulu in Apia". A place that belongs to a move gives way to one
that's named apart from it, so "2 working days in Auckland after noon in Honolulu" starts from
Honolulu's noon. A place after "to" is where the answer is shown, and isn't one that the phrase
names, so "Monday 9am to Honolulu (Honolulu time)" is Honolulu's 9am too. A search only takes "to"
after a day or a time, as in "next shared hour with Auckland after noon to Honolulu".

**"1 hour before closing" after a day** is counted from the closing of the day that's reached, as in
"1 working day after Thursday, 1 hour before closing", even if the starting day is closed. That goes
for any hours or minutes, working or not, before or after any wording of opening or closing. Where a
count starts from them, as in "1 working day after 1 hour before closing Thursday" or "Thursday, 1
hour before closing + 1 day", it's the starting day's closing.

**A search or a list of shared hours has no deadline,** so "by" is refused anywhere in one, unless
it's part of an office's name. "On" picks a day, and a "next" slot is already the earliest. Other
questions take "by", as in "2 working days after Friday by noon".

Click an answer to see it on the day strips, with how it was worked out. The lines that it used
light up. Tick offices to choose whose overlap is drawn in gold, point at a strip to read that
moment everywhere, or press Copy for a line per office. A copied date has its year whenever that
isn't the current year in its office.

**The page only knows what its lines say.** The sample has just a few of each place's holidays, and
a city that you add has none, with 9:00 to 17:00 as a starting point for its hours.

## On the hour

    next shared hour with Auckland on the half hour
    first shared 45 minutes with Seattle on the hour next week

With "on the hour", a "next" or "first" shared slot starts at :00, and with "on the half hour" at
:00 or :30. It keeps its length, so if it no longer fits in a shared stretch, the search goes on
through the rest of its period. A start that's already on the mark is kept, even if it's this
minute. The working says which starts were allowed.

The words stand at the end of the line, where only "to A" may follow them, or just before its
period. They're refused anywhere else, twice in a line, in a list of "shared hours" and in any other
question. As in a length, "half-hour" is the same as "half hour".

**The marks are on the clock of the search's first office,** which is the one that it's answered in.
That's home, unless the line says "between" or "for". "To A" still only converts the answer, so a
slot on Apia's hour is at half past when it's shown in Mumbai. For one on Mumbai's hour, ask
"between Mumbai and Apia".

## Working time

Working time is the minutes that really pass while an office is open, as its bars show them.
"Business" may stand for "working". These three questions are refused for an office with no hours,
or outside the notepad's years, and only a count can be converted by "to A".

    4 working hours after Friday 3pm in Honolulu
    How many Honolulu working hours from 11 Jan to 22 Jan?
    Is Seattle open?

**A count** of working hours or minutes goes wherever "2 working days" goes, and its office is
chosen by the same rules. Its start needs a time of day, and the office may be shut then. The answer
is the nearest moment with that much working time between it and the start, so it may be closing
time, or opening time in a count back. In a repeated hour it has the usual note, and no flag. Zero
is refused.

**A measure** is "working hours between X and Y", "from X to Y", "until Y" or "since X", and gives a
length. "Until" starts now, and "since" ends now. A length has the year of its start beside it, if
that isn't the current year in its office. "That" is refused after a length.

- The office is the one beside "working hours", or else the first that the line names. With none,
  it's home, or the place of the line above for "that".
- X and Y are each read in the place that they name, or else in that office. A day, or a part of
  one, is included whole. If Y is before X, the line is refused, and the message gives both.
- After "since", a weekday or a date with no year is the latest one up to today. After "and" or
  "to", it's the first from X's day on, and a time alone is on X's day.
- After "and" or "to", a Y that says "later", or "after" with nothing to count from, counts from X.
  So "to 2 weeks later" is what "2 weeks after that" gives on a line under X, in X's place. That's
  not so if Y names its own day, as "3 days from now", "in 3 days" and "2 hours ago" do.

**"Is Seattle open?"** gives "Open until" its next closing, or "Closed until" its next opening, and
"that" on the next line is that time. Hours that touch are one stretch, and at closing time the
office is closed. A moment may follow, read in Seattle unless it names another place. If nothing
changes for 366 days, the answer is just "Open" or "Closed", and "that" is refused. A day with no
time, as in "Is Seattle open Friday?", gives that day's opening time. "Seattle open" and "When is
Seattle open?" give today's opening time.

**A line that begins "Is it open"** asks the same about the first office that it names. With none,
it's home, or the place of the line above for "that". The rest is read as it is after "Is Seattle
open", so "Is it open in Seattle at 9am Monday in Apia?" is about Seattle at Apia's 9am.

**With "when it's" or "when it is",** either question reads its moment as "Seattle when it's …"
does. So it's home's time unless it names a place or uses "that", and a day with no time is refused.
"Is Seattle open when it's Monday 9am?" is about Seattle's Sunday noon. A place that's named after
those words is where the time is read, even if it's also the office that "Is it open" asks about.

Clicking a count or a measure shows its start and end on every strip, and picks out the counted
stretches on its office's. If both ends fit in a week, both are in view. The working gives both ends
in full, the stretches and the holidays in the way. Copy gives a measure's length, and both ends for
each office. Above each strip, a count's answer is in bold, "counted from" its start is quieter, and
each date stays on one row with its time.

## The rules that it keeps

The proofs start once your lines have been read, and end before an answer is put into words. So a
line that's misread gets the right answer to another question, which its working will show.
"Known limits" lists the known cases. For all the rules below, these parts are only tested:

- Reading the words. That includes which question a line asks, the part that each place plays, the
  order of its moves, the hours of "morning", and an answer that you type back in.
- Reading the lines at the top, and turning their dates into seasons and holidays. The clocks of the
  sample and the forty cities are compared with the IANA database, for 2027 to 2036.
- Which day a date or "Easter" is, and which weekday that is.
- The working, and which lines an answer used. A generated test deletes the others, and expects the
  same answer.
- Saving, copying, and everything that the page shows.

**Converting a moment to another place and back returns the same minute.** It's proved that "that in
A" keeps the minute of the line above, if that's a single moment, even in a repeated hour. It's also
proved that a place's full date and time, typed back in and converted, give the minute that they
were read at. The one exception is a time that the clock shows more than once, which is flagged.
Both hold if the moment is within the years 1970 to 2099 in the places named.

**A local time that a clock change skips or repeats is flagged, and never guessed.** It's proved
that a time which you type, or reach by moving days, is only taken for a moment if the clock shows
it exactly once, or if it's repeated and the line says which is meant. Otherwise the line's reply is
a flag, and "that" is refused after it. It's also proved that each flag has a clock change to
explain it. But a time that's only passed on the way to another day isn't flagged, unless you typed
both its day and its time. So "13 Mar 2027 2:30 in Seattle + 1 day" is flagged, and with a second "+
1 day" it gives Monday's 02:30.

To settle a repeated time, add `(earlier)` or `(later)` to the line, or press the button that does
so. An answer that falls in a repeated hour has the same note after its time.

**Asking for the time in A, in one of the ways listed above, gives just what converting the rest of
the line to A gives, flags included.** The line is read as that conversion. This is only tested, on
generated lines, with each of the four wordings between every two of their words.

**"To A" only converts the answer that the line has without it.** It's proved that adding it to a
phrase keeps the minute and keeps any flag, and that a search finds the same slot or list. A phrase
with no time of day may be refused instead, as may a moment outside the notepad's years in A. A line
that's just "that to A" is only proved after a single moment. After a slot or a morning it gives the
start, which is tested.

**A date from today or the last 60 days, typed with no weekday, gives the same answer with or
without its year, except as the end after "and" or "to".** That's proved, flags included, whatever
moves and conversions follow, and after "since" too. The working may differ, since only a date with
no year needs to know what day it is. Other dates, and those with a weekday, are tested against a
slow model.

**Working days follow the calendar of the place named in the phrase.** It's proved that each count
is made in the place that's named beside it, or else the one that the phrase starts from. A count of
n ends on the nth working day there, so never on one of its holidays or weekly days off, and only
fails if the place has no hours or the years run out. That day's 24:00, or the end of its night
shift, is shown under the next day's date. If a phrase names one place and doesn't start from
"that", no other office's hours or holidays can change its answer, not even those of the place after
"to".

**A day followed by "1 hour before closing" is an hour before that day followed by "at closing".**
This is only tested, on generated lines, in offices whose hours differ from day to day.

**Measuring between a count's start and its answer gives exactly the length counted, and no nearer
answer would.** It's proved that a count of working time ends at the nearest moment with that many
open minutes between it and the start, on any clock, and that a measure gives the open minutes
between its two ends. Once its start is settled, a count is only refused if the office has no hours
or the years run out. Telling whether an end is within the notepad's years is only tested.

**Only an office's own clock, hours and holidays decide its working time.** That's proved for a
count, for a measure and for "Is it open?". It's also proved that a count of hours uses the same
office as a count of working days would, and that a measure uses the office that it names. With
none, that's home, or the place of the line above for "that".

**A skipped or repeated time is flagged at either end of a measure, and in "Is it open?".** It's
proved that these are flagged as any other phrase is, and that the flag is the line's reply. If a
measure's start is refused or flagged, its end isn't looked at. The rules for a weekday, a date with
no year or a time alone after "since", "and" or "to" are proved too.

**An end such as "2 weeks later" is what "2 weeks after that" gives on a line under the start.**
That's proved, flags included. Telling such an end by its words is only tested.

**"Open until" and "Closed until" give the very next change.** It's proved that the office is open
or closed as the answer says, for every minute up to that time and not at it, or for all of 366 days
if there's no "until". Telling a moment from a day with no time is only tested.

**"Is A open when it's …" is about the very minute that "A when it's …" gives, and is flagged if
that is.** That's proved once both are read as the same phrase, which is tested on generated lines.
It's still refused if A has no hours, or if the years run out before A opens or closes.

**"Is it open in A" and "Is A open" give the same answer, flags included.** This is only tested, on
generated lines, and "Known limits" has a line on which they differ. It's proved that a question
about a moment that names no office is about home, or the place of the line above for "that".

**Shared hours are real.** It's proved that a list of shared hours holds exactly those minutes of
its period when all the offices in the question are open.

**The next shared slot never starts before now, and no earlier one from now on fits in its period.**
That's proved, and so is that there's "No shared time" only if none fits in the period. The same
goes for a "first" slot, from the start of its period. The period is proved too, on any clock: a day
or part of one, a week from Monday to Sunday in the first office, or 366 days if it has no end. A
search that can be read is only refused if its starting phrase is, if it's "on" a single moment, if
an office has no hours, or if its period leaves the notepad's years. Two slow models test the same
from the typed words, one of them through Auckland's and Seattle's clock changes.

**A slot "on the hour" or "on the half hour" is the earliest that starts on such a mark and fits.**
All that's proved of a slot above holds with just those starts allowed, so it keeps its length, and
there's "No shared time" only if no slot on a mark fits. The marks are proved to be those of the
first office's clock, whatever its offset and changes, and "to A" is proved not to move the slot. So
in A it may be off the mark. Two slow models test the slot from the typed words, one of them in
Kathmandu and through Lord Howe Island's clock changes of half an hour.

**A strip shows each minute as it is in that office.** It's proved that every minute lies under its
own day, with that day's holiday, and has a bar just if the office is open, or a gold one just if
all the compared offices are. A bar runs from a real opening to a real closing, or for a week beyond
the strip. Every clock change is listed and no other, and each hour's tick is at that hour. Choosing
the offices and the window, and labeling and placing all this on the page, are only tested.

**No minute of an office's week is given twice by the hours that are in use.** A line is left out if
two of its own stretches share a minute of the week, night shifts included, or if it lists a day
twice, as "Mon-Fri, Wed 9:00-17:00" does. The page names a day on which they overlap, and says to
give that day's hours only once. Otherwise, a line is left out if it shares a minute with an earlier
line that's in use, and the page names that line and the day to take out of it. Hours that only
touch, or lie apart, add up in any order.

It's proved that no two stretches in use overlap, on one line or on two, and that the check only
refuses hours that do. It's also proved that when a line overlaps itself, it really does so on the
day that's named. Which of two lines is left out is only tested.

**A line at the top only changes the clock, hours and holidays of the office that it names.** That's
proved, and so is that a line which is left out changes none of them, and that no clock has two
seasons at once. Which other lines are left out is only tested. So is the order of the offices, and
that a line which is left out has no say in it. That order decides which is home, and so the answer
to a question that names no place.

For programmers, `site/src/answers/meaning.stet`, `search_meaning.stet` and `working_time_meaning.stet`
say what a question means, and the code is proved to match them. Beside them, `promises.stet` proves
the brief's three rules from that, and `working_time_promises.stet` those of working time. The claims
cover calls that return. An index or a sum that isn't proved safe is checked as the page runs.

## Known limits

These can mislead, and none gives a warning. REVIEWS.md has the details.

- **A slot's marks** are on the clock of the search's first office, so "on the hour to Mumbai" can
  give 07:30. "On the half hour" allows :00 too.
- **A search "from next working day"** keeps the present time of day. "30 minutes after that" under
  a slot counts from its start.
- **"Is Seattle open" on a day with no time** gives an opening time, which can be another office's,
  as in "On Monday in Apia, is Seattle open?" or "Is it open 2 Honolulu working days after Monday in
  Apia?" Give a time of day.
- **A wording that isn't listed can convert backwards.** "What is Honolulu time at 9am Monday in
  Apia?" starts from Honolulu's 9am.
- **Parentheses with anything but an office's name are ignored,** so "9am (UTC)", "(PST)" and "(in
  Honolulu)" are home's 9am, and "Nadi is GMT (+12)" is on UTC. A missing ")" hides the next
  holiday.
- **An office called IT** is taken for the "it" of "when it is". Write "when it's".
- **A day or a year that's written once in a measure** belongs to just that end, so "between 9am and
  5pm on Monday" starts today. A lone "(later)" settles the start if both ends are repeated. An end
  such as "+ 2 days", "2 days earlier" or "2 days after noon" counts from today.
- **"Closing" moves with the day,** so "3 days after closing Friday" is Monday's closing. After
  midnight in a night shift, it's the next shift's.
- **A skipped time that's only passed on the way isn't flagged,** as in "that at 2:30 + 1 day".
- **Hours with no "pm" are on the 24-hour clock,** so "1:00-5:00" is at night. "Closes 29 Feb to 3
  Mar" only counts in leap years.
- **Saved answers move with the clock,** so a deadline from "Friday" jumps a week once that has gone
  by. Saved notes that can't be read give way to the sample.
- **Undo can't bring back deleted lines** once a button has added to that text.
- **The strips stay moved and ticked** if you click another line with the same words, and can miss
  its answer. A long answer may be cut short beside its line, so click it to see it whole.

## Where the brief was silent

- A day is counted from today in the phrase's place, so answers move on with the clock. "Friday" may
  be today, and "next Friday" is the first one after today. A week starts on Monday.
- A count of working days leaves out its starting day, and keeps the time on the clock, even outside
  working hours. Each count is made in the place that's next to its "working days", as in "2
  Honolulu working days" or "2 working days in Honolulu". A count with no place beside it is made
  where the phrase starts, even after a move somewhere else. If the phrase names no place, that's
  home, or the place of the line above for "that", or a search's first office.
- A weekday that a clock skips altogether, such as Samoa's 30 December 2011, is still counted as a
  working day, unless a line closes it.
- "Before" and "after" count from the day that follows them, even if that's "next working day", "in
  2 weeks" or "3 days ago". Other moves, such as "+ 2 days", are then made from left to right. So is
  "next working day" after a day that's named, as in "30 days after Friday, next working day".
- A count whose "after" is followed by a comma, "at" or "by" doesn't start from the time that comes
  next. So "Thursday, the day after, 1 hour before closing" goes by Friday's closing, and a measure
  "to the day after at noon" ends on the day after its start.
- Days and weeks keep the time on the clock. Hours and minutes are time that passes.
- A day with no time is the whole day. Morning, afternoon and evening start at 6:00, 12:00 and
  18:00. Such a stretch grows or shrinks with a clock change, and is flagged only if it vanishes.
- "That" after a slot or a morning is its start, so "30 minutes after that" falls inside an hour's
  slot. Only a search that says just "on that" or "after that" takes the whole of it. In a measure
  or "Is it open?", "that" stays in the place of the line above unless its phrase names another.
- If a measure's ends are in two places, X's day is the one that Y's clock shows as X begins. So
  from Monday 9am in Apia, "5pm in Honolulu" is Sunday's. A whole day keeps its own date.
- A time is still alone if it's only moved by hours or minutes, as in "and 1 hour before closing".
  "This afternoon" and "this Friday" after "and" or "to" are counted from today, and a date in such
  an end is found as it is in any other question.
- A day that ends just as a measure starts is before it, so "from tomorrow to today" is refused.
- "(earlier)" and "(later)" settle a measure's ends in order, the start first, wherever they stand.
  But one that's written before "and" or "to" never settles the end.
- "Is Seattle open next working day?" and "in 2 days" ask about a day with no time. "In 2 hours" and
  "2 days from now" are moments, and a part of a day is refused. After "when it's", the first two
  keep the present time of day, as they do in "Seattle when it's …". A closing at 24:00 is shown
  under the next day's date. If the years run out before the office opens or closes, and before 366
  days are up, the line is refused.
- After "Is it open", the first office's name is taken out of the line, unless it follows "when
  it's" or belongs to a move, as in "2 Honolulu working days". So "Is it open at 9am in Apia in
  Seattle?" is about Apia, at Seattle's 9am. If you have an office called IT, it's the first that
  such a line names.
- If a count's ends don't both fit on the strips, they show its answer. For a measure, they show the
  start. Up to five stretches are listed in the working. With more, it's the first and the last.
- "What time is it in Honolulu tomorrow?" asks for a time of day, since a whole day can't be
  converted.
- "Midnight", "3/4", a bare "9" and a weekday that doesn't match its date are refused.
- A time with no "am" or "pm" is on the 24-hour clock. But hours such as "1:00-5:00pm" are left out,
  and the page asks for one. That's when the end has "pm", and the start has neither, is from 1:00
  to 11:59, and would still come before the end if it were twelve hours later.
- A shared slot can start this minute. If none fits in what's left of its period, the answer is "No
  shared time", and the working says when the period is wholly or partly over. Only "first shared
  hour" and a list of "shared hours" cover the whole period, past or not. A starting time that's
  skipped or repeated is flagged even in the past.
- If a period has no end, a slot is looked for through 366 days from where the search starts, so
  "next shared hour from 1 Jan 2020" looks a year ahead from now. A list covers seven days. With no
  places named, both are about every office with hours.
- A holiday is only in the way of a slot "on the hour" or "on the half hour" if it spoils a stretch
  in which one on the mark would have fitted.
- A closure or a season only runs over New Year if it ends in an earlier month than it starts, or
  both of its years are given. If it would end before it starts in any year, its line is left out.
- A bar on a strip gives its true opening and closing times. One that goes on for a week beyond the
  strip reads "From", "Until" or "The whole time" instead.
- A season starts by the place's standard clock, even straight after another season, and ends by its
  own. A change for good can't be added while a yearly season is there.
- A holiday on a weekend isn't moved, so add the day that's observed. Easter is the Western one.
- A season counts as used if it's in force at a time that the working looks at, which includes now.
  A holiday counts if it was in the way. Each strip has the numbers of the lines that set its clock.
  A question about working time uses the lines whose hours fall within it, or else all of them. A
  line doesn't count as used just for making its office home.
- A line at the top that can't be read, or that contradicts another, is left out. The page says
  why, and warns of it above the strips.
- `#` starts a comment. In a question, "(Honolulu)" and "(Honolulu time)" read as "in Honolulu",
  and the name has that office's color. Anything else in parentheses is gray, and a question ignores
  it, apart from "(earlier)" and "(later)". On an office's line, a name in parentheses is gray too.

## The code

| In `site/src` | What it does |
|-|-|
| `timekeeping/` | Clocks, calendars, overlaps, a slot's starts and working time, with their claims |
| `reading/` | Turns lines into offices and phrases |
| `answers/` | Works out each answer and its reasons, and says for the proofs what it should be |
| `drawing/` | Works out what goes where on the strips |
| `notepad.stet`, `views/` | The page's state and views, which `site/styles` styles |

The page uses Stet's look, icons, combobox, dialog and toasts. It leaves these parts:

- `code_view`'s `CodeField` doesn't wrap, color by your own place names, or put an answer beside a
  line. The pads are plain textareas over a colored copy, so the browser's undo serves for typing.
  A textarea spaces all its rows alike, so an answer stays beside its question on a phone too.
- `zoomable` scales a fixed picture, but the strips are drawn afresh for any stretch of time.
- `data_table` has a column for each field of a record. The list of shared hours has a few rows in
  a fixed order, each with a reading for however many offices are ticked.
- `panes` would scroll the paper inside a box, where here it's the page itself, on a phone too.
- `sortable` isn't needed, since the offices are in the order of their lines.
