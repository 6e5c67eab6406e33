# Reviews

The first review's bugs 1, 2 and 4 have been fixed, as have the second's bug 1 and its first case
for the owner. The owner has let the other cases stand, and README.md gives them as known limits.

## 8 January 2027, at edce4e8

Unless it says otherwise, each case has the sample's offices, on Friday 8 January 2027 at 15:07 in
Apia.

### What I tried

- 900 generated lines in Chromium, against a minute-by-minute model that takes its clocks from the
  IANA database. They were conversions, counts, measures, "Is it open?" and slots on and off a mark,
  around the clock changes of Auckland, Chatham, Havana, Lord Howe Island and Seattle, with night
  shifts and holidays. All agreed, including 66 flags.
- About 130 lines by hand: most of the ticket's cases, everyday wordings close to the listed ones,
  "that" after a moment, a day and a slot, odd place names, huge numbers and the ends of the years.
- On the page: Copy, a double click on "The later", undo, "Start over", a full store and damaged
  saved notes. With 40 offices and 203 questions, one a measure over 128 years, loading them and
  twenty keystrokes took 16 s in all.

I saw no panic, and no fault in the proved rules. All four bugs are in reading a line.

### Bugs, worst first

**1. A search "by" a day looks only at that day, and can say "No shared time" when there is some.**

| Input | Right answer | It gave |
|-|-|-|
| next shared hour with Auckland by tomorrow | Friday 8 Jan, 15:07–16:07 | No shared time |
| next shared hour with Auckland by Wednesday | The same | Wednesday 13 Jan, 09:00–10:00 |
| next shared hour with Auckland by 22 Jan | The same | Friday 22 Jan, 09:00–10:00 |

"By" sets a deadline, and the line without it gives today's 15:07, which meets all three. A refusal
would do too, as "before Wednesday" and "until Wednesday" get. "Shared hours with Auckland by
Wednesday" lists only Wednesday's. There's no warning, and README.md gives "by" no such meaning.

**2. A measure that ends "3 days later" counts those days from now, and not from its start.**

| Input | Right answer | It gave |
|-|-|-|
| working hours between Monday 9am and 3 days later | 25 hours 30 minutes | 6 hours 7 minutes |
| working hours from Monday 9am to 2 weeks later | 85 hours | 82 hours 37 minutes |
| working hours between 4 Jan 9am and 2 hours later | 2 hours | 41 hours 30 minutes |

"Later" there can only mean later than the start. The right answers are what the notepad gives with
the end spelled out, as in "and 3 days after Monday 9am". A refusal would do too. "And the day
after" goes wrong in the same way. There's no warning, and the second answer is close enough to be
believed.

**3. "Is it open" can use the wrong office's hours on a day with no time.**

"Is it open 2 Honolulu working days after Monday in Apia?" gave Honolulu's Tuesday 12 Jan, 09:00.
That's worked out from Apia's opening time, and Honolulu opens at 08:00. README.md says that the
line is about the first office it names, and has the same answer as "Is Honolulu open 2 Honolulu
working days after Monday in Apia?" That gives Apia's Thursday 14 Jan, 07:00, which is Honolulu's
opening on Wednesday. "Is it open in 2 Honolulu working days in Apia?" differs from its pair too.

**4. The first place isn't home if its offset comes below another's.** With these three lines at the
top, on 1 March, "Friday 9am" gave Friday 5 Mar, 09:00 in Honolulu, and no line was faulted.

    Apia works Mon-Fri 8:00-16:30
    Honolulu is UTC-10
    Apia is UTC+13

It should be Apia's 9am, 23 hours earlier, since the page says "The first place is home" and accepts
a place's lines in any order.

### For the owner to decide

These follow README.md, or it leaves them open. Each could mislead someone, with no warning.

1. **The ticket's marks aren't kept after "to".** With the ticket's Mumbai, "next shared hour with
   Mumbai after Monday noon on the hour to Mumbai" gives 07:30–08:30. The ticket asks for :00 on the
   clock that the answer is given in, but that would break the rule that "to A" only converts.
2. **"Is Seattle open" across the date line, with no time.** "On Monday in Apia, is Seattle open?"
   gives Seattle's Sunday 10 Jan, 11:00, when it's shut. That's Apia's opening time. "Is Seattle
   open on Monday in Apia?" is about Seattle's Monday, and gives Apia's Tuesday 06:00.
3. **An unlisted wording converts backwards.** "What is Honolulu time at 9am Monday in Apia?" gives
   Apia's Tuesday 08:00, where Honolulu's Sunday 10:00 is meant. So does "What time is it Honolulu
   at 9am Monday in Apia?", which only lacks an "in".
4. **A day or a year that's written once in a measure belongs to just that end.** "Working hours
   between 9am and 5pm on Monday" starts today, and gives 16 hours for 7½. "Working hours from 1 Mar
   to 31 Mar 2028" starts in 2027, and gives 2,414 hours.
5. **Afternoon hours with no "pm" are a night shift.** After "Suva works Mon-Fri 9:00-12:00,
   1:00-5:00", Suva is closed on Monday at 2pm, "until Tuesday 12 Jan, 01:00".
6. **A search "from next working day" keeps the present time of day.** With Auckland, the next hour
   is Monday's 15:07–16:07, though "from Monday" gives 09:00–10:00.
7. **A "(later)" beside a measure's end settles its start,** if both are repeated, as in "working
   hours between 4 Apr 2:15 in Auckland and 4 Apr 2:45 in Auckland (later)". The end stays flagged.
8. **A skipped time isn't flagged if the line moves on by days.** "That at 2:30 + 1 day", under "14
   Mar in Seattle", gives Monday's 02:30, though "14 Mar 2:30 in Seattle + 1 day" is flagged.
9. **"30 minutes after that" under a slot is inside the slot,** at 15:37 for 15:07–16:07.
10. **A missing ")" swallows the next holiday.** "Suva closes 25 Dec (Christmas, 28 Dec (Observed)"
    leaves Suva open on the 28th. The only sign is that the date is gray.
11. **Saved notes that can't be read give way to the sample,** with no notice.

## 8 January 2027, at 26e6e1c

This second review looks where the first didn't, and the first one's cases aren't repeated. The
offices and the time are as above. Some cases add these lines:

    Suva is UTC+12
    Suva works Mon-Thu 9:00-17:00, Fri 9:00-12:00

### What I tried

All of it was on the released page, in Chromium.

- The bars, gold bars, day names and Copy of 150 answers, at all three zooms, against a model that
  takes its clocks from the IANA database. They were around the clock changes of Chatham, Nuuk and
  Santiago, with lunch breaks, night shifts and holidays. All agreed.
- 380 answers in those offices, asked again without the seasons, hours and holidays that weren't lit
  up. None had needed such a line.
- 6,000 lines of jumbled words, with each of their 1,185 answers opened and copied, and 150 sets of
  odd seasons and closures. There was no panic.
- About 200 lines by hand: several moves in either order, "opening" and "closing" on a short day and
  a night shift, remarks in parentheses, and an office whose name is also a word.
- On the page: two tabs, typing in the middle of a text, an input method, undo after each button
  that adds text, deleting the chosen answer's offices, "Add a city", pointing at a strip, a clock
  that jumps two days, and a phone's width. With 1,000 questions and 16 offices, a keystroke took
  about 1.3 s.

I found three bugs, and no fault in the proved rules.

### Bugs, worst first

**1. "1 hour before closing" at the end of a count uses the starting day's closing time.** The
deadline can fall hours after the office has shut, with no warning.

| Input | Right answer | It gave |
|-|-|-|
| 1 working day after Thursday in Suva, 1 hour before closing | Friday 15 Jan, 11:00 | Friday 15 Jan, 16:00 |
| 2 working days after Friday in Suva, 1 hour before closing | Tuesday 12 Jan, 16:00 | Tuesday 12 Jan, 11:00 |
| 2 working days after Saturday, 1 hour before closing | Tuesday 12 Jan, 15:30 | Apia doesn't open on Saturday 9 Jan. |

The first line with "at closing" gives Friday's 12:00, so an hour before that can't be 16:00. The
right answers are what the notepad gives when "1 hour before closing" comes first in the line. "Next
working day after Thursday" goes wrong in the same way, and so does "1 hour after opening".

**2. With an office called IT, the "it" of "when it is" is taken for that office.** Add "IT is
UTC+1". "What time is it in Honolulu when it is Monday 9am?" gave Sunday 10 Jan, 22:00, with no
warning. It should be Sunday 10 Jan, 10:00, which the same line gives with "when it's". README.md
says that the two read alike, and only gives IT a special meaning after "Is it open". With "in Apia"
added, the line is refused as naming "two places to show the answer in".

**3. A clicked answer can be missing from the strips, if the one before had the same words.**

    Friday noon in Honolulu
    that in Apia
    1 Mar noon in Seattle
    that in Apia

Click the second answer, press the strips' "Later" arrow twice, and click the fourth. The heading
says Tuesday 2 Mar, but Apia's strip shows Thursday 4 to Saturday 6, no strip has the answer's mark,
and the shared hours listed are those days'. It should be in view, as it is if you click the third
answer on the way, since SPEC.md has each answer appear on the strips. Ticks carry over too.

### For the owner to decide

These follow README.md, or it leaves them open.

1. **"Is Seattle open when it's Monday 9am?" is about Seattle's 9am,** and gives "Open until Monday
   11 Jan, 17:00". But "Seattle when it's Monday 9am" is about home's, and gives Sunday 12:00, when
   Seattle is shut. Two rules in README.md meet here, on the very case that SPEC.md opens with.
2. **A time zone in parentheses is ignored unless it's just an office's name.** "Monday 9am (UTC)",
   "(PST)", "(in Honolulu)", "(Honalulu time)" and "(Tokyo time)" all give Apia's 9am. At the top,
   "Nadi is GMT (+12)" puts Nadi on UTC. The only sign is the gray, though "9am UTC" is refused.
3. **Undo can't bring back deleted lines once a button has added to that text.** Delete two
   questions and press "New question", or an example in the guide, and Ctrl+Z does nothing. It's the
   same after "The later", and for deleted offices after "Add a city". The loss is already saved.
4. **In a night shift, "closing" after midnight is the next shift's.** Add "Manila is UTC+8" and
   "Manila works Mon-Fri 22:00-6:00 overnight". At its Tuesday 02:00, it's "Open until Tuesday 12
   Jan, 06:00", but "Manila working hours until closing" gives 12 hours, where 4 are left.
5. **Days from "closing" don't keep the time on the clock.** "3 days after closing Friday in Suva"
   gives Monday's 17:00, but "that + 3 days" under "closing Friday in Suva" gives 12:00. "2 days
   after closing Friday" is refused, since Apia doesn't open on Sunday.
6. **A saved deadline moves once its weekday has gone by.** The sample's first line gives Tuesday 12
   Jan. Two days later it gives Wednesday 20 Jan, and nothing says that it has changed.
7. **A long answer is cut short beside its line.** At 390 pixels, "24 Dec noon in San Francisco
   office" loses its "2026", and a slot in "Los Angeles, 2028" reads "11:00–…". Even at 1,400, one
   over midnight reads "22:00 to Th…".
8. **"Lae closes 29 Feb to 3 Mar" only counts in leap years,** so Lae is open on 1 March 2027, and
   the line isn't faulted. "1 Feb to 29 Feb" is left out, with a warning.
