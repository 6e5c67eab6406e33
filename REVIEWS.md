# Reviews

## 8 January 2027, at edce4e8

Unless it says otherwise, each case has the sample's offices, on Friday 8 January 2027 at 15:07 in
Apia.

### What I tried

- 900 generated lines in Chromium, against a minute-by-minute model that takes its clocks from the
  IANA database. They were conversions, counts, measures, "Is it open?" and slots on and off a mark,
  around the clock changes of Auckland, Chatham, Havana, Lord Howe Island and Seattle, with night
  shifts and holidays. All agreed, including 66 flags.
- About 130 lines by hand: most of the ticket's cases, everyday wordings close to the listed ones,
  "that" after a moment, a day and a slot, odd place names, huge numbers and the ends of the years.
- On the page: Copy, a double click on "The later", undo, "Start over", a full store and damaged
  saved notes. With 40 offices and 203 questions, one a measure over 128 years, loading them and
  twenty keystrokes took 16 s in all.

I saw no panic, and no fault in the proved rules. All four bugs are in reading a line.

### Bugs, worst first

**1. A search "by" a day looks only at that day, and can say "No shared time" when there is some.**

| Input | Right answer | It gave |
|-|-|-|
| next shared hour with Auckland by tomorrow | Friday 8 Jan, 15:07–16:07 | No shared time |
| next shared hour with Auckland by Wednesday | The same | Wednesday 13 Jan, 09:00–10:00 |
| next shared hour with Auckland by 22 Jan | The same | Friday 22 Jan, 09:00–10:00 |

"By" sets a deadline, and the line without it gives today's 15:07, which meets all three. A refusal
would do too, as "before Wednesday" and "until Wednesday" get. "Shared hours with Auckland by
Wednesday" lists only Wednesday's. There's no warning, and README.md gives "by" no such meaning.

**2. A measure that ends "3 days later" counts those days from now, and not from its start.**

| Input | Right answer | It gave |
|-|-|-|
| working hours between Monday 9am and 3 days later | 25 hours 30 minutes | 6 hours 7 minutes |
| working hours from Monday 9am to 2 weeks later | 85 hours | 82 hours 37 minutes |
| working hours between 4 Jan 9am and 2 hours later | 2 hours | 41 hours 30 minutes |

"Later" there can only mean later than the start. The right answers are what the notepad gives with
the end spelled out, as in "and 3 days after Monday 9am". A refusal would do too. "And the day
after" goes wrong in the same way. There's no warning, and the second answer is close enough to be
believed.

**3. "Is it open" can use the wrong office's hours on a day with no time.**

"Is it open 2 Honolulu working days after Monday in Apia?" gave Honolulu's Tuesday 12 Jan, 09:00.
That's worked out from Apia's opening time, and Honolulu opens at 08:00. README.md says that the
line is about the first office it names, and has the same answer as "Is Honolulu open 2 Honolulu
working days after Monday in Apia?" That gives Apia's Thursday 14 Jan, 07:00, which is Honolulu's
opening on Wednesday. "Is it open in 2 Honolulu working days in Apia?" differs from its pair too.

**4. The first place isn't home if its offset comes below another's.** With these three lines at the
top, on 1 March, "Friday 9am" gave Friday 5 Mar, 09:00 in Honolulu, and no line was faulted.

    Apia works Mon-Fri 8:00-16:30
    Honolulu is UTC-10
    Apia is UTC+13

It should be Apia's 9am, 23 hours earlier, since the page says "The first place is home" and accepts
a place's lines in any order.

### For the owner to decide

These follow README.md, or it leaves them open. Each could mislead someone, with no warning.

1. **The ticket's marks aren't kept after "to".** With the ticket's Mumbai, "next shared hour with
   Mumbai after Monday noon on the hour to Mumbai" gives 07:30–08:30. The ticket asks for :00 on the
   clock that the answer is given in, but that would break the rule that "to A" only converts.
2. **"Is Seattle open" across the date line, with no time.** "On Monday in Apia, is Seattle open?"
   gives Seattle's Sunday 10 Jan, 11:00, when it's shut. That's Apia's opening time. "Is Seattle
   open on Monday in Apia?" is about Seattle's Monday, and gives Apia's Tuesday 06:00.
3. **An unlisted wording converts backwards.** "What is Honolulu time at 9am Monday in Apia?" gives
   Apia's Tuesday 08:00, where Honolulu's Sunday 10:00 is meant. So does "What time is it Honolulu
   at 9am Monday in Apia?", which only lacks an "in".
4. **A day or a year that's written once in a measure belongs to just that end.** "Working hours
   between 9am and 5pm on Monday" starts today, and gives 16 hours for 7½. "Working hours from 1 Mar
   to 31 Mar 2028" starts in 2027, and gives 2,414 hours.
5. **Afternoon hours with no "pm" are a night shift.** After "Suva works Mon-Fri 9:00-12:00,
   1:00-5:00", Suva is closed on Monday at 2pm, "until Tuesday 12 Jan, 01:00".
6. **A search "from next working day" keeps the present time of day.** With Auckland, the next hour
   is Monday's 15:07–16:07, though "from Monday" gives 09:00–10:00.
7. **A "(later)" beside a measure's end settles its start,** if both are repeated, as in "working
   hours between 4 Apr 2:15 in Auckland and 4 Apr 2:45 in Auckland (later)". The end stays flagged.
8. **A skipped time isn't flagged if the line moves on by days.** "That at 2:30 + 1 day", under "14
   Mar in Seattle", gives Monday's 02:30, though "14 Mar 2:30 in Seattle + 1 day" is flagged.
9. **"30 minutes after that" under a slot is inside the slot,** at 15:37 for 15:07–16:07.
10. **A missing ")" swallows the next holiday.** "Suva closes 25 Dec (Christmas, 28 Dec (Observed)"
    leaves Suva open on the 28th. The only sign is that the date is gray.
11. **Saved notes that can't be read give way to the sample,** with no notice.
