# Reviews

## 2027-01-07, of 5a8cc57
**No bug was found.** Five things below could hurt a user, and are for the owner to decide.

### What was tried
All of this was on the built program, apart from the clock's jumps, which were simulated.
- About 56,000 drawn commands on the real clock, with each reply and each runner's places compared
  with a model that was written for this review. They had ties, voids of parts, repeats, places up
  to 100, and times at the edges of the windows, of six hours and of a minute ahead.
- Odd numbers, names and line endings, a `VOID` that's cut off before its quantity, an HTTP request,
  and a bad line in the middle of a batch.
- Eight stands that sent the same sales and voids at once, a broker that was frozen for 35 s while a
  line arrived, a shutdown, and a void of a part while the clock was an hour ahead.
- Filling brokers of 16 MB to 220 MB. Some then had every possible part voided, their reports expire,
  or all their connections stop reading. Nobody was cut off, and the room came back.
- A million reports with 256 rankings, and 200,000 sales with 200 runners.

### For the owner to decide, worst first
1. **A second return of the same quantity gets `OK`, and is lost.** This is the open question in
   NOTES.md. It's easy to meet, since one unit is the likeliest return.

       COUNT a 1 north cap 4 T-300
       SALE s 1 north cap 3 T-200
       LOW low north 600 1-5       -> OK, NOTICE low arrive:cap:1
       VOID s 1 1                  -> OK
       VOID s 1 1                  -> OK
       STOCK north 600 cap         -> OK 2 2

   If two caps came back, the ticket gives `OK 3 1` and `depart:cap:1`, as one `VOID s 1 2` does.
   Instead a runner is still sent to that shelf, and the stand can't tell from the reply. If the
   second line was a resend, the answer is right by rule 5.
2. **A count in the same second as a sale or a delivery takes it in twice.** With no times,
   `DELIVER a 3 east hat 50` and then `COUNT a 4 east hat 50` give `OK 100 0`. A sale of 5 and then a
   count of the 15 that remain give `OK 10 5`. That's the rule as asked for, since a count is from the
   start of its second. But a device that sends both lines together will meet it nearly every time,
   and the figure stays wrong until the next count.
3. **The longest wait is more than README.md's 23 s,** which NOTES.md calls the worst case. With
   10,000 counted items in one zone, 256 `LOW` rankings of it, and 990,000 sales dated over 45 of the
   coming seconds, one `TIME` waited 57 s. Dated in a single second, they took 20 s. When as many
   turned six hours old over 99 s, each command took about 3 s for all that time. With eight `LOW`
   rankings, or 256 of `SUB`, none took half a second, so it takes an unlikely load.
4. **Huge sales keep their memory even once they're voided whole.** With `STET_MEMORY=64M`, after
   6,149 sales of a million units, each voided at once, `SALE t 1 n c 1` got `out_of_memory`, though
   the broker was using 5 MB. The room is kept until they're six hours old. NOTES.md gives the cost,
   but it isn't among the limits that the owner has accepted.
5. **Two things happen without warning when a report turns six hours old.** Both are as specified.
   A shelf that was counted as empty departs from `LOW`, just as if it had been restocked. And a sale
   that's sent again without its time gets `OK`, and counts as sold now.

These accepted limits were tried too, and are as NOTES.md and README.md say: 10,000 voided items keep
a new one out, eight connections can take every ranking, 230 empty rankings leave 1 GB with room for
only some 6,000 more sales, a void before its sale is refused, and a clock that's briefly seven hours
ahead loses every report.
