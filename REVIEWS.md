# Reviews

## 2027-01-07, of 5a8cc57
**No bug was found.** Five things below could hurt a user, and are for the owner to decide.

### What was tried
All of this was on the built program, apart from the clock's jumps, which were simulated.
- About 56,000 drawn commands on the real clock, with each reply and each runner's places compared
  with a model that was written for this review. They had ties, voids of parts, repeats, places up
  to 100, and times at the edges of the windows, of six hours and of a minute ahead.
- Odd numbers, names and line endings, a `VOID` that's cut off before its quantity, an HTTP request,
  and a bad line in the middle of a batch.
- Eight stands that sent the same sales and voids at once, a broker that was frozen for 35 s while a
  line arrived, a shutdown, and a void of a part while the clock was an hour ahead.
- Filling brokers of 16 MB to 220 MB. Some then had every possible part voided, their reports expire,
  or all their connections stop reading. Nobody was cut off, and the room came back.
- A million reports with 256 rankings, and 200,000 sales with 200 runners.

### For the owner to decide, worst first
1. **A second return of the same quantity gets `OK`, and is lost.** This is the open question in
   NOTES.md. It's easy to meet, since one unit is the likeliest return.

       COUNT a 1 north cap 4 T-300
       SALE s 1 north cap 3 T-200
       LOW low north 600 1-5       -> OK, NOTICE low arrive:cap:1
       VOID s 1 1                  -> OK
       VOID s 1 1                  -> OK
       STOCK north 600 cap         -> OK 2 2

   If two caps came back, the ticket gives `OK 3 1` and `depart:cap:1`, as one `VOID s 1 2` does.
   Instead a runner is still sent to that shelf, and the stand can't tell from the reply. If the
   second line was a resend, the answer is right by rule 5.
2. **A count in the same second as a sale or a delivery takes it in twice.** With no times,
   `DELIVER a 3 east hat 50` and then `COUNT a 4 east hat 50` give `OK 100 0`. A sale of 5 and then a
   count of the 15 that remain give `OK 10 5`. That's the rule as asked for, since a count is from the
   start of its second. But a device that sends both lines together will meet it nearly every time,
   and the figure stays wrong until the next count.
3. **The longest wait is more than README.md's 23 s,** which NOTES.md calls the worst case. With
   10,000 counted items in one zone, 256 `LOW` rankings of it, and 990,000 sales dated over 45 of the
   coming seconds, one `TIME` waited 57 s. Dated in a single second, they took 20 s. When as many
   turned six hours old over 99 s, each command took about 3 s for all that time. With eight `LOW`
   rankings, or 256 of `SUB`, none took half a second, so it takes an unlikely load.
4. **Huge sales keep their memory even once they're voided whole.** With `STET_MEMORY=64M`, after
   6,149 sales of a million units, each voided at once, `SALE t 1 n c 1` got `out_of_memory`, though
   the broker was using 5 MB. The room is kept until they're six hours old. NOTES.md gives the cost,
   but it isn't among the limits that the owner has accepted.
5. **Two things happen without warning when a report turns six hours old.** Both are as specified.
   A shelf that was counted as empty departs from `LOW`, just as if it had been restocked. And a sale
   that's sent again without its time gets `OK`, and counts as sold now.

These accepted limits were tried too, and are as NOTES.md and README.md say: 10,000 voided items keep
a new one out, eight connections can take every ranking, 230 empty rankings leave 1 GB with room for
only some 6,000 more sales, a void before its sale is refused, and a clock that's briefly seven hours
ahead loses every report.

## 2027-01-07, a second review, of 5837a4f
The code is the same as above. **No bug was found.** Four more things are for the owner to decide.

### What was tried
All of this was on the built program and the real clock, and no jump of the clock was tried.
- Runners that read from 200 bytes to 1 MB a second while sending commands of their own, and 10,000
  runners at once, each of which ended up with the places of a fresh count.
- 20,000 connections that subscribed and then were reset or closed in the middle of a line. All 256
  rankings came back, and so did the memory.
- About 100 brokers of 16 MB to 975 MB, filled until they refused. Some stopped at the very report
  that makes their tables grow, and some had the longest names enter 256 rankings at once. Six went
  through eleven rounds of filling and expiry. Nobody was cut off, and voids still worked.
- First lines with names such as `HTTP`, `OK` and `BYE`, whole and a byte at a time, a time in
  milliseconds, a stand that closes its sending side after 30,000 sales, and bad options.
- SIGTERM and SIGINT while runners had stopped reading, and a kill followed by a refill.

### For the owner to decide, worst first
1. **A slow runner can be minutes behind, and isn't told.** README.md says that one that falls behind
   "gets one notice for all that it missed". That only begins once the sockets' buffers are full,
   which took some 300 KB. With `SUB top north 600 1-5` changing 20 times a second, a runner that
   handled five notices a second was showing a ranking four minutes old after five and a half. One
   that paused for 20 s, over 1,000 changes, got 1,000 notices. Hearing every change is what SPEC.md
   asks for, so it's README.md that promises too much. A runner should read all that has arrived
   before it redraws. Also, one that read a steady 200 bytes a second was dropped as having read
   nothing for a minute, since the server library sees reading only in large steps.
2. **A count from a fast clock undoes the sales and the recounts that follow it.** Here Bob's device
   is 50 s ahead, which is allowed, and the lines are in the order that things really happened.

       COUNT bob 1 north cap 30 T+50
       LOW low north 600 1-5
       SALE s 1 north cap 20
       at T+2
       COUNT ann 1 north cap 10      -> OK, NOTICE low arrive:cap:1
       STOCK north 600 cap           -> OK 10 20
       at T+50                       -> NOTICE low depart:cap:1
       STOCK north 600 cap           -> OK 30 20

   Ten caps are left, but the runner is called off as if they'd been restocked, and the figure stays
   wrong until the next count. That's the rule as asked for, since latest goes by time. README.md
   doesn't warn that a device should set its clock by `TIME`.
3. **A refill that's only partly done gives wrong stock, where an empty broker says `-`.** Ann counted
   20 caps and a stand sold all 20, so `STOCK` gave `OK 0 20`. After a restart in which only Ann sent
   hers again, it gave `OK 20 0`, and `LOW` was empty. That nothing survives is an accepted limit, but
   the cure is hard to follow. No reply tells a stand that the broker has restarted, rather than just
   lost the connection, so it has to send everything again each time. And one that gave no time isn't
   told the time that its sale got. Sending it again with a time 2 s off got `conflict`.
4. **One runner can slow a stand several hundred times over.** With 200,000 sales remembered, one
   connection kept sending `SUB a * 21600 1-5` and `UNSUB a`. A stand that waited for each reply fell
   from 27,000 sales a second to 55. README.md names this gap without a figure, and runners are
   trusted, but an app that subscribes afresh on each redraw could meet it by mistake.
