# Reviews

## 2027-01-09, at 6e57b3e
One bug, in how much seeds vary. No wrong answer and no panic.

### Bug: a whole class gets the same equations for a chosen solution with eigenvalues
**Input,** for the seeds 1 to 30:
```stet
request = Request { rows: 2, columns: 2, max_entry: 9, eigenvalues: [1, 5] }
draw_system(request, :exactly_one, seed, solution: [3, -1])
```
**The right answer** is equations that vary with the seed. README.md says that "each seed draws its own equations", also along with eigenvalues, and the ticket's purpose is for "each student to get different equations with the same solution". The limit doesn't force a repeat: twelve systems meet this request and every rule, such as [[2, 1, 5], [3, 4, 5]], [[3, 2, 7], [2, 3, 3]] and [[4, 3, 9], [1, 2, 1]].

**What it did:** every seed from 1 to 35 gave [[-3, -8, -1], [4, 9, 3]], with no warning. So did 9,737 of the first 10,000 seeds, and the other eleven systems shared the rest. At a limit of 12 it was 9,584, and at 20 three systems took 78%. Without the list, 1,000 seeds gave 210 systems, and none more than 22 times.

It isn't one unlucky request:
- The eigenvalues [2, 5] with the solution [1, 3] gave one system on the seeds 1 to 36, where nine exist.
- The ticket's case 3, [2, 5] with [1, 2], gave two systems on the seeds 1 to 30, and those two on 981 of 1,000. At least eleven exist.
- Of 3,390 sampled 2 by 2 requests with eigenvalues and a solution, 72 gave one system on all of 30 seeds though others exist. None of 1,082 with a determinant did. The 3 by 3 ones that I tried gave at least 73 systems in 100 seeds.

### For the owner to decide
README.md or NOTES.md names each of these gaps, but they could hurt a user. The limit is 9 unless another is given.
1. **Eigenvalues with a chosen solution can take minutes, even at a limit of 99.** The solutions here are 3, 1, 4, 1, 5 and so on, the digits of pi without its zeros.
   - With the eigenvalues 1 to 40 at a limit of 99, I stopped two seeds after 4 minutes. It takes 9 ms without the list, and 28 ms with it at a limit of 999. The eigenvalues 1 to 30 took 4 to 9 s at 99.
   - With the eigenvalues 1 to 9 in rotation, a 20 by 20 took 59 s (1 ms without the list), and a 30 by 30 ended in NotFound after 4 minutes.
2. **Small systems that exist are missed for a chosen solution.** Each of these 2 by 2 requests ended in NotFound on all of 100 seeds:
   - The determinant 12 with [5, 5], though [[-9, 8, -5], [3, -4, -5]] and 23 others would do.
   - Infinitely many solutions with [1, 6], though [[4, -1, -2], [8, -2, -4]] would do.
3. **Raising the limit can lose a system, though NotFound says to raise it.** Five equations in two unknowns, with infinitely many solutions and the list [5, 5], are drawn at a limit of 9, missed at 10, 20 and 24, and drawn at 25. From a limit of 10, NOTES.md has the rows of rank 1 differ. No limit at all cures a 2 by 2 with the determinant 2^61 - 1 and the list [1, 5].
4. **An impossible list can end in NotFound, and not be refused.** A 1 by 1 system with the determinant 5 and the solution [3] needs a right side of 15.
5. **Some problems give part of the answer away.** A 5 by 3 matrix of rank 1 has two pairs of equal rows on seed 1. A 3 by 3 system with the eigenvalues [1, 2, 3] and the solution [7, 8, 9] has a column that shows an eigenvalue on 6 of 100 seeds, such as 21.
6. **Workings take a lot of memory.** Those for the eigenvalues 1 to 60, at a limit of 99, peaked at 0.9 GB. I didn't run README.md's 13 GB case.

### What I tried
I used an uncommitted caller, and checked its output with separate exact arithmetic in Python.
- 30,000 random requests up to 6 by 5, with numbers out to the ends of Int. For the 13,080 that were drawn I checked the answer, the limit and the giveaways, replayed the printed steps, and evaluated the printed equations and polynomials.
- 8,000 typed matrices with many ties, zeros and 64-bit entries. Every printed step and conclusion of their workings matched NOTES.md's method.
- 7,200 requests built from a known matrix, half with a known solution. One was missed: the eigenvalues -16 and 0, a kind that README.md lists.
- 150,000 requests at just the limit where README.md says that the search has to succeed. Each was drawn or refused as a contradiction.
- Lock codes, tall and wide shapes, sizes up to 50 by 50 at several limits, dense workings up to 100 by 100, changed problems, and the demo on 501 seeds.

## 2027-01-09, second review, at 22e08de
One bug, in the search for a determinant. No wrong answer and no panic. The code hasn't changed since the review above, so its bug is still open.

### Bug: a determinant with plenty of room takes minutes, or is missed
**Input,** as an author of numerical tests might ask:
```stet
large = Request { rows: 100, columns: 100, max_entry: 9 }
draw_matrix(Request { ..large, determinant: 1_000_000_007 }, seed: 1)
draw_matrix(Request { ..large, max_entry: 999, determinant: 1_000_000_000_039 }, seed: 1)
```
**The right answer** is a matrix for each, within seconds. README.md says that a 100 by 100 takes "from milliseconds to seconds". It allows for slow misses, but the only determinants that it warns of are "near the largest that the limit allows". These are nowhere near: a random 100 by 100 matrix of digits has a determinant of about 150 digits. And matrices that meet every rule are easy to come by. The package draws a 10 by 10 with the determinant 1,000,000,007 and a 90 by 90 with the determinant 1 in 5 ms together, and those two on a diagonal meet the first request.

**What it did:** the first call ended in NotFound after 3 minutes, and so did seed 2 after 2.6. The second returned a matrix after 2.6 to 3 minutes, in two runs.

It starts at much smaller sizes. At a limit of 9:
- The determinant 1,000,000,007 is drawn at 10 by 10 in milliseconds, and at 50 by 50 it's NotFound on the seeds 1 to 3, after 20 s each.
- I took the determinants of 40 random matrices of digits at each size, and asked for each on seed 1. All 40 were drawn at 10 by 10, 22 at 12 by 12, 2 at 13 by 13 and none at 15 by 15. As systems with exactly one solution, 30 were drawn at 10 by 10, and 9 at 12 by 12.
- One of that kind is a 15 by 15 with the determinant 6,138,607,246,457,348, which is missed on the seeds 1 to 10. Hadamard's bound is 20 million times larger.

Determinants up to 1,000,003 that I tried took under a second, at sizes up to 100 by 100.

### For the owner to decide
No rule forbids either of these, but they could hurt a user.
1. **With the eigenvalue 1, the right side can be the solution itself,** so a puzzle prints its lock code. The eigenvalues [1, 4] with the solution [2, 4], at a limit of 9, give `7 x1 - 3 x2 = 2` and `6 x1 - 2 x2 = 4` on seed 1. The right side is 2, 4 on 99 of the seeds 1 to 100, though six other systems would do, such as [[3, -2, -2], [-1, 2, 6]]. At a limit of 99 it's still 12 of 100. It also happens with README.md's eigenvalues [1, 2, 4] and solution [2, -1, 3] (seed 13), and with no chosen solution (12 of 100 seeds for [1, 5]). NOTES.md rules out only a right side of zeros.
2. **A 2 by 2 with eigenvalues varies little, even with no chosen solution.** The eigenvalues [0, 10] at a limit of 20 give four matrices on the seeds 1 to 30, though 132 exist, and [2, 5] at 9 give nine of 44. README.md warns of this only beside chosen solutions. Changing it would change what saved seeds draw (rule 10), and so would a change for item 1 with no chosen solution.

### What I tried
I used uncommitted callers, which added the package by `stet add`, and checked their output in Python.
- Rule 10, against a build of 7af79d3: 3,000 requests up to 10 by 10, on 10 seeds each, some at the ends of Int. The problems, answers, steps and failures were identical, and three timed requests were as fast. A development build drew the same too.
- NOTES.md's open choices, on 3,538 problems up to 12 by 12: the rank and determinant that are left out, pivots, free unknowns, the number of eigenvectors, and rows left from a reduced form. All held.
- Every pair of eigenvalues within the limit, with a sum of 0 or more, that a 2 by 2 can have under the rules, at five limits from 5 to 20 and on 200 seeds each. None was missed.
- Variety for a chosen solution without eigenvalues, counting reordered or negated equations as the same. Each 3 by 3 and 4 by 4 request gave at least 81 systems in 100 seeds.
- Repeated, zero and widely spread eigenvalues up to 100 by 100, and shapes out to 1,000 by 2 and 1 by 1,000. I stopped two kinds after 20 s, for two seeds: the eigenvalue 5 among zeros, from 50 rows at a limit of 9, and a system with the eigenvalues 1 to 100 at a limit of 100. Both are kinds that README.md lists.
- Steps that are invalid or overflow, a matrix with no columns, and no attempts.
