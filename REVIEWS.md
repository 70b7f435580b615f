# Reviews

## 2027-01-09, at 6e57b3e
One bug, in how much seeds vary. No wrong answer and no panic.

### Bug: a whole class gets the same equations for a chosen solution with eigenvalues
**Input,** for the seeds 1 to 30:
```stet
request = Request { rows: 2, columns: 2, max_entry: 9, eigenvalues: [1, 5] }
draw_system(request, :exactly_one, seed, solution: [3, -1])
```
**The right answer** is equations that vary with the seed. README.md says that "each seed draws its own equations", also along with eigenvalues, and the ticket's purpose is for "each student to get different equations with the same solution". The limit doesn't force a repeat: twelve systems meet this request and every rule, such as [[2, 1, 5], [3, 4, 5]], [[3, 2, 7], [2, 3, 3]] and [[4, 3, 9], [1, 2, 1]].

**What it did:** every seed from 1 to 35 gave [[-3, -8, -1], [4, 9, 3]], with no warning. So did 9,737 of the first 10,000 seeds, and the other eleven systems shared the rest. At a limit of 12 it was 9,584, and at 20 three systems took 78%. Without the list, 1,000 seeds gave 210 systems, and none more than 22 times.

It isn't one unlucky request:
- The eigenvalues [2, 5] with the solution [1, 3] gave one system on the seeds 1 to 36, where nine exist.
- The ticket's case 3, [2, 5] with [1, 2], gave two systems on the seeds 1 to 30, and those two on 981 of 1,000. At least eleven exist.
- Of 3,390 sampled 2 by 2 requests with eigenvalues and a solution, 72 gave one system on all of 30 seeds though others exist. None of 1,082 with a determinant did. The 3 by 3 ones that I tried gave at least 73 systems in 100 seeds.

### For the owner to decide
README.md or NOTES.md names each of these gaps, but they could hurt a user. The limit is 9 unless another is given.
1. **Eigenvalues with a chosen solution can take minutes, even at a limit of 99.** The solutions here are 3, 1, 4, 1, 5 and so on, the digits of pi without its zeros.
   - With the eigenvalues 1 to 40 at a limit of 99, I stopped two seeds after 4 minutes. It takes 9 ms without the list, and 28 ms with it at a limit of 999. The eigenvalues 1 to 30 took 4 to 9 s at 99.
   - With the eigenvalues 1 to 9 in rotation, a 20 by 20 took 59 s (1 ms without the list), and a 30 by 30 ended in NotFound after 4 minutes.
2. **Small systems that exist are missed for a chosen solution.** Each of these 2 by 2 requests ended in NotFound on all of 100 seeds:
   - The determinant 12 with [5, 5], though [[-9, 8, -5], [3, -4, -5]] and 23 others would do.
   - Infinitely many solutions with [1, 6], though [[4, -1, -2], [8, -2, -4]] would do.
3. **Raising the limit can lose a system, though NotFound says to raise it.** Five equations in two unknowns, with infinitely many solutions and the list [5, 5], are drawn at a limit of 9, missed at 10, 20 and 24, and drawn at 25. From a limit of 10, NOTES.md has the rows of rank 1 differ. No limit at all cures a 2 by 2 with the determinant 2^61 - 1 and the list [1, 5].
4. **An impossible list can end in NotFound, and not be refused.** A 1 by 1 system with the determinant 5 and the solution [3] needs a right side of 15.
5. **Some problems give part of the answer away.** A 5 by 3 matrix of rank 1 has two pairs of equal rows on seed 1. A 3 by 3 system with the eigenvalues [1, 2, 3] and the solution [7, 8, 9] has a column that shows an eigenvalue on 6 of 100 seeds, such as 21.
6. **Workings take a lot of memory.** Those for the eigenvalues 1 to 60, at a limit of 99, peaked at 0.9 GB. I didn't run README.md's 13 GB case.

### What I tried
I used an uncommitted caller, and checked its output with separate exact arithmetic in Python.
- 30,000 random requests up to 6 by 5, with numbers out to the ends of Int. For the 13,080 that were drawn I checked the answer, the limit and the giveaways, replayed the printed steps, and evaluated the printed equations and polynomials.
- 8,000 typed matrices with many ties, zeros and 64-bit entries. Every printed step and conclusion of their workings matched NOTES.md's method.
- 7,200 requests built from a known matrix, half with a known solution. One was missed: the eigenvalues -16 and 0, a kind that README.md lists.
- 150,000 requests at just the limit where README.md says that the search has to succeed. Each was drawn or refused as a contradiction.
- Lock codes, tall and wide shapes, sizes up to 50 by 50 at several limits, dense workings up to 100 by 100, changed problems, and the demo on 501 seeds.
