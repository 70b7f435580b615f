# Notes

## Open questions about the spec
None.

## Rules that must always hold
1. The problem has exactly the size, rank, determinant, eigenvalues and number of solutions that I asked for.
2. The answer that comes with it is exactly right, in whole numbers.
3. No entry of the problem, or of a vector in its answer, is beyond my limit.
4. Undoing the recorded steps gives me back the simple form.
5. A request that contradicts itself is refused before anything is drawn, and one that some matrix meets is never called contradictory.
6. No row gives the answer away, unless what I asked for forces it.
7. Each step of a working, done exactly on the matrix before it, gives the matrix shown, and never gains or loses a solution.
8. A working's conclusion is true of the matrix that I gave, so a drawn problem's working agrees with its answer on rank, determinant, solutions and eigenspaces.
9. A system that's drawn for my solution comes with that very solution, and it meets every equation exactly.
10. If I give no solution, every seed draws what it did before I could give one, as fast, with the same answer and recorded steps. The one exception is a determinant beyond a million in size, with 20 rows or more and no eigenvalues.
11. A chosen solution with a number beyond my limit is refused, and one of zeros is drawn.
12. A system's right side is never the solution that I chose, unless that's all zeros or has just one number. If nothing else fits, the search gives up.

## Other rules that a user would notice
### Drawing
- The limit covers the problem and the vectors in its answer. The simple form, and the matrices on the way from it, may exceed it.
- A giveaway row is a row of zeros, a row with one nonzero entry, or a multiple of another row. One is allowed only where the rank or the shape forces it: rank 0 forces zeros, one column forces lone entries, and rank 1 forces multiples.
- At rank 1, no row repeats another or its negative if the limit is at least twice the number of rows. Below that they may, and with many rows they nearly always do.
- Avoiding giveaways comes before a matrix that can be diagonalized. The eigenvalues 0, 0, 5 get rank 2, with 0 an eigenvector short, unless `rank: 1` is asked for.
- A request whose limit is too tight is refused if a known bound rules it out. Otherwise the search gives up with a different failure, as it may on some that could be met.
- With eigenvalues and a chosen solution, `max_attempts` bounds the search's work as well as its simple forms. The work is counted and not timed, so the outcome is the same on any machine, and more attempts search further. Up to 40 by 40, the default ends within 10 seconds.
- There's no largest size, so one that can't fit in memory ends the program and isn't refused.
- A rank that's left out is the highest that the request allows. With eigenvalues that aren't all 0 it's the lowest, so that 0 has as many eigenvectors as it can, but it's below 2 only if it has to be.
- A repeated eigenvalue has a full set of eigenvectors. If it's the only eigenvalue it has just one, since a full set would make the matrix a multiple of the identity. For 0, the rank decides.
- A square matrix of full rank gets a determinant from -10 to 10, unless a determinant or eigenvalues were asked for.
- With 20 to 100 rows and a limit of 9 or more, any determinant from a million to 10^15 in size is drawn within 10 seconds. That's for a matrix, or a system with exactly one solution, without eigenvalues or a chosen solution.
- The limit is a ceiling. Entries may go anywhere up to it, however generous it is, and needn't come near it. It has to be at least 1, even at rank 0.
- Without eigenvalues, the pivots are in the first columns, and a solution that I didn't choose has its free unknowns at 0. With eigenvalues they may not be.
- A chosen solution is the only one, or one of infinitely many, and its free unknowns needn't be 0. It's refused if the system is to have no solution, if it hasn't one number for each unknown, or if it's beyond the limit, each for a reason of its own.
- A 2 by 2 system with a chosen solution and a limit up to 20 is drawn whenever some system meets these rules, in one attempt. If six or more do, none comes on more than 40 of the seeds 1 to 100. Its reduced simple form has a pivot other than 1 only if fewer than six have a pivot of 1.
- A right side is all zeros only at rank 0, or for a chosen solution that's all zeros.
- Above rank 1, no row of a reduced simple form is left in the problem.
- A column that shows an eigenvalue, by being blank off the diagonal, is avoided but not ruled out.

### Workings
- A working shows the start, each step with the matrix after it, and a conclusion. It has no fractions, the limit doesn't cover it, and its numbers are exact however large.
- Down: for each column of coefficients from the left, take the rows below the pivots so far that aren't 0 there. With none, move on. With two or more, divide each, top down, by the greatest common factor of its entries, right side included. Then swap the one whose entry is smallest in size, topmost on a tie, into the pivot's place, and clear the entries below it, top down.
- Up: for each pivot from the last, divide its row by its greatest common factor, signed to make the pivot positive, and clear the entries above it, top down.
- To clear an entry, its row becomes a times itself plus b times the pivot's row, in one step, with the least positive a.
- A step that changes nothing is left out. Steps print as recorded ones do, and also as `R3 -> 4 R3 + 5 R2` and `R2 -> R2 / -4`. Dividing by -1 prints as `R2 -> -R2`.
- A reduction concludes with the rank, the pivot columns and a basis of the null space. Each free column, left to right, gives the smallest whole vector that's positive there and 0 in the other free columns, so the basis may differ from the answer's.
- A system concludes with a line for each unknown, in order, such as `x1 = 2 - 2 x2`, `2 x1 = 3 - x2` or `x2 is free`. Zero terms are left out, except as in `x1 = 0`. The way down is always finished, even if a row reads 0 = c, with c not 0, before then. If it leaves such a row, the working stops there and names the topmost. A system with no unknowns is refused.
- A determinant goes down only. It shows the diagonal's product, the corrections for swaps, divisions and multiplied rows, and then the result. A matrix that isn't square is refused.
- Eigenvectors are the reduction of a square matrix less the value on its diagonal. If there are none, it says that the value isn't an eigenvalue. A matrix that isn't square is refused.
- A problem or a system that was drawn with eigenvalues gives its characteristic polynomial, expanded and factored, and then the eigenvectors of each different eigenvalue, least first. One that was drawn without them is refused, and so is one that was changed, unless its simple form and steps still show the matrix's eigenvalues. The polynomial is det(t I - A), so it always leads with 1.

### Both
- Rows and columns count from 0 in data, and from 1 in what's printed.
