# Notes

## Rules that must always hold
1. The problem has exactly the size, rank, determinant, eigenvalues and number of solutions that I asked for.
2. The answer that comes with it is exactly right, in whole numbers. If I chose a solution, even one of zeros, the system comes with that very solution.
3. No entry of the problem, or of a vector in its answer, is beyond my limit.
4. Undoing the recorded steps gives me back the simple form.
5. A request that contradicts itself is refused before anything is drawn, and one that some matrix meets is never called contradictory. A chosen solution is a contradiction if it's beyond my limit, if it hasn't one number for each unknown, or if the system is to have no solution.
6. No row gives the answer away, unless what I asked for forces it, and nor does a right side. A right side is all zeros only at rank 0 or for a chosen solution of zeros, and it's the solution that I chose only if that's all zeros or has just one number. If nothing else fits, the search gives up.
7. Each step of a working, done exactly on the matrix before it, gives the matrix shown, and never gains or loses a solution.
8. A working's conclusion is true of the matrix that I gave, so a drawn problem's working agrees with its answer on rank, determinant, solutions and eigenspaces.
9. A seed that I saved keeps its problem, its answer and its steps.

## Other rules that a user would notice
### Drawing
- The limit is a ceiling. Entries may go anywhere up to it, however generous it is, and needn't come near it. It has to be at least 1, even at rank 0, and the matrices on the way from the simple form may exceed it.
- Rank 0 forces rows of zeros, one column forces rows with a lone entry, and rank 1 forces rows that are multiples of each other. Nothing else excuses such a row.
- Avoiding giveaways comes before a matrix that can be diagonalized. The eigenvalues 0, 0, 5 get rank 2, with 0 an eigenvector short, unless `rank: 1` is asked for.
- A rank that's left out is the highest that the request allows. With eigenvalues that aren't all 0 it's the lowest, so that 0 has as many eigenvectors as it can, but it's below 2 only if it has to be.
- A repeated eigenvalue has a full set of eigenvectors. If it's the only eigenvalue it has just one, since a full set would make the matrix a multiple of the identity. For 0, the rank decides.
- A square matrix of full rank gets a determinant from -10 to 10, unless a determinant or eigenvalues were asked for.
- Without eigenvalues, the pivots are in the first columns, and a solution that I didn't choose has its free unknowns at 0. With eigenvalues they may not be.
- A reduced simple form has a pivot other than 1 only for a 2 by 2 system with a chosen solution and a limit up to 20, and then only if fewer than six such systems have a pivot of 1.
- Above rank 1, no row of a reduced simple form is left in the problem.

### Workings
- Down: for each column of coefficients from the left, take the rows below the pivots so far that aren't 0 there. With none, move on. With two or more, divide each, top down, by the greatest common factor of its entries, right side included. Then swap the one whose entry is smallest in size, topmost on a tie, into the pivot's place, and clear the entries below it, top down.
- Up: for each pivot from the last, divide its row by its greatest common factor, signed to make the pivot positive, and clear the entries above it, top down.
- To clear an entry, its row becomes a times itself plus b times the pivot's row, in one step, with the least positive a.
- A step that changes nothing is left out. Steps print as recorded ones do, and also as `R3 -> 4 R3 + 5 R2` and `R2 -> R2 / -4`. Dividing by -1 prints as `R2 -> -R2`.
- In a reduction's basis of the null space, each free column, left to right, gives the smallest whole vector that's positive there and 0 in the other free columns, so the basis may differ from the answer's.
- A system concludes with a line for each unknown, in order, such as `x1 = 2 - 2 x2`, `2 x1 = 3 - x2` or `x2 is free`. Zero terms are left out, except as in `x1 = 0`. The way down is always finished, even if a row reads 0 = c, with c not 0, before then. If it leaves such a row, the working stops there and names the topmost.
- A determinant goes down only. It shows the diagonal's product, the corrections for swaps, divisions and multiplied rows, and then the result.
- Eigenvectors are the reduction of a square matrix less the value on its diagonal. If there are none, it says that the value isn't an eigenvalue.
- A characteristic polynomial is det(t I - A), so it always leads with 1. It prints expanded and factored, before the eigenvectors.

### Both
- Rows and columns count from 0 in data, and from 1 in what's printed.
