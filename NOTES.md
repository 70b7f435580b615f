# Notes

## Open questions about the spec
- **Does the limit cover the simple form?** We take it to cover the problem and the vectors in its answer. The simple form, and the matrices on the way from it, may exceed it. Otherwise a determinant of 11 could never be had with entries up to 9, since a triangular form has to show the 11.
- **What is a giveaway row?** We take it to be a row of zeros, a row with one nonzero entry, or a multiple of another row. One is allowed only where the rank or the shape forces it: rank 0 forces zeros, one column forces lone entries, and rank 1 forces multiples.
- **May rows repeat at rank 1?** No row repeats another or its negative if the limit is at least twice the number of rows. Below that they nearly always do, as in a 5 by 5 with entries up to 9, though they needn't until the limit is below the number of rows. A stricter rule would turn some of those problems into NotFound.
- **Should the eigenvalues 0, 0, 5 give a matrix that can be diagonalized?** That takes rank 1, where the rows are all multiples of each other. We put avoiding giveaways first, so a rank that's left out is 2, and 0 is an eigenvector short. Asking for `rank: 1` gives the other.
- **What if a request isn't contradictory, but the limit is too tight for it?** No quick test tells all of those apart. The ones that a known bound rules out are refused, and for the rest the search gives up with a different failure. It also gives up on some that could be met, which README.md lists. Finding them all would take a different method.
- **Should entries stay small when the limit is generous?** We let them go anywhere up to it. A 3 by 3 with the eigenvalues 1, 2, 4 can reach 996 at a limit of 1,000, and a 20 by 20 with eigenvalues can come near a limit of a billion. The alternative is to aim for a smaller limit first.
- **Should there be a largest size?** There's none, so a size that can't fit in memory ends the program and isn't refused.

## Rules that must always hold
1. The problem has exactly the size, rank, determinant, eigenvalues and number of solutions that I asked for.
2. The answer that comes with it is exactly right, in whole numbers.
3. No entry of the problem, or of a vector in its answer, is beyond my limit.
4. Undoing the recorded steps gives me back the simple form.
5. A request that contradicts itself is refused before anything is drawn, and one that some matrix meets is never called contradictory.
6. No row gives the answer away, unless what I asked for forces it.

## Other rules that a user would notice
- A rank that's left out is the highest that the request allows. With eigenvalues that aren't all 0 it's the lowest, so that 0 has as many eigenvectors as it can, but it's below 2 only if it has to be.
- A repeated eigenvalue has a full set of eigenvectors. If it's the only eigenvalue it has just one, since a full set would make the matrix a multiple of the identity. For 0, the rank decides.
- A square matrix of full rank gets a determinant from -10 to 10, unless a determinant or eigenvalues were asked for.
- The limit is a ceiling, and entries needn't come near it. It has to be at least 1, even at rank 0.
- Without eigenvalues, the pivots are in the first columns, and the solution has its free unknowns at 0. With eigenvalues they may not be.
- Above rank 1, no row of a reduced simple form is left in the problem.
- A column that shows an eigenvalue, by being blank off the diagonal, is avoided but not ruled out.
- Rows and columns count from 0 in data, and from 1 in what's printed.
