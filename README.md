# tidymatrix

This Stet package draws small whole-number matrices and systems of equations with a chosen rank, determinant or eigenvalues, for worksheets, exams and numerical tests. Each problem starts as a simple form whose answer can be read off, and is scrambled by random reversible steps, so it comes with its exact answer. The package also writes worked solutions, for those problems or for your own.

## A problem and its key
Add the package to your project with `stet add PATH_TO_THIS_FOLDER local/tidymatrix`. This program draws a system, and prints it with its worked key.

```stet
import local/tidymatrix { Request, draw_system, work_system }

fn main() {
  request = Request { rows: 2, columns: 2, max_entry: 9 }
  system = draw_system(request, :exactly_one, seed: 1)
  Console.print("Solve:\n{system}\n")
  Console.print("Key:\n{work_system(system.augmented)}")
}
```
```text
Solve:
2 x1 - x2 = -1
-3 x1 + 2 x2 = 2

Key:
 2  -1  -1
-3   2   2

R2 -> 2 R2 + 3 R1
2  -1  -1
0   1   1

R1 -> R1 + R2
2  0  0
0  1  1

R1 -> R1 / 2
1  0  0
0  1  1

x1 = 0
x2 = 1
```
The same request and seed always give the same problem. For a fresh one on each run, pass `Random.below(1_000_000)` as the seed. [demo/main.stet](demo/main.stet) prints a whole worksheet and its key, and you can try it with `stet run demo/main.stet -- 7`.

## Asking for a problem
A `Request` has `rows`, `columns` and `max_entry`, which is the limit on the size of every entry of the problem and of its answer's vectors. It may also have a `rank`, a `determinant` or `eigenvalues` (all of them, with repeats).

`draw_matrix(request, seed)` returns a `Problem`. `draw_system(request, solutions, seed)` returns a `System` whose coefficients meet the request, where `solutions` is `:exactly_one`, `:infinitely_many` or `:no_solution`.

```stet
import local/tidymatrix { Request, draw_matrix }

fn main() {
  request = Request { rows: 3, columns: 3, max_entry: 9, eigenvalues: [1, 2, 4] }
  problem = draw_matrix(request, seed: 1)
  Console.print("{problem.matrix}")
  for space in problem.answer.eigenspaces { Console.print("{space.value}: {space.vectors}") }
}
```
```text
-5  -5  -4
 0   8   2
 9  -3   4
1: [[3, 2, -7]]
2: [[1, 1, -3]]
4: [[1, 3, -6]]
```

| Field | What it holds |
|-|-|
| `matrix`, in a Problem | The entries, as `matrix.rows[i][j]` |
| `augmented`, in a System | The `coefficients()` and then the `right_side()` |
| `solution`, in a System | A whole-number solution, if there's any |
| `answer.rank` | The rank |
| `answer.determinant` | A `big.Integer`, or none if the matrix isn't square |
| `answer.null_space` | A basis of the null space, by which any other solutions differ |
| `answer.eigenspaces` | Each requested eigenvalue's `value`, `multiplicity` and basis of `vectors` |
| `simple_form` | The triangular or reduced matrix that it started from, which may exceed the limit |
| `steps` | The additions, swaps and negations that lead from there to the problem |

`problem.matrix.undo(problem.steps)` gives the simple form, and `apply` goes the other way. These steps aren't what a student would do, so use a worked solution for a key.

No row is a giveaway, which is one that's all zeros, has just one nonzero entry or is a multiple of another, unless the rank or the shape forces that. Still, look problems over before you hand them out:
- At rank 1, rows can be equal or opposite if the limit is less than twice their number. With many rows, some nearly always are.
- A column that shows an eigenvalue, by being blank off the diagonal, is avoided but not ruled out.
- Unless you choose its solution, a 2 by 2 with eigenvalues varies little. The eigenvalues 0 and 10 at a limit of 20 give four matrices on 30 seeds.
- A right side can equal a solution that you didn't choose, as it does on 12 of 100 seeds for the eigenvalues 1 and 5.
- Large matrices come out with many zeros.

### Choosing the solution
Give `draw_system` a `solution`, with a whole number for each unknown, and each seed draws its own equations for it.

```stet
import local/tidymatrix { Request, draw_system }

fn main() {
  request = Request { rows: 3, columns: 3, max_entry: 9 }
  for student in 1..=2 {
    system = draw_system(request, :exactly_one, seed: student, solution: [2, -1, 3])
    Console.print("{system}\n")
  }
}
```
```text
6 x1 + 6 x2 + x3 = 9
x1 - x3 = -1
-5 x1 - 5 x2 - x3 = -8

-x1 + x3 = 1
2 x1 - x2 = 5
x1 - x2 = 3
```
The request may still have a rank, a determinant or eigenvalues. With `:infinitely_many`, yours is one of the solutions, and its free unknowns needn't be 0. The limit covers your numbers and the right sides that they give, so raise it for large ones.

A 2 by 2 with a limit up to 20 is picked from a list of all the systems that meet the rules, so one attempt draws it whenever there is one. If there are six or more, none comes on more than 40 of the seeds 1 to 100. But there may be fewer systems than students: the eigenvalues 1 and 5 with [3, -1] have ten at a limit of 9.

## Worked solutions
A working is an elimination without fractions. It shows the start, each step with the matrix after it, and a conclusion. [NOTES.md](NOTES.md) has the method. To work a matrix of your own, make it with `Matrix.of([[4, 2, 6], [6, 3, 9]])`, which returns none if the rows differ in size.

| Call | Its conclusion, as data |
|-|-|
| `work_reduction(matrix)` | `rank`, `pivot_columns`, and a basis in `null_space` |
| `work_system(augmented)`, with the right side last | An `outcome` of `:no_solution(row, right_side)`, or of `:solved(unknowns)` where each is `:free` or `:fixed(formula)` |
| `work_determinant(matrix)` | `diagonal`, its `product`, the `corrections` and the `determinant` |
| `work_eigenvectors(matrix, value)` | A basis in `vectors`, which is empty if the value isn't an eigenvalue |
| `work_eigenvalues(problem)` or `work_system_eigenvalues(system)` | The characteristic `polynomial`, and in `eigenspaces` a working for each different eigenvalue, least first |

Each result prints, as matrices, systems and steps do. The first four have a `working`, with its `start` and its `stages`, each of which has a `step` and the `matrix` after it. The limit doesn't cover a working, so its entries are `big.Integer`s, and are exact however large.

## Failures
**`Contradiction`** means that the request can't be met, and says why. Examples are a nonzero determinant with deficient rank, and a chosen solution that's beyond the limit.

**`WorkingError`** means that there's no working for what you gave. That may be a system with no unknowns, or the determinant or eigenvectors of a matrix that isn't square. Eigenvalues are refused for a problem that was drawn without them, or was changed so that its simple form and steps no longer show them.

**`NotFound`** means that the search gave up. The request may be impossible, as when a chosen solution's right sides can't fit the limit, or the search may have missed a problem that exists.

### When the search gives up
A higher limit is the usual cure. The search has these known weak spots, whose examples have a limit of 9 unless they give another.
- It can miss an eigenvalue that's near the limit or past it. A system with the eigenvalues 15 and 0 is missed on most seeds.
- It can miss a determinant near the largest that the limit allows, most often in a system.
- With fewer than 20 rows, it misses some long determinants that have plenty of room. Examples are 6,138,607,246,457,348 with 15 rows, and on some seeds 1,000,000,000,039 with 19.
- With 20 rows or more, it can miss a long determinant if you chose the solution, or if it's beyond the limit to the power of the rows. An example is 999,999,999,999,989 with 20 rows and a limit of 5.
- It can miss many rows of a low rank, such as 100 by 10 at rank 2.
- It can miss a chosen solution whose right sides barely fit, most often at rank 1. An example is a 3 by 2 with [1, 6] among infinitely many solutions.
- It can miss a chosen solution with many eigenvalues and a tight limit. With one-digit numbers, the eigenvalues 1 to 40 are missed at a limit of 99, and drawn at 999.

**A slightly higher limit can also lose a system,** in two ways:
- At rank 1, the rows have to differ once the limit is twice their number. A 5 by 2 with [5, 5] among infinitely many solutions is drawn at 9, missed at 10 and 24, and drawn at 25.
- Above 20, a 2 by 2 isn't picked from a list. One with [1, 16] among infinitely many solutions is drawn at 20, and missed at 21.

### Attempts
The search tries at most `max_attempts` simple forms. That's an optional argument of both drawing functions, and is 2,000 by default. Giving up can take minutes at 30 rows or more, so lower it there.

With both eigenvalues and a chosen solution, `max_attempts` also bounds the work, and more attempts search further. Up to 40 by 40 the default then ends within 10 seconds, and usually in about one. The work is counted and not timed, so the outcome is the same on any machine.

## Speed and size
A classroom problem usually takes under a millisecond, and a 100 by 100 one takes from milliseconds to seconds. With 20 to 100 rows and a limit of 9 or more, any determinant from a million to 10^15 in size is drawn within 10 seconds, and usually in milliseconds, if you ask for no eigenvalues and choose no solution.

No size is refused as too large, and one that doesn't fit in memory ends the program. So put a ceiling on a size that comes from outside.

A working keeps every matrix, so it grows fast. A 30 by 30 system's prints as 10 MB, and an 80 by 80 one's as 1.5 GB. As data, a 100 by 100 system's takes 140 MB, and those for 100 different eigenvalues take half a minute and 13 GB.

## What's proved, checked and tested
### Proved
These hold for every call that returns or fails.
- Undoing the recorded steps restores the simple form exactly, with no overflow on the way.
- A request is refused, before anything is drawn and for a reason that's true of it, exactly when one of these holds:
  - Its size or its limit is below 1, it asks for the determinant or eigenvalues of a matrix that isn't square, or it has the wrong number of eigenvalues.
  - No rank fits the shape, the rank, the determinant, the zero eigenvalues and the number of solutions all at once.
  - The eigenvalues don't multiply to the determinant.
  - The determinant or the eigenvalues are too large for the limit, by Hadamard's bound, Schur's bound or the largest sum that a diagonal can have.
  - Its chosen solution has the wrong length, has a number beyond the limit, or is for a system that's to have none. Each has a reason of its own.
- A system's `coefficients()` and `right_side()` are the two parts of `augmented`.
- A working starts from the matrix that you gave, less the value on its diagonal for eigenvectors. Each step gives exactly the matrix shown, and never gains or loses a solution. That a division leaves no remainder is checked as it's done.
- A system's working is refused exactly when it has no unknowns, and a determinant or eigenvectors exactly when the matrix isn't square. Eigenvalues are refused if the problem's answer has none.

### Checked on every call
A result that failed one of these checks would cause a panic. The checks are proved, so all of this is true of whatever is returned.
- The size, rank, determinant, eigenvalues and number of solutions are the ones that you asked for. The rank is below 2 only if the request allows no higher.
- The answer's rank, determinant and multiplicities are the matrix's own, and its vectors are bases of the null space and of each eigenspace.
- A system comes with a solution exactly when it has one, and that solution meets every equation. If you chose one, it's that one.
- No entry of the problem, or of a vector in its answer, exceeds the limit.
- No row is a giveaway unless that's forced. With more than one row and a rank above 0, the problem isn't its own simple form.
- Above rank 0, a right side is all zeros only for a chosen solution of zeros. It equals a chosen solution only if that's all zeros or has just one number.
- Apart from a right side, the simple form is triangular, with any eigenvalues that you asked for on its diagonal. Without those, the steps are on rows alone, and a form that isn't invertible is reduced, though its pivots needn't be 1 if you chose the solution.
- A working's conclusion is true of your matrix. That covers its rank, pivot columns, bases, formulas for all the solutions, the row that rules out any solution, the determinant with its corrections, and the characteristic polynomial.

In these proofs, the determinant is Laplace's expansion, the eigenvalues are the roots of the characteristic polynomial, the rank is the number of columns less the size of a basis of the null space, and solutions may be fractions.

### Only tested
- No matrix could meet a request that's refused. This is textbook linear algebra, and is tested on the properties of small matrices and of ones that reach the bounds.
- The search finds a problem, and doesn't panic. This is tested on generated requests up to 5 by 5 with a roomy limit, on long determinants, and on a few other requests up to 100 by 100.
- A small 2 by 2 with a chosen solution is drawn whenever it can be, and varies as described above. The tests compare with a separate list of all the systems.
- A saved seed keeps its problem, answer and steps, and other seeds vary it. For a chosen solution, apart from those small systems, variety is tested on just one 3 by 3 request.
- A working follows the method, with the smallest basis vectors and with its corrections listed as the steps made them. The tests compare with a separate version of the method.
- A working doesn't panic, it agrees with a drawn problem's answer, and it isn't refused for a problem that was drawn with eigenvalues.
- The limits of 10 seconds, how things print, and the other rules at the end of NOTES.md are only tested too.

The tests also check drawn problems by a separate elimination, which shares nothing with the proofs' definitions.
