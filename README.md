# tidymatrix

A Stet package that draws small whole-number matrices and systems of equations with a chosen rank, determinant or eigenvalues, along with their exact answers. It's for worksheets, exams and numerical tests. Each problem starts as a simple form whose answer can be read off, and is scrambled by random reversible steps. It also writes worked solutions, for those problems or for your own.

Add it to your project with `stet add PATH_TO_THIS_FOLDER local/tidymatrix`.

```stet
import local/tidymatrix { Request, draw_matrix, draw_system }

fn main() {
  square = Request { rows: 3, columns: 3, max_entry: 9 }

  problem = draw_matrix(Request { ..square, eigenvalues: [1, 2, 4] }, seed: 1)
  Console.print("{problem.matrix}")
  for space in problem.answer.eigenspaces { Console.print("{space.value}: {space.vectors}") }

  system = draw_system(Request { ..square, determinant: 5 }, :exactly_one, seed: 1)
  Console.print("{system}")
  if system.solution is some(solution) { Console.print("x = {solution}") }
}
```
```text
-5  -5  -4
 0   8   2
 9  -3   4
1: [[3, 2, -7]]
2: [[1, 1, -3]]
4: [[1, 3, -6]]
5 x2 - x3 = 4
-5 x1 + 8 x2 + 2 x3 = 0
-5 x1 + 4 x2 + 3 x3 = -3
x = [2, 1, 1]
```
The same request and seed give the same problem. For a fresh one each run, pass `Random.below(1_000_000)`. [demo/main.stet](demo/main.stet) prints a worksheet and its worked key: build it with `stet build demo/main.stet -o tmp/demo`, and run `tmp/demo 7`.

## Asking
A `Request` has `rows`, `columns` and `max_entry`, which limits the size of every entry of the problem and of its answer's vectors. It may also have any of `rank`, `determinant` and `eigenvalues` (all of them, with repeats).

`draw_matrix(request, seed)` returns a `Problem`. `draw_system(request, solutions, seed)` returns a `System` whose coefficients meet the request, where `solutions` is `:exactly_one`, `:infinitely_many` or `:no_solution`.

### Choosing the solution
Give `draw_system` a `solution`, with a whole number for each unknown, and each seed draws its own equations for it.

```stet
import local/tidymatrix { Request, draw_system }

fn main() {
  square = Request { rows: 3, columns: 3, max_entry: 9 }
  for student in 1..=2 {
    system = draw_system(square, :exactly_one, seed: student, solution: [2, -1, 3])
    Console.print("{system}\n")
  }
}
```
```text
6 x1 + 6 x2 + x3 = 9
x1 - x3 = -1
-5 x1 - 5 x2 - x3 = -8

-x1 + x3 = 1
2 x1 - x2 = 5
x1 - x2 = 3
```
With `:infinitely_many`, yours is one of them. The request may still have a rank, a determinant or eigenvalues. `max_entry` covers your numbers and the right sides that they give, so raise it for large ones. The right side is never your solution itself, unless that's all zeros or has just one number.

A 2 by 2 with a limit up to 20 is picked from a list of all the systems that meet the rules, so it's drawn whenever there is one. There may be fewer than you have students: the eigenvalues 1 and 5 with [3, -1] have ten at a limit of 9.

Without a chosen solution, a 2 by 2 with eigenvalues varies little: [0, 10] at a limit of 20 gives four matrices on 30 seeds. A right side can then be the solution too, as it is on 12 of 100 seeds for the eigenvalues 1 and 5. So look over such problems before you hand them out.

## What you get
| Field | What it holds |
|-|-|
| `matrix`, in a Problem | The matrix. An entry is `matrix.rows[i][j]`. |
| `augmented`, in a System | The coefficients and then the right side, which `coefficients()` and `right_side()` give apart |
| `solution`, in a System | A whole-number solution, which is yours if you chose one, or none if there's no solution |
| `answer.rank` | The rank |
| `answer.determinant` | A `big.Integer`, since eigenvalues can multiply past 64 bits, or none if the matrix isn't square |
| `answer.null_space` | A basis of the null space. Add any mix of these to a solution to get the others. |
| `answer.eigenspaces` | Each requested eigenvalue's `value`, `multiplicity` and basis of `vectors` |
| `simple_form` | The triangular or reduced matrix that it started from, which may exceed `max_entry` |
| `steps` | The additions, swaps and negations that lead from there to the problem. They're on rows alone, unless you asked for eigenvalues. |

`problem.matrix.undo(problem.steps)` gives the simple form, and `apply` goes the other way. Matrices, systems and steps all print. These steps aren't what a student would do, so for an answer key use a working.

No row is all zeros, has just one nonzero entry, or is a multiple of another, except where the request forces that, as a rank of 1 does. NOTES.md has the details.

## Worked solutions
A working is an elimination without fractions. It shows the start, each step with the matrix after it, and a conclusion. NOTES.md has the method.

```stet
import local/tidymatrix { Matrix, work_system }

fn main() {
  typed = Matrix.of([[4, 2, 6], [6, 3, 9]]) else panic("the rows differ in size")
  Console.print("{work_system(typed)}")
}
```
```text
4  2  6
6  3  9

R1 -> R1 / 2
2  1  3
6  3  9

R2 -> R2 / 3
2  1  3
2  1  3

R2 -> R2 - R1
2  1  3
0  0  0

2 x1 = 3 - x2
x2 is free
```

| Call | Its conclusion, as data |
|-|-|
| `work_reduction(matrix)` | `rank`, `pivot_columns`, and a basis in `null_space` |
| `work_system(augmented)`, with the right side last. For a drawn system, pass `system.augmented`. | `outcome` is `:no_solution(row, right_side)`, or `:solved(unknowns)` where each is `:free` or `:fixed(formula)` |
| `work_determinant(matrix)` | `diagonal`, its `product`, the `corrections` and the `determinant` |
| `work_eigenvectors(matrix, value)` | A basis in `vectors`, which is empty if the value isn't an eigenvalue |
| `work_eigenvalues(problem)` or `work_system_eigenvalues(system)`, drawn with eigenvalues | The characteristic `polynomial`, and in `eigenspaces` the eigenvector working for each different eigenvalue |

Each result prints. The first four have a `working`, with its `start` and its `stages`, each of which has a `step` and the `matrix` after it. An entry is `matrix.rows[i][j]`, and is a `big.Integer`, since `max_entry` doesn't cover a working.

A working keeps every matrix, so it grows fast. A 30 by 30 system takes about 0.1 s and prints as 10 MB, and an 80 by 80 one prints as 1.5 GB. As data, a 100 by 100 system takes about 0.3 s and 140 MB, and the workings for 100 different eigenvalues take half a minute and 13 GB.

## Failures
- **`Contradiction`** means that the request can't be met, and says why. An example is a nonzero determinant with deficient rank. A chosen solution is refused with `:solution_against_size` if its length is wrong, `:solution_against_no_solution` if the system is to have none, and `:solution_beyond_limit` if it exceeds `max_entry`.
- **`NotFound`** means that the search gave up, after at most `max_attempts` simple forms (an optional last argument, 2,000 by default). Either nothing within the limit is free of giveaways, or the search missed what is. A larger `max_entry` is the cure, but **at rank 1 a slightly higher limit can lose a system,** since the rows have to differ once it's twice their number. Five equations in two unknowns, with infinitely many solutions and [5, 5], are drawn at 9, missed at 10 and at 24, and drawn at 25. A 2 by 2 can also be lost just above 20, where the systems are no longer listed, as the one for [1, 16] is at 21. The search is known to miss:
  - An eigenvalue that's near the limit or past it. At a limit of 9, a system with the eigenvalues 15 and 0 is missed on most seeds.
  - A determinant that's near the largest that the limit allows, most often in a system.
  - A long determinant with fewer than 20 rows, even with plenty of room. At a limit of 9, a 15 by 15 misses 6,138,607,246,457,348, and a 19 by 19 misses 1,000,000,000,039 on some seeds.
  - A long determinant with 20 rows or more, if you chose the solution, or if it's beyond the limit to the power of the rows. A 20 by 20 misses 999,999,999,999,989 at a limit of 5, and a 30 by 30 misses 1,000,000,007 at 1.
  - Many rows of a low rank, such as 100 by 10 at rank 2 with a limit of 9.
  - A chosen solution whose right sides barely fit, most often at rank 1. At a limit of 9, a 3 by 2 system with infinitely many solutions is missed for [1, 6].
  - A chosen solution along with many eigenvalues, under a tight limit. With one-digit numbers, the eigenvalues 1 to 40 are missed at a limit of 99, and drawn at 999.
- **`WorkingError`** means that there's no working for what you gave: a system with no unknowns, the determinant or eigenvectors of a matrix that isn't square, or the eigenvalues of a problem that was drawn without them. It also refuses a problem that was changed, so that its simple form and steps no longer show its eigenvalues.

A classroom problem usually takes under a millisecond, and a 100 by 100 one from milliseconds to seconds. With 20 to 100 rows and a limit of 9 or more, any determinant from a million to 10^15 in size takes milliseconds, if you ask for no eigenvalues and choose no solution. Giving up is slower, and can take minutes at 30 rows or more, so lower `max_attempts` there. With both eigenvalues and a chosen solution, though, `max_attempts` also bounds the work, and the default gives up after about a second at any size up to 40 by 40. That work is counted and not timed, so the outcome is the same on any machine, and more attempts search further. Large matrices come out with many zeros. No size is refused as too large, so put a ceiling on one that comes from outside.

## What's proved, checked and tested
### Drawing
**Proved,** for every call that returns or fails:
- Undoing the recorded steps restores the simple form exactly, with no overflow on the way.
- A request is refused with a `Contradiction` exactly when one of these is true of it:
  - Its size or its limit is below 1, it asks for the determinant or eigenvalues of a matrix that isn't square, or it has the wrong number of eigenvalues.
  - No rank fits the shape, the rank, the determinant, the zero eigenvalues and the number of solutions all at once.
  - The eigenvalues don't multiply to the determinant.
  - The determinant or the eigenvalues are too large for the limit, by Hadamard's bound, Schur's bound or the largest sum that a diagonal can have.
  - Its chosen solution has the wrong length, has a number beyond the limit, or is for a system that's to have none.
- The reason that's given is true of the request. If several are, you get one of them.
- Every refusal comes before anything is drawn.
- A system's `coefficients()` and `right_side()` are the two parts of `augmented`.

A request that isn't refused may still be impossible, as when a chosen solution's right sides can't fit the limit. It then ends in `NotFound`.

That no matrix could meet a refused request is textbook linear algebra, which isn't proved here. It's tested on the properties of real matrices: every 3 by 3 one with entries from -1 to 1, generated ones up to 5 by 5, and ones that reach the bounds exactly.

**Checked on every call,** in exact arithmetic. A problem that failed a check would cause a panic. The checks are proved, so all of these are true of whatever is returned:
- The size, rank, determinant, eigenvalues and number of solutions are the ones that you asked for, and the answer's rank, determinant and multiplicities are the matrix's own.
- The null space and each eigenspace are bases: their vectors belong there, are independent, and leave nothing out. Each requested eigenvalue has one eigenspace.
- A system comes with a solution exactly when it has one, and that solution meets every equation. If you chose one, it's that very list.
- No entry of the problem, or of a vector in its answer, exceeds the limit.
- Apart from a right side, the simple form is triangular. It has the eigenvalues on its diagonal if you asked for them. If you didn't, the steps are on rows alone, and the form is reduced unless it's invertible. Its pivots are then 1, unless you chose the solution.
- No row is all zeros, has just one nonzero entry or is a multiple of another, unless the rank or the shape forces that. At rank 1, rows can even be equal if the limit is less than twice the number of rows. Columns aren't checked, so one may show an eigenvalue.
- The rank is below 2 only if the request allows no higher.
- Above rank 0, a system's right side isn't all zeros, unless you chose a solution of zeros.
- A system's right side isn't the solution that you chose, unless that's all zeros or has just one number.
- With more than one row and a rank above 0, the problem isn't its own simple form.

The checks read most of this off the simple form, and src/algebra proves that it carries over to the scrambled matrix. The proofs start from these definitions: the determinant is Laplace's expansion, the eigenvalues are the roots of the characteristic polynomial, the rank is the number of columns less the size of a basis of the null space, and solutions may be fractions.

**Only tested:**
- The search finds a problem, and doesn't panic. The tests cover:
  - A few large requests: 100 by 100 without eigenvalues, 25 by 25 with them, and 40 by 40 with both eigenvalues and a chosen solution.
  - Determinants from a million to 10^15: generated ones with 20 to 24 rows, and three at each size up to 100, which have to come within 10 seconds.
  - Generated requests up to 5 by 5, which have to be found if the limit is roomy. That's at least 9, and at least three times the size of the determinant and of each eigenvalue that you ask for. For a chosen solution, multiply that by the size of its largest number.
  - Every determinant that a 2 by 2 matrix without zeros can have, for limits up to 9, on five seeds each.
- A 2 by 2 with a chosen solution is drawn whenever some system meets the rules, and if six or more do, none comes on more than 40 of the seeds 1 to 100. The tests compare with a list of all the systems, for each determinant and pair of eigenvalues up to a limit of 4, and for generated ones up to 20.
- Eigenvalues with a chosen solution end within 10 seconds, on eight requests of up to 40 by 40 that are given up.
- The other choices that a request leaves open, such as just which rank is taken when it's left out, and the other rules at the end of NOTES.md.
- How matrices, systems and steps print, and that a seed repeats its problem.
- Other seeds vary the problem. For a chosen solution, apart from those 2 by 2 systems, that's tested on just one 3 by 3 request, without eigenvalues.
- Without a chosen solution, seeds draw what they did before you could choose one, by digests of nine small requests on 50 seeds each and four large ones on 10. The exception is a determinant beyond a million in size, with 20 rows or more and no eigenvalues.

The tests also compare drawn problems with separate big-integer elimination, which shares nothing with those definitions.

### Workings
**Proved,** for every call that returns or fails:
- A working starts from the matrix that you gave, less the value on its diagonal for eigenvectors.
- Each step, done exactly on the matrix before it, gives the matrix shown, and never gains or loses a solution, fractions included. That a division leaves no remainder is checked as it's done.
- A system is refused exactly when it has no unknowns, and a determinant or eigenvectors exactly when the matrix isn't square. A problem whose answer has no eigenvalues is refused.

**Checked on every call,** in the same way and by the same definitions:
- A reduction's rank is the matrix's own, its pivot columns are those that aren't a mix of earlier ones, and its vectors are a basis of the null space.
- A system's solutions are just the values that meet its formulas, and each formula has only free unknowns on its right. If it's said to have no solution it has none, and the row that's named is the last matrix's topmost false one.
- A determinant is the matrix's own. The diagonal is the last matrix's, and its product with the corrections gives the result.
- Eigenvectors are a basis of the value's eigenspace. A polynomial's roots are the matrix's eigenvalues, its coefficients are their expansion, and each different root has one working, least first.

**Only tested:**
- The steps are the ones that the method calls for, each basis vector is the smallest for its free column, and the corrections are listed as the steps made them. The tests compare with a separate version of the method, on every 2 by 3 and 3 by 2 matrix with entries from -2 to 2 (2 by 2 for determinants) and on generated ones up to 5 by 5.
- A working doesn't panic, and a problem that was drawn with eigenvalues isn't refused.
- A drawn problem's working agrees with its answer. Each is true of the same matrix, as above, but only the tests compare the two.
- How workings print, and that a 30 by 30 system's comes within 10 seconds.
