// Only tests that need this module's private names are here. The rest are in tests/, by subject.

import ./norms { measure }
import ./tests/helpers { group }

test "groups that are large enough for threads get their own norms too" {
  var monitor = Monitor([group("a", 5), group("b", parallel_solve_size)])
  answer = List.filled_by(parallel_solve_size + 5, i => F64(i))
  residual = answer.map(x => 1.0 / (1.0 + x))
  expect monitor.observe(answer, residual).groups.map(each => (each.answer, each.residual)) == [
    (measure(answer[..5]), measure(residual[..5])),
    (measure(answer[5..]), measure(residual[5..])),
  ]
}
