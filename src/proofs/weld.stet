// What a weld makes of a line if it closes none of its steps, or just one.
part of weld

// Whether the weld makes one point of the step that ends at `line[at]`.
pub spec fn Weld.closes_step(self, line: [Point], at: Int) -> Bool {
  1 <= at < line.size and @replaced(line[at - 1]) == @replaced(line[at])
}

pub proof fn Weld.closing_no_step(self, line: [Point]) {
  require every i in 1..line.size { not @closes_step(line, i) }
  claim @merged(line) == @all_replaced(line)

  if line.size > 0 { @closing_no_step(line[..line.size - 1]) }
}

pub proof fn Weld.closing_one_step(self, line: [Point], at: Int) {
  require @closes_step(line, at), every i in 1..line.size { i == at or not @closes_step(line, i) }
  claim @merged(line) == @all_replaced(line).without(at)

  rest = line[..line.size - 1]
  if at == rest.size { @closing_no_step(rest) } else { @closing_one_step(rest, at) }
}
