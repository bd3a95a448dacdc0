// Lemmas about solutions.

part of dataflow

proof fn solves_earlier(solution: Solution, before: Page, after: Page) {
  require extends(before, after), solution.solves(after)

  about solution.solves(before), solution.solves(after)
  claim solution.solves(before)

  unfold solution.solves(before)
  unfold solution.solves(after)
}

proof fn solves_variable(page: Page, slot: Int) {
  require 0 <= slot < page.words.size
  claim every solution: Solution {
    if solution.solves(page) and page.contents().binding(page.word(slot)) is some(value) {
      solution.equates(page.shape_in(slot), value)
    }
  }
}
