import ./design { BallCount }
import ./sculpture

test "a plan writes its numbers of balls as a design does" (days: u16, balls: BallCount) {
  length = Int(days) % balls + 1
  text = "month A {length}\nstart 0-1-1\nbeat 24h\nballs {balls}"
  plan = plan_text(sculpture.accept(design.parse(text)))
  noun = if balls == 1 { "ball" } else { "balls" }
  expect plan.lines()[1] == "It has {balls} {noun}, and needs {length}."
  expect plan.words().all(word => not word.trim_suffix(",").has(','))
}
