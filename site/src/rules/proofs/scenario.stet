// Why playing the moves one at a time gives a scenario's outcome.
part of scenario

proof fn doing_nothing_does_no_harm(day: Day) {
  require is_coherent(day)
  claim does_no_harm(day, day) and every role: Role { keeps_rotas(day, day, role) }
}

proof fn no_harm_adds_up(first: Day, second: Day, third: Day) {
  require is_coherent(first) and is_coherent(second)
  require does_no_harm(first, second) and does_no_harm(second, third)
  claim does_no_harm(first, third)
}

proof fn kept_rotas_add_up(first: Day, second: Day, third: Day, role: Role) {
  require is_coherent(first) and is_coherent(second)
  claim if keeps_rotas(first, second, role) and keeps_rotas(second, third, role) {
    keeps_rotas(first, third, role)
  }
}
