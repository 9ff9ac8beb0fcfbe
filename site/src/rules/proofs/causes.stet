// Why `upstream` finds every flight that leads to one, and the shortest way to each.
part of causes

// Each flight that's been found is that many links back from `at`.
spec fn are_upstream(forecast: Forecast, at: Size, steps: Map<Size, Int>) -> Bool {
  steps.get(at) == 0 and every from, links in steps {
    from <= at
      and 0 <= links <= at - from
      and leads_to(forecast, from, at)
      and is_links_apart(forecast, from, at, links)
  }
}

// If the flight `to` has been found, so has each that holds it up, at most one link further back.
spec fn is_followed_back(forecast: Forecast, steps: Map<Size, Int>, to: Size) -> Bool {
  links = steps.get(to) else return true
  every from in 0..to {
    if is_held_up_by(forecast, to, from) { steps.has(from) and steps[from] <= links + 1 }
  }
}

proof fn chain_grows_backward(forecast: Forecast, from: Size, next: Size, to: Size) {
  require is_held_up_by(forecast, next, from)
  claim if leads_to(forecast, next, to) { leads_to(forecast, from, to) }
  decreases to

  prove every before in 0..to {
    if leads_to(forecast, next, before) { leads_to(forecast, from, before) }
  } by {
    chain_grows_backward(forecast, from, next, before)
  }
}

proof fn upstream_is_whole(
  forecast: Forecast,
  steps: Map<Size, Int>,
  at: Size,
  from: Size,
  to: Size,
) {
  require to <= at and every each in 0..=at { is_followed_back(forecast, steps, each) }
  claim if steps.has(to) and leads_to(forecast, from, to) { steps.has(from) }
  decreases to

  prove every before in 0..to {
    if steps.has(before) and leads_to(forecast, from, before) { steps.has(from) }
  } by {
    upstream_is_whole(forecast, steps, at, from, before)
  }
}

proof fn no_chain_is_shorter(
  forecast: Forecast,
  steps: Map<Size, Int>,
  at: Size,
  from: Size,
  links: Int,
) {
  require links >= 0 and steps.get(at) == 0
  require every each in 0..=at { is_followed_back(forecast, steps, each) }
  claim if is_links_apart(forecast, from, at, links) { steps.has(from) and steps[from] <= links }
  decreases links

  if links == 0 { return }
  prove every next in 0..=at {
    if is_links_apart(forecast, next, at, links - 1) {
      steps.has(next) and steps[next] <= links - 1
    }
  } by {
    no_chain_is_shorter(forecast, steps, at, next, links - 1)
  }
}
